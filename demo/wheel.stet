// Stands in for the hardware: a wheel with two signal lines and an index.
import math { tau }

pub const counts_per_turn = 24

// The angle is in counts.
pub type Wheel { angle: F64 }

pub fn Wheel.new() -> Wheel { Wheel { angle: 0.5 } }

pub fn Wheel.turn(edit self, counts: F64) { @angle += counts }

pub fn Wheel.a(self) -> Bool { @count().floor_mod(4) is 1 | 2 }

pub fn Wheel.b(self) -> Bool { @count().floor_mod(4) is 2 | 3 }

pub fn Wheel.index(self) -> Bool { @count().floor_mod(counts_per_turn) == 0 }

// The disc is off center, and its sensors aren't quite a quarter of a cycle apart.
fn Wheel.count(self) -> Int {
  off_center = 0.4 * (tau * @angle / F64(counts_per_turn)).sin()
  out_of_phase = 0.15 * (tau * @angle / 4.0).sin()
  (@angle + off_center + out_of_phase).floor().to_int() else panic("the demo's angles are small")
}
