// A shaft that turns steadily has to read as its true speed, however unevenly its pulses come.
import tachometer { Settings }
import ./signals { Rig }

test "a clock that ticks more slowly than the window doesn't lower the speed" {
  var rig = Rig.new(Settings { counts_per_turn: 96, resolution: 20ms })
  for _ in 0..50 {
    rig.turn(1, 20ms)
    rig.turn(29, 0s)
  }

  expect rig.reading().speed.is_near(1500.0, 1e-6)
  expect rig.reading(after: 20ms).speed.is_near(1500.0, 1e-6)
}
