// Makes the signals that a real encoder would, without using any of the package's logic.
import tachometer { CounterEncoder, Lines, QuadratureEncoder, Reading, Settings }

// Two square waves with a period of four counts, the second a count behind the first.
pub fn lines_at(position: Int) -> Lines {
  Lines { a: (position - 1).floor_mod(4) < 2, b: (position - 2).floor_mod(4) < 2 }
}

// A shaft that's wired to an encoder. Both start at position 0 and time 0.
pub data Rig { encoder: QuadratureEncoder, shaft: Int = 0, now: Duration = 0s }

pub fn Rig.new(settings: Settings) -> Rig {
  Rig { encoder: QuadratureEncoder.new(settings, 0s, lines_at(0)) }
}

// Waits, and then moves in one jump, so that the encoder sees nothing of the counts in between.
pub fn Rig.jump(edit self, counts: Int, after: Duration) {
  @now += after
  @shaft += counts
  @encoder.update(@now, lines_at(@shaft))
}

// Moves one count at a time, at a steady pace.
pub fn Rig.turn(edit self, counts: Int, interval: Duration) {
  for _ in 0..counts.abs() { @jump(counts.sign(), interval) }
}

// Takes the three settings that can be changed.
pub fn Rig.retune(edit self, to: Settings) {
  @encoder.retune(to.stop_timeout, to.window, to.smoothing)
}

pub fn Rig.reading(self, after: Duration = 0s) -> Reading { @encoder.reading(@now + after) }

// A shaft that's wired to a 16-bit counter. Both start at position 0 and time 0.
pub data CounterRig { encoder: CounterEncoder, shaft: Int = 0, now: Duration = 0s }

const modulus = 65_536

// A move that a CounterRig's encoder can't give a direction.
pub const half_range = modulus / 2

pub fn CounterRig.new(settings: Settings) -> CounterRig {
  CounterRig { encoder: CounterEncoder.new(settings, modulus, 0s, 0) }
}

// Takes the next snapshot, by which time the shaft has moved by these counts.
pub fn CounterRig.jump(edit self, counts: Int, after: Duration) {
  @now += after
  @shaft += counts
  @encoder.update(@now, @shaft.floor_mod(modulus))
}

// Takes a snapshot just before the move too, so that it's timed as well as one on the lines is.
pub fn CounterRig.watched_jump(edit self, counts: Int, after: Duration) {
  @jump(0, after)
  @jump(counts, after: 0s)
}

// Gives an index pulse that was latched this many counts forward of where the shaft is.
pub fn CounterRig.index_pulse(edit self, offset: Int = 0) {
  @encoder.index_pulse((@shaft + offset).floor_mod(modulus))
}

// Takes the three settings that can be changed.
pub fn CounterRig.retune(edit self, to: Settings) {
  @encoder.retune(to.stop_timeout, to.window, to.smoothing)
}

pub fn CounterRig.reading(self, after: Duration = 0s) -> Reading { @encoder.reading(@now + after) }

// One shaft that's wired to both kinds of encoder. The counter sees each count as it comes.
pub data DualRig { lines: Rig, counter: CounterRig }

pub fn DualRig.new(settings: Settings) -> DualRig {
  DualRig { lines: Rig.new(settings), counter: CounterRig.new(settings) }
}

pub fn DualRig.now(self) -> Duration { @lines.now }

pub fn DualRig.jump(edit self, counts: Int, after: Duration) {
  @lines.jump(counts, after)
  @counter.watched_jump(counts, after)
}

pub fn DualRig.turn(edit self, counts: Int, interval: Duration) {
  for _ in 0..counts.abs() { @jump(counts.sign(), interval) }
}

pub fn DualRig.index_pulse(edit self) {
  @lines.encoder.index_pulse()
  @counter.index_pulse()
}

pub fn DualRig.retune(edit self, to: Settings) {
  @lines.retune(to)
  @counter.retune(to)
}

pub fn DualRig.readings(self, after: Duration = 0s) -> List<Reading> {
  [@lines.reading(after), @counter.reading(after)]
}

// Whether both encoders give the same reading and the same spacing.
pub fn DualRig.is_in_agreement(self) -> Bool {
  @lines.reading() == @counter.reading() and @lines.encoder.spacing() == @counter.encoder.spacing()
}
