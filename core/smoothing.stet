// Adds up travel until it's measured, and smooths the measurements into one speed.

import ./pulse { Distance, Magnitude, min_distance }
import ./settings { Interval, TimeConstant, Tuning }

pub type Smoother {
  // The travel that hasn't been measured yet, and when it began.
  pub readonly pending_since: Duration,
  pending_distance: Magnitude = 0.0,
  // The travel over its time, smoothed, in counts a second.
  average: Magnitude = 0.0,
  // The speed to report. It's the average, unless a silence has lowered it.
  pub readonly estimate: Magnitude = 0.0,
  // The length of time that those two stand for, which is their weight against a new measurement.
  pub readonly memory: Duration where it >= 0s = 0s,
}

pub fn Smoother.new(time: Duration) -> Smoother { Smoother { pending_since: time } }

pub fn Smoother.retune(edit self, tuning: Tuning) { @memory = min(@memory, tuning.smoothing) }

pub fn Smoother.add(edit self, distance: Distance) {
  claim @pending_distance >= min_distance

  @pending_distance += distance
}

// Blends the pending travel, which ended at `until`, into the estimate. Weighing by time, and not
// by pulse, keeps short intervals from pulling the average up.
pub fn Smoother.measure(edit self, until: Duration, smoothing: TimeConstant) {
  proved require until > @pending_since

  elapsed = until - @pending_since
  @average = blend(@average, @memory, @pending_distance, elapsed)
  @estimate = blend(@estimate, @memory, @pending_distance, elapsed)
  @give_back(elapsed)

  @memory = min(@memory + elapsed, smoothing)
  @pending_since = until
  @pending_distance = 0.0
}

// Takes what a silence has left of the estimate. The average is kept, for `give_back`.
pub fn Smoother.lower_to(edit self, speed: Magnitude) { @estimate = speed }

// A silence may only have been a wide gap. So what it took off the estimate is given back, as far
// as the pending travel bears that out.
pub fn Smoother.give_back(edit self, elapsed: Interval) {
  claim @estimate >= old @estimate

  if @estimate >= @average { return }

  latest = @pending_distance / elapsed.float_seconds()
  @estimate = max(@estimate, min(latest, @average))
}

// The average speed over `memory` at the estimate, and then `elapsed` in which to go the distance.
fn blend(estimate: Magnitude, memory: Duration, distance: Magnitude, elapsed: Interval) -> F64 {
  require memory >= 0s

  claim result >= 0.0
  claim if distance >= min_distance { result > 0.0 }
  claim if memory == 0s and distance > 0.0 { identical(result, distance / elapsed.float_seconds()) }

  // The type allows an infinite estimate, and that times zero would be NaN.
  remembered = if memory > 0s { estimate * memory.float_seconds() } else { 0.0 }
  prove if memory > 0s { 1e-7 <= memory.float_seconds() <= 1e13 }
  prove remembered >= 0.0
  prove if distance >= min_distance { remembered + distance >= min_distance }
  prove if memory == 0s and distance > 0.0 { identical(remembered + distance, distance) }
  prove 1e-7 <= (memory + elapsed).float_seconds() <= 1e13
  (remembered + distance) / (memory + elapsed).float_seconds()
}

// Whether this is `before`, after retunings whose shortest values were these.
pub spec fn Smoother.is_cut_from(self, before: Smoother, shortest: Tuning) -> Bool {
  identical(self, Smoother { ..before, memory: min(before.memory, shortest.smoothing) })
}
