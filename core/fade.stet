// Works out how much of a speed is left after a silence, which is the time since a new mark was
// reached.
//
// The limit falls as the silence grows, which is why the speed can't rise between pulses. Retuning
// can only tighten it.

import ./pulse { Distance, Magnitude, min_distance }
import ./settings { Interval, Tuning }

// A pulse is overdue once the estimated speed would have covered this many gaps. With just one,
// any jitter or unevenness would make a steady speed dip before each late pulse.
const overdue_gaps = 2.0

pub type Fade {
  // The shortest values that have been in use during this silence. Going by the present ones would
  // let a retuning bring back a speed that has already been read as lower.
  pub readonly shortest_timeout: Interval,
  pub readonly shortest_window: Interval,
  // Timestamps can make a gap seem longer by the resolution. That stays within this time if the gap
  // is the shorter of the two, and otherwise within `overdue_gaps`.
  min_hold_time: Duration,
  // The distance from the latest mark to the next.
  next_gap: Distance = 1.0,
}

pub fn Fade.new(tuning: Tuning, resolution: Interval) -> Fade {
  Fade {
    shortest_timeout: tuning.stop_timeout,
    shortest_window: tuning.window,
    min_hold_time: 2 * resolution,
  }
}

// Begins the silence after a new mark, which takes up the present tuning.
pub fn Fade.restart(edit self, tuning: Tuning, next_gap: Distance) {
  @shortest_timeout = tuning.stop_timeout
  @shortest_window = tuning.window
  @next_gap = next_gap
}

pub fn Fade.retune(edit self, tuning: Tuning) {
  @shortest_timeout = min(@shortest_timeout, tuning.stop_timeout)
  @shortest_window = min(@shortest_window, tuning.window)
}

pub fn Fade.has_ended(self, silence: Duration) -> Bool { silence >= @shortest_timeout }

// The longest silence that's no sign of slowing down.
pub fn Fade.hold_time(self) -> Duration { max(@shortest_window, @min_hold_time) }

// A step back over the mark is ridden out for a window, in case it's bounce.
pub fn Fade.speed_left(self, speed: Magnitude, silence: Duration, has_stepped_back: Bool) -> F64 {
  claim 0.0 <= result <= speed
  claim if speed > 0.0 and not has_stepped_back { result > 0.0 }

  if has_stepped_back and silence > @shortest_window { return 0.0 }
  if silence <= @hold_time() { return speed }
  min(speed, speed_limit(@next_gap, silence))
}

fn speed_limit(gap: Distance, silence: Interval) -> F64 {
  claim result > 0.0

  prove 1e-7 <= silence.float_seconds() <= 1e13
  prove overdue_gaps * gap >= min_distance
  overdue_gaps * gap / silence.float_seconds()
}

// Whether this is `before`, after retunings whose shortest values were these.
pub spec fn Fade.is_cut_from(self, before: Fade, shortest: Tuning) -> Bool {
  identical(self, Fade {
    ..before,
    shortest_timeout: min(before.shortest_timeout, shortest.stop_timeout),
    shortest_window: min(before.shortest_window, shortest.window),
  })
}

pub proof fn silence_slows(
  fade: Fade,
  speed: Magnitude,
  short: Duration,
  long: Duration,
  has_stepped_back: Bool,
) {
  require short <= long

  claim 0.0
    <= fade.speed_left(speed, long, has_stepped_back)
    <= fade.speed_left(speed, short, has_stepped_back)

  if short > 0s { limit_falls(fade.next_gap, short, long) }
}

proof fn limit_falls(gap: Distance, short: Duration, long: Duration) {
  require 0s < short <= long

  claim 0.0 <= speed_limit(gap, long) <= speed_limit(gap, short)

  prove 1e-7 <= short.float_seconds() <= long.float_seconds() <= 1e13
  prove overdue_gaps * gap >= 0.0
}
