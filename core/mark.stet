// Keeps the furthest mark that the shaft has reached, and how it has rocked over that mark since.

import ./crossings { Crossings }
import ./pulse { Direction, Pulse }
import ./settings { Interval }

pub type FurthestMark {
  // The way that the shaft was going when it first reached the mark, and when that was.
  pub readonly heading: Direction,
  pub readonly reached_at: Duration,
  // Whether the latest crossing went back the other way.
  pub readonly is_shaft_behind: Bool = false,
  crossings: Crossings,
}

pub fn FurthestMark.new(heading: Direction, time: Duration) -> FurthestMark {
  FurthestMark { heading, reached_at: time, crossings: Crossings.new(time) }
}

pub fn FurthestMark.last_crossed_at(self) -> Duration { @crossings.last_at() }

// Takes a pulse that only crossed this mark again.
pub fn FurthestMark.rock(edit self, pulse: Pulse, window: Interval) {
  @crossings.cross_back(pulse.time, window)
  @is_shaft_behind = pulse.direction() != @heading
}

// When the shaft left this mark, on its way to the new one that the pulse reaches.
pub fn FurthestMark.left_at(self, pulse: Pulse, window: Interval) -> Duration {
  crossed_at = @crossings.true_time(window)
  goes_on = @is_shaft_behind == (pulse.direction() != @heading)
  if goes_on { return crossed_at }

  // A snapshot that turns round crosses the mark once more, which may be the end of some bounce.
  var with_pulse = copy @crossings
  with_pulse.cross_back(pulse.quiet_until, window)
  min(crossed_at, with_pulse.true_time(window))
}
