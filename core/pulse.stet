// Describes movement in the same way for both kinds of input.

pub type Direction = forward | backward

// A sample in which the position changed. A counter's may hold many counts.
pub data Pulse {
  time: Duration,
  // The last time at which the old position is known to have held.
  quiet_until: Duration,
  counts: Int,
} where counts != 0

pub fn Pulse.direction(self) -> Direction {
  if @counts > 0 { :forward } else { :backward }
}

pub fn Pulse.is_single(self) -> Bool { @counts is -1 | 1 }

// How long the shaft went unwatched before this sample.
pub fn Pulse.blind_time(self) -> Duration { @time - @quiet_until }
