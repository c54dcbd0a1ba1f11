// Describes movement in the same way for both kinds of input.

pub type Direction = forward | backward

// Neither negative nor NaN.
pub type Magnitude = F64 where it >= 0.0

// No two marks are taken to be closer than this many counts.
pub const min_distance = 1e-15

pub type Distance = F64 where it >= min_distance

// Where a pulse's last mark is, compared with the mark that was last crossed before it.
pub type Travel = same_mark | new_mark(Stride)

// The distance between those marks, and from there to the next one, in evenly spaced counts.
pub data Stride { distance: Distance, next_gap: Distance }

// A sample in which the position changed. A counter's may hold many counts.
pub data Pulse {
  time: Duration,
  // The last time at which the old position is known to have held.
  quiet_until: Duration,
  counts: Int,
} where counts != 0

pub fn Pulse.direction(self) -> Direction {
  if @counts > 0 { :forward } else { :backward }
}

pub fn Pulse.is_single(self) -> Bool { @counts is -1 | 1 }

// How long the shaft went unwatched before this sample.
pub fn Pulse.blind_time(self) -> Duration { @time - @quiet_until }
