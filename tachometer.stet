// Turns an encoder's pulses into exact travel and smooth speed.
//
// The package reads no clock and no pins. Each time is a Duration since any origin that you like,
// such as `Clock.monotonic() - started`.

pub module

import ./core/quadrature
import ./core/tracker { Tracker }

pub type Direction = tracker.Direction
pub type Lines = quadrature.Lines
pub type Problem = tracker.Problem
pub type Reading = tracker.Reading

// Follows an encoder by its two signal lines. Every change of a line is one count.
pub type QuadratureEncoder { lines: Lines, tracker: Tracker }

// Starts at position 0, with the lines as they are at the given time.
pub fn QuadratureEncoder.new(time: Duration, lines: Lines) -> QuadratureEncoder {
  QuadratureEncoder { lines, tracker: Tracker.new(time) }
}

// Takes the state of the lines, either when one changes or by polling. Returns the counts moved,
// which is 1, -1 or 0, or none if both lines changed at once, which is counted as an error.
pub fn QuadratureEncoder.update(edit self, time: Duration, lines: Lines) -> ignorable Int?
    fails Problem {
  claim if succeeds {
    result == quadrature.counts_between(old @lines, lines) and @lines == lines
  }

  claim if succeeds {
    @tracker.has_counted(old @tracker, result)
  } else {
    identical(self, old self)
  }

  counts = quadrature.counts_between(@lines, lines)
  @tracker.update(time, counts)
  @lines = lines
  counts
}

pub fn QuadratureEncoder.reading(self) -> Reading { @tracker.reading() }
