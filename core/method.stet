// Chooses between timing pulses and counting them.

import ./settings { Interval }

// Timing measures the speed at every pulse that can be timed on its own. Counting adds pulses up
// for a window, which it starts and ends on a pulse, so that no fraction of a count is left over.
pub type Method = timing | counting

// The counts in a window at which the method changes. They're far apart so that a speed near one
// of them doesn't make it change back and forth.
const start_counting_at = 8.0
const stop_counting_below = 4.0

// Where a pulse is stamped within one `resolution` means nothing, so only whole ones count. Bursts
// that come once in each are then measured between pulses at the same place in theirs.
pub fn is_too_soon(
  method: Method,
  elapsed: Interval,
  window: Interval,
  resolution: Interval,
) -> Bool {
  shortest = match method {
    :timing => resolution
    :counting => window
  }

  // The first test spares most fast pulses a division.
  elapsed < shortest or elapsed - elapsed % resolution < shortest
}

pub fn next_method(method: Method, counts_in_window: F64) -> Method {
  threshold = match method {
    :timing => start_counting_at
    :counting => stop_counting_below
  }

  if counts_in_window >= threshold { :counting } else { :timing }
}
