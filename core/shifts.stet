// Describes where unevenly spaced marks are, for a learned spacing and a loaded one alike.

import ./pulse { min_distance }

// How many counts forward of its even place a mark is. The range is far wider than any real shift.
// It shows that none is infinite or NaN.
pub type Shift = F64 where -1e57 <= it <= 1e57

// How far apart two marks are, given their shifts and how many marks forward the second one is.
// Rounding can put two that all but coincide in one place, and passing them would then read as a
// stop.
pub fn distance_of(marks: Int, from: Shift, to: Shift) -> F64 {
  claim result >= min_distance
  claim if from == 0.0 and to == 0.0 and marks != 0 { identical(result, F64(marks).abs()) }

  prove -1e58 <= to - from <= 1e58
  max((F64(marks) + (to - from)).abs(), min_distance)
}
