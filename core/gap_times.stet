// Compares and adds up turns, each given as the times that its gaps took.
//
// The ranges in the claims are far wider than any real value. They show that no result is infinite
// or NaN, however long a turn is and however its sums are rounded.

import ./settings { Interval }

// Two turns are alike if their gaps' times differ by this share of a turn at most, all told, and no
// one gap differs by more than the ratio.
const max_turn_difference = 0.05
const max_gap_ratio = 1.5

// A gap that takes more than this many times its turn's average is a pause.
const max_gap_counts = 4

// Any Interval fits in this range.
pub type Seconds = F64 where 1e-7 <= it <= 1e13

pub fn seconds_of(time: Interval) -> F64 {
  claim 1e-7 <= result <= 1e13

  time.float_seconds()
}

pub fn mean_of(times: [F64]) -> F64 {
  proved require times.size > 0, every time in times { 1e-8 <= time <= 1e15 }

  claim 3e-23 <= result <= 1e34

  var total = 0.0
  for gap, time in times {
    // A float this large is no longer changed by what's added to it.
    invariant 0.0 <= total <= 1e33 and if gap > 0 { total >= 1e-8 }

    total += time
  }

  total / F64(times.size)
}

// Times alone can't tell a pause from a wide gap, so this goes by a limit. It works in whole
// microseconds, since rounding would put a gap that's just at the limit on either side of it.
pub fn has_pause(times: [Interval]) -> Bool {
  spec turn_time = times.sum(time => time.micros())
  claim result == any time in times { time.micros() * times.size > 4 * turn_time }

  var total: i128 = 0, longest = 0
  for gap, time in times {
    invariant every passed in 0..gap { times[passed].micros() <= longest }
    invariant longest == 0 or any passed in 0..gap { times[passed].micros() == longest }

    total += time.micros()
    longest = max(longest, time.micros())
  }

  i128(longest) * times.size > max_gap_counts * total
}

// Spacing repeats in every turn, and a change of speed seldom does.
pub fn are_alike(first: [Seconds], second: [Seconds]) -> Bool {
  claim if result { is_within_ratio(first, second, second.size) }

  if first.size != second.size { return false }

  var difference = 0.0
  for gap, time in second {
    invariant is_within_ratio(first, second, gap)

    if max(time, first[gap]) > max_gap_ratio * min(time, first[gap]) { return false }
    difference += (time - first[gap]).abs()
  }

  difference <= max_turn_difference * second.sum(time => F64(time))
}

pub spec fn is_within_ratio(first: [Seconds], second: [Seconds], gaps: Int) -> Bool {
  gaps <= first.size == second.size
    and every gap in 0..gaps { first[gap] <= max_gap_ratio * second[gap] }
}

// Takes out the change of pace since the turn before. Otherwise the gaps of a wheel that's coasting
// down would seem to widen all through the turn.
pub fn without_trend(times: [Seconds], before: [Seconds]) -> List<F64> {
  proved require times.size > 0, is_within_ratio(before, times, times.size)

  claim result.size == times.size and every time in result { 1e-8 <= time <= 1e15 }

  slowing = slowing_since(before, times)
  List.filled_by(times.size, gap => steadied(times[gap], gap, times.size, slowing))
}

fn steadied(time: Seconds, gap: Int, gaps: Int, slowing: F64) -> F64 {
  proved require 0 <= gap < gaps <= 1 << 48, -1.7 <= slowing <= 1.0

  claim 1e-8 <= result <= 1e15

  prove 0.0 <= F64(gap) <= F64(gaps) <= 3e14 and F64(gaps) >= 1.0
  prove F64(gap) + 0.5 <= F64(gaps)
  turns_from_middle = (F64(gap) + 0.5) / F64(gaps) - 0.5
  prove -0.51 <= turns_from_middle <= 0.51
  time / (1.0 + slowing * turns_from_middle)
}

// How much longer a turn took than the one before it, as a share of its time.
fn slowing_since(before: [Seconds], times: [Seconds]) -> F64 {
  proved require times.size > 0, is_within_ratio(before, times, times.size)

  claim -1.7 <= result <= 1.0

  var total = 0.0, total_before = 0.0
  for gap, time in times {
    invariant 0.0 <= total <= 1e30 and 0.0 <= total_before <= 1e30 and if gap > 0 { total >= 1e-7 }
    invariant total_before <= ratio_limit(gap) * total

    prove 0.0 <= F64(gap) <= 2.9e14
    prove F64(gap + 1) >= F64(gap) + 0.9
    prove ratio_limit(gap) + 1.8e-15 <= ratio_limit(gap + 1)
    proof keeps_ratio(
      total,
      total_before,
      time,
      before[gap],
      ratio_limit(gap),
      ratio_limit(gap + 1),
    )
    total += time
    total_before += before[gap]
  }

  prove 0.0 <= F64(times.size) <= 3e14
  prove total_before <= 2.6 * total
  1.0 - total_before / total
}

// If each gap is within `max_gap_ratio`, so are their totals, but for a little rounding in each
// sum.
spec fn ratio_limit(gaps: Size) -> F64 { 1.6 + F64(gaps) * 3e-15 }

proof fn keeps_ratio(
  a: F64,
  b: F64,
  more_a: Seconds,
  more_b: Seconds,
  limit: F64,
  next_limit: F64,
) {
  require 0.0 <= a <= 1e30, 0.0 <= b <= 1e30
  require 1.6 <= limit <= 2.5, limit + 1.8e-15 <= next_limit <= 2.6
  require b <= limit * a, more_b <= max_gap_ratio * more_a

  claim b + more_b <= next_limit * (a + more_a)
}
