// Learns how unevenly the marks are spaced, so that it doesn't show as a ripple in the speed.
//
// At a steady speed, a gap's share of the time for a turn is its share of the turn. Marks and gaps
// are numbered by position within the turn: gap n, where the position is n, lies between marks n
// and n + 1.

import ./pulse { Direction, Pulse, Stride, Travel }
import ./settings { Settings }

// A gap has to last this many times the doubt in its timestamps. Otherwise a sampling clock that's
// in step with the shaft would be learned as spacing.
const min_precision = 20

// Two turns are alike if their gaps' times differ by this share of a turn at most, all told, and no
// one gap differs by more than the ratio.
const max_turn_difference = 0.05
const max_gap_ratio = 1.5

// What's learned is an average over about this many of the latest turns.
const averaged_turns = 8

// The first crossing of a mark, and how far off its timestamp may be.
data Crossing { mark: Int, direction: Direction, time: Duration, doubt: Duration }

pub type Spacing {
  // How many counts forward of its even place each mark is. Only the differences matter, so the
  // gaps always add up to a turn. It's empty until a turn has been learned.
  shifts: List<F64> = [],
  learned_turns: Int where 0 <= it <= averaged_turns = 0,
  latest: Crossing? = none,
  // The seconds that each gap took, in the order that they were passed.
  last_turn: List<F64> = [],
  this_turn: List<F64> = [],
}

pub fn Spacing.new() -> Spacing { Spacing {} }

// Takes a pulse that ended at `position`, a number of `marks` forward of the mark that was last
// crossed before it, and returns how far that really is.
pub fn Spacing.update(
  edit self,
  pulse: Pulse,
  position: Int,
  marks: Int,
  settings: Settings,
) -> Travel {
  if marks == 0 { return :same_mark }

  gap = position.floor_mod(settings.counts_per_turn)
  crossing = Crossing {
    mark: if pulse.direction() is :forward {
      gap
    } else {
      mark_after(gap, settings.counts_per_turn)
    },
    direction: pulse.direction(),
    time: pulse.time,
    doubt: max(settings.resolution, pulse.blind_time()),
  }

  var distance = F64(marks)
  if replace(edit @latest, crossing) is some(before) {
    distance += @shift(crossing.mark) - @shift(before.mark)
    if marks is -1 | 1 and is_well_timed(before, crossing, settings) and settings.learns_spacing {
      @record(crossing.time - before.time, crossing, settings.counts_per_turn)
    } else {
      @last_turn.clear()
      @this_turn.clear()
    }
  }

  :new_mark(Stride { distance: distance.abs(), next_gap: @width(gap) })
}

// Returns each gap's width in counts, or none if nothing has been learned.
pub fn Spacing.widths(self) -> List<F64>? {
  if @shifts.is_empty() { return none }
  List.filled_by(@shifts.size, gap => @width(gap))
}

// Rounding can put two marks that all but coincide in the wrong order, hence the `abs`.
fn Spacing.width(self, gap: Int) -> F64 {
  (1.0 + @shift(mark_after(gap, @shifts.size)) - @shift(gap)).abs()
}

fn Spacing.shift(self, mark: Int) -> F64 {
  if @shifts.is_empty() { 0.0 } else { @shifts[mark] }
}

fn Spacing.record(edit self, gap_time: Duration, end: Crossing, counts_per_turn: Int) {
  @this_turn.push(gap_time.float_seconds())
  if @this_turn.size < counts_per_turn { return }

  if are_alike(@last_turn, @this_turn) {
    @learn(without_trend(@this_turn, before: @last_turn), end)
  }

  swap(edit @last_turn, edit @this_turn)
  @this_turn.clear()
}

// Averages in one turn at a steady speed, which began and ended at the same mark.
fn Spacing.learn(edit self, times: [F64], end: Crossing) {
  @shifts.grow_to(times.size, 0.0)
  @learned_turns = min(@learned_turns + 1, averaged_turns)

  sign = if end.direction is :forward { 1 } else { -1 }
  mean = times.sum() / F64(times.size)
  var seen_shift = 0.0
  for passed, time in times {
    edit shift = @shifts[(end.mark + sign * passed).floor_mod(times.size)]
    shift += (seen_shift - shift) / F64(@learned_turns)
    seen_shift += F64(sign) * (time / mean - 1.0)
  }
}

fn mark_after(gap: Int, counts_per_turn: Int) -> Int {
  if gap + 1 == counts_per_turn { 0 } else { gap + 1 }
}

fn is_well_timed(from: Crossing, to: Crossing, settings: Settings) -> Bool {
  from.direction == to.direction
    and max(from.doubt, to.doubt) * min_precision <= to.time - from.time < settings.stop_timeout
}

// Spacing repeats in every turn, and a change of speed seldom does.
fn are_alike(first: [F64], second: [F64]) -> Bool {
  if first.size != second.size { return false }

  var difference = 0.0
  for gap, time in second {
    if max(time, first[gap]) > max_gap_ratio * min(time, first[gap]) { return false }
    difference += (time - first[gap]).abs()
  }

  difference <= max_turn_difference * second.sum()
}

// Takes out the change of pace since the turn before. Otherwise the gaps of a wheel that's coasting
// down would seem to widen all through the turn.
fn without_trend(times: [F64], before: [F64]) -> List<F64> {
  slowing = 1.0 - before.sum() / times.sum()
  List.filled_by(times.size, gap => {
    turns_from_middle = (F64(gap) + 0.5) / F64(times.size) - 0.5
    times[gap] / (1.0 + slowing * turns_from_middle)
  })
}
