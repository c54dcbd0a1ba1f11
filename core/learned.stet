// Learns how unevenly the marks are spaced, so that it doesn't show as a ripple in the speed.
//
// At a steady speed, a gap's share of the time for a turn is its share of the turn. Marks and gaps
// are numbered by position within the turn: gap n, where the position is n, lies between marks n
// and n + 1.

import ./gap_times { Seconds, are_alike, has_pause, mean_of, seconds_of, without_trend }
import ./pulse { Direction, Pulse, Stride, Travel }
import ./settings { Interval, Settings }
import ./shifts { Shift, distance_of }

// A gap has to last this many times the doubt in its timestamps. Otherwise a sampling clock that's
// in step with the shaft would be learned as spacing.
const min_precision = 20

// What's learned is an average over about this many of the latest turns.
const averaged_turns = 8

// The first crossing of a mark, and how far off its timestamp may be.
data Crossing { mark: Int, direction: Direction, time: Duration, doubt: Duration }

pub type LearnedSpacing {
  counts_per_turn: Int where it >= 1,
  // Each mark's shift. Only the differences matter, so the gaps always add up to a turn. It's empty
  // until a turn has been learned.
  shifts: List<Shift> = [],
  learned_turns: Int where 0 <= it <= averaged_turns = 0,
  latest: Crossing? = none,
  // The time that each gap took, in the order that they were passed. The last turn is empty if it
  // can't be learned from.
  last_turn: List<Seconds> = [],
  this_turn: List<Interval> = [],
}
  claim @shifts.is_empty() or @shifts.size == @counts_per_turn
  claim if @latest is some(crossing) { 0 <= crossing.mark < @counts_per_turn }

pub fn LearnedSpacing.new(settings: Settings) -> LearnedSpacing {
  LearnedSpacing { counts_per_turn: settings.counts_per_turn }
}

// Takes a pulse that ended at `position`, a number of `marks` forward of the mark that was last
// crossed before it, and returns how far that really is.
pub fn LearnedSpacing.update(
  edit self,
  pulse: Pulse,
  position: Int,
  marks: Int,
  settings: Settings,
) -> Travel {
  if marks == 0 { return :same_mark }

  gap = position.floor_mod(@counts_per_turn)
  crossing = Crossing {
    mark: if pulse.direction() is :forward { gap } else { @mark_after(gap) },
    direction: pulse.direction(),
    time: pulse.time,
    doubt: max(settings.resolution, pulse.blind_time()),
  }

  var distance = distance_of(marks, from: 0.0, to: 0.0)
  if replace(edit @latest, crossing) is some(before) {
    distance = distance_of(marks, from: @shift(before.mark), to: @shift(crossing.mark))
    if marks is -1 | 1 and is_well_timed(before, crossing, settings) and settings.learns_spacing {
      @record(crossing.time - before.time, crossing)
    } else {
      @last_turn.clear()
      @this_turn.clear()
    }
  }

  :new_mark(Stride { distance, next_gap: @width(gap) })
}

// Returns each gap's width in counts, or none if nothing has been learned.
pub fn LearnedSpacing.widths(self) -> List<F64>? {
  if @shifts.is_empty() { return none }
  List.filled_by(@shifts.size, gap => @width(gap))
}

fn LearnedSpacing.width(self, gap: Int) -> F64 {
  proved require 0 <= gap < @counts_per_turn

  distance_of(1, from: @shift(gap), to: @shift(@mark_after(gap)))
}

fn LearnedSpacing.shift(self, mark: Int) -> Shift {
  proved require 0 <= mark < @counts_per_turn

  if @shifts.is_empty() { 0.0 } else { @shifts[mark] }
}

fn LearnedSpacing.record(edit self, gap_time: Interval, end: Crossing) {
  proved require 0 <= end.mark < @counts_per_turn

  // Only the end of a turn with no pause can teach anything, and only if the turn before was kept.
  // One with a pause is never kept.
  spec turn = old @this_turn + [gap_time]
  claim if turn.size != @counts_per_turn or has_pause(turn) or (old @last_turn).is_empty() {
    identical(@shifts, old @shifts) and @learned_turns == old @learned_turns
  }

  claim if turn.size == @counts_per_turn {
    @this_turn.is_empty() and @last_turn.is_empty() == has_pause(turn)
  } else {
    @this_turn == turn and identical(@last_turn, old @last_turn)
  }

  @this_turn.push(gap_time)
  if @this_turn.size != @counts_per_turn { return }

  if has_pause(@this_turn) {
    @last_turn.clear()
  } else {
    times: List<Seconds> = @this_turn.map(time => seconds_of(time))
    if are_alike(@last_turn, times) { @learn(without_trend(times, before: @last_turn), end) }
    @last_turn = times
  }

  @this_turn.clear()
}

// Averages in one turn at a steady speed, which began and ended at the same mark.
fn LearnedSpacing.learn(edit self, times: [F64], end: Crossing) {
  proved require times.size == @counts_per_turn, 0 <= end.mark < @counts_per_turn
  proved require every time in times { 1e-8 <= time <= 1e15 }

  @shifts.grow_to(times.size, 0.0)
  @learned_turns = min(@learned_turns + 1, averaged_turns)

  sign = if end.direction is :forward { 1 } else { -1 }
  mean = mean_of(times)
  var seen_shift = 0.0
  for passed, time in times {
    // A float this large is no longer changed by what's added to it.
    invariant -1e56 <= seen_shift <= 1e56

    edit shift = @shifts[(end.mark + sign * passed).floor_mod(times.size)]
    shift = averaged(shift, seen_shift, @learned_turns)
    seen_shift += F64(sign) * (time / mean - 1.0)
  }
}

// The average of a mark's shift over some turns, given the average before the latest one.
fn averaged(before: Shift, latest: F64, count: Int) -> F64 {
  proved require -1e56 <= latest <= 1e56, 1 <= count <= averaged_turns

  claim -1e57 <= result <= 1e57

  before + (latest - before) / F64(count)
}

fn LearnedSpacing.mark_after(self, gap: Int) -> Int {
  proved require 0 <= gap < @counts_per_turn

  if gap + 1 == @counts_per_turn { 0 } else { gap + 1 }
}

fn is_well_timed(from: Crossing, to: Crossing, settings: Settings) -> Bool {
  from.direction == to.direction
    and max(from.doubt, to.doubt) * min_precision <= to.time - from.time < settings.stop_timeout
}
