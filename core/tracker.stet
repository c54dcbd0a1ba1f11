// Keeps what's known of the movement, once an input has been decoded into counts.

import ./home { Home }
import ./index { Index }
import ./learned { LearnedSpacing }
import ./loaded { LoadedSpacing }
import ./method { Method }
import ./pulse { Direction, Pulse }
import ./settings { Settings, Tuning }
import ./speed { Speedometer }
import ./watchdog { Watchdog }

// Why an input was refused. A refused input changes nothing.
pub type Problem =
  | time_went_backward
  | count_out_of_range
  | ambiguous_index
  | overflow
  | invalid_spacing
  | inexact_index

Problem is Shown {
  fn text(self) -> Text {
    match self {
      :time_went_backward => "the sample is older than the one before it"
      :count_out_of_range => "the count is negative, or isn't below the counter's modulus"
      :ambiguous_index => "the index is half the counter's range from the latest snapshot"
      :overflow => "the total no longer fits in an Int"
      :invalid_spacing => "a spacing needs a width above 0 for each count, adding up to a turn"
      :inexact_index => "a spacing can't be lined up unless the index's tolerance is 0"
    }
  }
}

// What an encoder knows at one moment.
pub data Reading {
  // The counts moved forward since the start, less those moved backward.
  position: Int,
  // The way that the latest count went, or none before the first.
  direction: Direction?,
  // In counts a second, and negative when moving backward.
  speed: F64,
  // How the speed is being measured, or none if the encoder has stopped.
  method: Method?,
  // How many impossible transitions there have been.
  errors: Int,
  // How far the index pulses show `position` to be off. Add this to it for the true position.
  lost_counts: Int,
  // How many index pulses came at the wrong place. Unlike lost counts, these can't cancel out.
  index_mismatches: Int,
  // Whether a sample since the latest index pulse has left `position` over one and a half turns
  // from it. Before the first, that's measured from the start.
  index_overdue: Bool,
  // The counts forward of home, less whole turns. It's none before the first index pulse, and from
  // an impossible transition until the next.
  angle: Int?,
  // The whole turns from home, rounded down. It's none if the angle is, from rehoming until the
  // next index pulse, and if it would overflow.
  turns: Int?,
}

pub type Tracker {
  pub readonly settings: Settings,
  pub readonly sampled_at: Duration,
  position: Int = 0,
  pub readonly direction: Direction? = none,
  errors: Int = 0,
  pub readonly speedometer: Speedometer,
  // What's been learned. It's left alone while a loaded spacing is in use, and is never seen again,
  // since that only ends at an impossible transition.
  pub readonly learned: LearnedSpacing,
  pub readonly loaded: LoadedSpacing? = none,
  pub readonly index: Index = Index.new(),
  pub readonly home: Home = Home.new(),
  pub readonly watchdog: Watchdog,
}
  claim @speedometer.is_quiet_since(@sampled_at)
  claim @speedometer.has_followed(@direction, @sampled_at)
  claim @speedometer.is_within(Tuning.of(@settings))
  claim @index.is_within_turn(@settings)
  // The index is expected a whole number of turns from home.
  claim if @home.position is some(home_at) {
    @index.is_anchored_at(home_at, @settings)
  } else {
    @index.expected is none
  }
  claim if @loaded is some(wheel) { wheel.widths.size == @settings.counts_per_turn }

// A loaded spacing comes with the shaft's angle, which lines it up.
type SpacingInUse = loaded(read LoadedSpacing, Int) | learned

pub fn Tracker.new(settings: Settings, time: Duration) -> Tracker {
  Tracker {
    settings,
    sampled_at: time,
    speedometer: Speedometer.new(settings.resolution),
    learned: LearnedSpacing.new(settings),
    watchdog: Watchdog.new(0, settings),
  }
}

// Takes a sample that moved by some counts, or by none if its transition was impossible. The old
// position is known to have held up to `quiet_until`.
pub fn Tracker.update(edit self, time: Duration, counts: Int?, quiet_until: Duration)
    fails Problem {
  proved require if time >= @sampled_at { @sampled_at <= quiet_until <= time }

  claim succeeds == (old self).accepts(time, counts)
  claim if succeeds { @has_counted(old self, counts) } else { identical(self, old self) }
  claim @index == old @index
  claim if succeeds { @has_kept_home(old self, counts) }
  claim if succeeds and counts is some(moved) and moved != 0 {
    @has_measured(old self, moved, quiet_until)
  }

  if time < @sampled_at { fail :time_went_backward }
  position = @position.checked_add(counts else 0) else fail :overflow
  errors = @errors.checked_add(Int(counts is none)) else fail :overflow

  @sampled_at = time
  @position = position
  @errors = errors
  @watchdog.watch(position)
  match counts {
    none => {
      @forget_learned()
      @home.doubt()
    }
    some(0) => {}
    some(moved) => @measure_move(moved, quiet_until)
  }
}

// Measures the counts by which the latest sample moved.
fn Tracker.measure_move(edit self, counts: Int, quiet_until: Duration) {
  require counts != 0
  proved require quiet_until <= @sampled_at and @speedometer.has_followed(@direction, quiet_until)

  claim @has_measured(old self, counts, quiet_until)

  pulse = Pulse { time: @sampled_at, quiet_until, counts }

  // The first count after turning round only crosses the same mark again.
  has_turned = @direction is some(direction) and direction != pulse.direction()
  marks = if has_turned { counts - counts.sign() } else { counts }
  travel = match @spacing_in_use() {
    :loaded(wheel, angle) => wheel.travel(pulse.direction(), angle, marks)
    :learned => @learned.update(pulse, @position, marks, @settings)
  }

  @speedometer.update(pulse, travel, Tuning.of(@settings))
  @direction = pulse.direction()
}

// Takes an index pulse that came `offset` counts forward of the position, and returns the counts
// that it shows to be newly lost.
pub fn Tracker.index_pulse(edit self, offset: Int) -> Int fails Problem {
  position = @position.checked_add(offset) else fail :overflow
  lost = @index.update(position, @settings) else fail :overflow
  @home.update(@index.corrected(position), @settings)

  // These steps keep the search short.
  spec anchor = old @home.position else @index.corrected(position)
  proof index.pulse_keeps_anchor(old @index, @index, position, lost, anchor, @settings)
  proof index.whole_turns_keep_anchor(@index, anchor, @home.position else anchor, @settings)

  if lost != 0 { @forget_learned() }

  // A counter's latest snapshot may be turns older than the pulse, so only later ones are watched.
  @watchdog = Watchdog.new(position, @settings)
  lost
}

pub fn Tracker.rehome(edit self) { @home.rehome() }

pub fn Tracker.retune(edit self, tuning: Tuning) {
  @settings = tuning.applied_to(@settings)
  @speedometer.retune(tuning)
}

fn Tracker.angle(self) -> Int? { @home.angle(@index.corrected(@position), @settings) }

// Once counts are lost, what was learned would be applied to the wrong marks, and add to the
// ripple.
fn Tracker.forget_learned(edit self) { @learned = LearnedSpacing.new(@settings) }

// A loaded spacing takes the place of learning whenever the angle is known.
fn Tracker.spacing_in_use(self) -> SpacingInUse {
  if @loaded is some(wheel) and @angle() is some(angle) { :loaded(wheel, angle) } else { :learned }
}

// Returns the spacing in use, numbered by position.
pub fn Tracker.spacing(self) -> List<F64>? {
  match @spacing_in_use() {
    :loaded(wheel, angle) => renumbered(wheel.widths, from: angle, to: @position)
    :learned => @learned.widths()
  }
}

// Returns the spacing in use, numbered by angle.
pub fn Tracker.save_spacing(self) -> List<F64>? {
  if @settings.index_tolerance > 0 { return none }
  renumbered(try @spacing(), from: @position, to: try @angle())
}

pub fn Tracker.load_spacing(edit self, widths: [F64]) fails Problem {
  claim identical(self, Tracker { ..old self, loaded: @loaded })
  claim if succeeds {
    @settings.index_tolerance == 0 and @loaded is some(wheel) and wheel.is_scaled_from(widths)
  } else {
    identical(self, old self)
  }

  if @settings.index_tolerance > 0 { fail :inexact_index }
  @loaded = LoadedSpacing.of(widths, @settings) else fail :invalid_spacing
}

// Turns a wheel's widths round, so that the gap that was numbered `from` is numbered `to`, less any
// whole turns.
fn renumbered(widths: [F64], from: Int, to: Int) -> List<F64> {
  proved require widths.size > 0

  first = (from.floor_mod(widths.size) - to.floor_mod(widths.size)).floor_mod(widths.size)
  widths[first..] + widths[..first]
}

pub fn Tracker.reading(self, now: Duration, quiet_until: Duration) -> Reading {
  // A sample can slip in just after the caller has read the clock, so an earlier time isn't a
  // mistake. It gets the reading as of that sample.
  time = max(now, @sampled_at)
  Reading {
    position: @position,
    direction: @direction,
    speed: @speedometer.speed(time, max(quiet_until, @sampled_at)),
    method: @speedometer.method(time),
    errors: @errors,
    lost_counts: @index.lost_counts,
    index_mismatches: @index.mismatches,
    index_overdue: @watchdog.is_overdue,
    angle: @angle(),
    turns: @home.turns(@index.corrected(@position), @settings),
  }
}

pub spec fn Tracker.has_totals_of(self, reading: Reading) -> Bool {
  reading.position == @position
    and reading.direction == @direction
    and reading.errors == @errors
    and reading.lost_counts == @index.lost_counts
    and reading.index_mismatches == @index.mismatches
}

// Whether this is `before` with this tuning, and no other change but to the speedometer.
pub spec fn Tracker.is_retuned_from(self, before: Tracker, tuning: Tuning) -> Bool {
  Tuning { stop_timeout, window, smoothing } = tuning
  @settings == Settings { ..before.settings, stop_timeout, window, smoothing }
    and @speedometer.is_cut_from(before.speedometer, tuning)
    and identical(self, Tracker { ..before, settings: @settings, speedometer: @speedometer })
}

// Whether the totals have room for an index pulse that's `offset` counts forward of the position.
pub spec fn Tracker.accepts_index(self, offset: Int) -> Bool {
  Int.min_value() <= @position + offset <= Int.max_value() and @index.has_room(@settings)
}

// Whether the index's totals are those of `before`, after such a pulse reported `lost`.
pub spec fn Tracker.has_checked(self, before: Tracker, offset: Int, lost: Int) -> Bool {
  @index.has_checked(before.index, before.position + offset, lost, before.settings)
}

// Whether a sample is in order, and the totals have room for it.
pub spec fn Tracker.accepts(self, time: Duration, counts: Int?) -> Bool {
  time >= @sampled_at
    and Int.min_value() <= @position + (counts else 0) <= Int.max_value()
    and @errors + Int(counts is none) <= Int.max_value()
}

// Whether the speedometer is that of `before`, after the latest sample moved by these counts.
pub spec fn Tracker.has_measured(
  self,
  before: Tracker,
  counts: Int,
  quiet_until: Duration,
) -> Bool {
  steps_back = (counts == 1 and before.direction == :backward)
    or (counts == -1 and before.direction == :forward)
  @speedometer.has_taken(
    before.speedometer,
    @sampled_at,
    quiet_until,
    counts,
    not steps_back,
    Tuning.of(@settings),
  )
}

// Whether the totals are those of `before`, after one sample with these counts.
pub spec fn Tracker.has_counted(self, before: Tracker, counts: Int?) -> Bool {
  moved = counts else 0
  direction: Direction? = if moved > 0 {
    :forward
  } else if moved < 0 {
    :backward
  } else {
    before.direction
  }

  @position == before.position + moved
    and @direction == direction
    and @errors == before.errors + Int(counts is none)
    and @settings == before.settings
}

// Whether home and the watch on the index are those of `before`, after one sample.
pub spec fn Tracker.has_kept_home(self, before: Tracker, counts: Int?) -> Bool {
  is_in_reach = @watchdog.lowest <= @position <= @watchdog.highest
  @home.position == before.home.position
    and @home.is_rehoming == before.home.is_rehoming
    and @home.is_in_doubt == (before.home.is_in_doubt or counts is none)
    and @watchdog.lowest == before.watchdog.lowest
    and @watchdog.highest == before.watchdog.highest
    and @watchdog.is_overdue == (before.watchdog.is_overdue or not is_in_reach)
}
