// Measures speed from the times at which marks are crossed.
//
// The estimate only changes when a pulse arrives. Silence can only put a limit on it.

import ./fade { Fade, silence_slows }
import ./mark { FurthestMark }
import ./pulse { Direction, Distance, Magnitude, Pulse, Stride, Travel, min_distance }
import ./settings { Interval, Tuning }

// Timing measures the speed at every pulse that can be timed on its own. Counting adds pulses up
// for a window, which it starts and ends on a pulse, so that no fraction of a count is left over.
pub type Method = timing | counting

// The counts in a window at which the method changes. They're far apart so that a speed near one
// of them doesn't make it change back and forth.
const start_counting_at = 8.0
const stop_counting_below = 4.0

// A count is bunched if it's over this many times as quick as the gap that came before the bunch.
const bunch_ratio = 4.0

// The move from one new mark to the next.
data Gap { ended_at: Duration, took: Duration = 0s, distance: Distance = 1.0 }

fn Gap.micros_per_count(self) -> F64 { F64(@took.micros()) / @distance }

// A stretch of movement in one direction, with no stop.
type Run {
  mark: FurthestMark,
  fade: Fade,
  // The latest gap that wasn't part of a bunch, and so may lead one.
  lead: Gap,
  // The travel that hasn't been measured yet, and when it began.
  pending_since: Duration,
  pending_distance: Magnitude = 0.0,
  // The travel over its time, smoothed, in counts a second.
  average: Magnitude = 0.0,
  // The speed to report. It's the average, unless a silence has lowered it.
  estimate: Magnitude = 0.0,
  // The length of time that those two stand for, which is their weight against a new measurement.
  memory: Duration where it >= 0s = 0s,
  method: Method = :timing,
}

pub type Speedometer { resolution: Interval, run: Run? = none }

pub fn Speedometer.new(resolution: Interval) -> Speedometer { Speedometer { resolution } }

pub fn Speedometer.update(edit self, pulse: Pulse, travel: Travel, tuning: Tuning) {
  proved require pulse.quiet_until <= pulse.time,
    if @run is some(run) { run.is_sound(pulse.quiet_until) }
  proved require travel is :new_mark(_) or pulse.is_single()

  claim @has_followed(pulse.direction(), pulse.time)
  claim if (old self).is_within(tuning) { @is_within(tuning) }
  claim @has_taken(
    old self,
    pulse.time,
    pulse.quiet_until,
    pulse.counts,
    travel is :new_mark(_),
    tuning,
  )

  // A lone count has only the one before it to be timed from, so it takes a stop that was really
  // seen to give that up. It may have come at any time since the last sample.
  silent_until = if pulse.is_single() { pulse.quiet_until } else { pulse.time }
  if edit @run is some(run) and silent_until - run.mark.last_crossed_at() < tuning.stop_timeout {
    run.follow(pulse, travel, tuning, @resolution)
  } else if travel is :new_mark(stride) and not pulse.is_single() {
    var started = Run.new(pulse.direction(), pulse.quiet_until, tuning)
    started.advance(pulse, stride, tuning, @resolution)
    @run = started
  } else {
    // One count after a stop gives nothing to measure.
    @run = Run.new(pulse.direction(), pulse.time, tuning)
  }
}

// Takes what's shorter in the new tuning at once. What's longer has to wait for a new mark.
pub fn Speedometer.retune(edit self, tuning: Tuning) {
  if edit @run is some(run) {
    run.fade.retune(tuning)
    run.memory = min(run.memory, tuning.smoothing)
  }
}

// Returns the speed in counts a second, given that no pulse arrived up to `quiet_until`.
pub fn Speedometer.speed(self, now: Duration, quiet_until: Duration) -> F64 {
  claim if @run is some(current) and not current.has_stopped(now) {
    size = current.speed_after(quiet_until - current.mark.reached_at, @resolution)
    (result > 0.0) == (size > 0.0 and current.mark.heading is :forward)
      and (result < 0.0) == (size > 0.0 and current.mark.heading is :backward)
      and result.abs() == size
  } else {
    result == 0.0
  }

  run = @run else return 0.0
  if run.has_stopped(now) { return 0.0 }

  magnitude = run.speed_after(quiet_until - run.mark.reached_at, @resolution)
  match run.mark.heading {
    :forward => magnitude
    :backward => 0.0 - magnitude  // Negating would turn 0 into -0.
  }
}

pub fn Speedometer.method(self, now: Duration) -> Method? {
  run = try @run
  if run.has_stopped(now) { none } else { run.method }
}

fn Run.new(heading: Direction, time: Duration, tuning: Tuning) -> Run {
  Run {
    mark: FurthestMark.new(heading, time),
    fade: Fade.new(tuning, next_gap: 1.0),
    lead: Gap { ended_at: time },
    pending_since: time,
  }
}

fn Run.follow(edit self, pulse: Pulse, travel: Travel, tuning: Tuning, resolution: Interval) {
  proved require pulse.quiet_until <= pulse.time, @is_sound(pulse.quiet_until)

  // Bounce and vibration cross one mark over and over. Timing that would give a huge speed.
  :new_mark(stride) = travel else {
    @mark.rock(pulse, tuning.window)
    return
  }

  if pulse.direction() != @mark.heading or pulse.time - @mark.reached_at >= tuning.stop_timeout {
    self = Run.new(pulse.direction(), @mark.left_at(pulse, tuning.window), tuning)
  } else if @has_stopped(pulse.time) {
    // A shorter timeout has ended the old speed, but the present one lets this count be timed.
    self = Run.new(@mark.heading, @mark.reached_at, tuning)
  }

  @advance(pulse, stride, tuning, resolution)
}

fn Run.advance(edit self, pulse: Pulse, stride: Stride, tuning: Tuning, resolution: Interval) {
  proved require pulse.quiet_until <= pulse.time, @is_sound(pulse.quiet_until)

  claim @is_sound(pulse.time) and @mark.reached_at == pulse.time and not @mark.is_shaft_behind
  claim @mark.heading == old @mark.heading
  claim @fade.shortest_timeout == tuning.stop_timeout and @fade.shortest_window == tuning.window
  claim if old @memory <= tuning.smoothing { @memory <= tuning.smoothing }
  claim if pulse.time > (old @mark).last_crossed_at() { @estimate > 0.0 }
  claim if identical(old self, Run.new(@mark.heading, old @mark.reached_at, tuning))
      and pulse.time > old @mark.reached_at {
    identical(@estimate, stride.distance / (pulse.time - old @mark.reached_at).float_seconds())
  }

  // The silence is judged as the readings judged it, and only then is a longer wait taken up.
  @catch_up(pulse.quiet_until - @mark.reached_at, tuning, resolution)
  @fade = Fade.new(tuning, stride.next_gap)

  gap = Gap { ended_at: pulse.time, took: pulse.time - @mark.reached_at, distance: stride.distance }
  is_bunched = @is_bunched(gap, resolution)
  if not is_bunched { @lead = gap }

  @mark = FurthestMark.new(@mark.heading, pulse.time)
  prove @pending_distance + stride.distance >= min_distance
  @pending_distance += stride.distance

  elapsed = pulse.time - @pending_since
  if elapsed == 0s { return }

  // A measurement waits for a pulse that's fit to end it, as long as there's a speed to show.
  if @estimate > 0.0 and (is_bunched or is_too_soon(elapsed, @method, tuning, resolution)) {
    @give_back(elapsed)
  } else {
    @measure(elapsed, tuning)

    // A counter can't be counted over less than the time between its snapshots.
    window = max(tuning.window, pulse.blind_time())
    @method = next_method(@method, counts_in_window: @estimate * window.float_seconds())
  }
}

// Whether a gap is one of the quick ones after a wide one, as at a knob's detent. Measuring only
// where a wide gap ends takes in whole detents. The shaft may really have sped up, so a bunch lasts
// no longer than its wide gap did, which has to be within the time that a speed is held for anyway.
fn Run.is_bunched(self, gap: Gap, resolution: Interval) -> Bool {
  gap.ended_at - @lead.ended_at < @lead.took <= @fade.hold_time(resolution)
    and bunch_ratio * gap.micros_per_count() < @lead.micros_per_count()
}

// Goes on from the speed that a silence has left, so that a lone pulse after a sudden halt doesn't
// bring the old speed back. For the same reason, a window that the halt cut short is measured
// first.
fn Run.catch_up(edit self, silence: Duration, tuning: Tuning, resolution: Interval) {
  cut_short = @mark.reached_at - @pending_since
  if silence > @fade.hold_time(resolution) and cut_short > 0s { @measure(cut_short, tuning) }
  @estimate = @speed_after(silence, resolution)
}

// Blends the pending travel into the estimate. Weighing by time, and not by pulse, keeps short
// intervals from pulling the average up.
fn Run.measure(edit self, elapsed: Interval, tuning: Tuning) {
  @average = blend(@average, @memory, @pending_distance, elapsed)
  @estimate = blend(@estimate, @memory, @pending_distance, elapsed)
  @give_back(elapsed)

  @memory = min(@memory + elapsed, tuning.smoothing)
  @pending_since = @mark.reached_at
  @pending_distance = 0.0
}

// A silence may only have been a wide gap. So what it took off the estimate is given back, as far
// as the pending travel bears that out.
fn Run.give_back(edit self, elapsed: Interval) {
  claim @estimate >= old @estimate

  if @estimate >= @average { return }

  latest = @pending_distance / elapsed.float_seconds()
  @estimate = max(@estimate, min(latest, @average))
}

// The average speed over `memory` at the estimate, and then `elapsed` in which to go the distance.
fn blend(estimate: Magnitude, memory: Duration, distance: Magnitude, elapsed: Interval) -> F64 {
  require memory >= 0s

  claim result >= 0.0
  claim if distance >= min_distance { result > 0.0 }
  claim if memory == 0s and distance > 0.0 { identical(result, distance / elapsed.float_seconds()) }

  // The type allows an infinite estimate, and that times zero would be NaN.
  remembered = if memory > 0s { estimate * memory.float_seconds() } else { 0.0 }
  prove if memory > 0s { 1e-7 <= memory.float_seconds() <= 1e13 }
  prove remembered >= 0.0
  prove if distance >= min_distance { remembered + distance >= min_distance }
  prove if memory == 0s and distance > 0.0 { identical(remembered + distance, distance) }
  prove 1e-7 <= (memory + elapsed).float_seconds() <= 1e13
  (remembered + distance) / (memory + elapsed).float_seconds()
}

// Where a pulse is stamped within one `resolution` means nothing, so only whole ones count. Bursts
// that come once in each are then measured between pulses at the same place in theirs.
fn is_too_soon(elapsed: Interval, method: Method, tuning: Tuning, resolution: Interval) -> Bool {
  shortest = match method {
    :timing => resolution
    :counting => tuning.window
  }

  // The first test spares most fast pulses a division.
  elapsed < shortest or elapsed - elapsed % resolution < shortest
}

fn next_method(method: Method, counts_in_window: F64) -> Method {
  threshold = match method {
    :timing => start_counting_at
    :counting => stop_counting_below
  }

  if counts_in_window >= threshold { :counting } else { :timing }
}

fn Run.has_stopped(self, now: Duration) -> Bool { @fade.has_ended(now - @mark.reached_at) }

fn Run.speed_after(self, silence: Duration, resolution: Interval) -> F64 {
  @fade.speed_left(@estimate, silence, @mark.is_shaft_behind, resolution)
}

// Whether no new mark has been reached after this time.
pub spec fn Speedometer.is_quiet_since(self, time: Duration) -> Bool {
  if @run is some(run) { run.mark.reached_at <= time } else { true }
}

// Whether it waits and remembers for no longer than the tuning allows.
pub spec fn Speedometer.is_within(self, tuning: Tuning) -> Bool {
  run = @run else return true
  run.fade.shortest_timeout <= tuning.stop_timeout
    and run.fade.shortest_window <= tuning.window
    and run.memory <= tuning.smoothing
}

// Whether this is `before`, after retunings whose shortest values were these.
pub spec fn Speedometer.is_cut_from(self, before: Speedometer, shortest: Tuning) -> Bool {
  if @resolution != before.resolution { return false }

  run = @run else return before.run is none
  last = before.run else return false
  run.fade.is_cut_from(last.fade, shortest)
    and identical(run, Run { ..last, fade: run.fade, memory: min(last.memory, shortest.smoothing) })
}

// Whether the latest count went this way, and came no later than this time.
pub spec fn Speedometer.has_followed(self, direction: Direction?, time: Duration) -> Bool {
  run = @run else return direction is none
  direction is some(way)
    and run.mark.is_shaft_behind == (way != run.mark.heading)
    and run.is_sound(time)
}

// Whether its times are in order up to this one, and it only counts once it has a speed.
spec fn Run.is_sound(self, time: Duration) -> Bool {
  @pending_since <= @mark.reached_at <= @mark.last_crossed_at() <= time
    and (@method is :timing or @estimate > 0.0)
}

// Whether this is `before`, after a pulse. One that reaches a new mark sets the heading, and gives
// a speed if there's anything to time it from.
pub spec fn Speedometer.has_taken(
  self,
  before: Speedometer,
  time: Duration,
  quiet_until: Duration,
  counts: Int,
  is_new_mark: Bool,
  tuning: Tuning,
) -> Bool {
  run = @run else return false
  is_timed = (counts.abs() > 1 and quiet_until < time)
    or (before.run is some(last)
      and last.mark.last_crossed_at() < time
      and quiet_until - last.mark.last_crossed_at() < tuning.stop_timeout)
  run.mark.last_crossed_at() == time
    and if is_new_mark {
      run.mark.reached_at == time
        and not run.mark.is_shaft_behind
        and (run.estimate > 0.0 or not is_timed)
        and run.fade.shortest_timeout == tuning.stop_timeout
    } else {
      true
    }
}

pub proof fn never_rises(
  meter: Speedometer,
  now: Duration,
  quiet_until: Duration,
  later: Duration,
  later_quiet_until: Duration,
) {
  require now <= later, quiet_until <= later_quiet_until

  claim has_faded(meter.speed(now, quiet_until), to: meter.speed(later, later_quiet_until))

  if meter.run is some(run) {
    silence_slows(
      run.fade,
      run.estimate,
      quiet_until - run.mark.reached_at,
      later_quiet_until - run.mark.reached_at,
      run.mark.is_shaft_behind,
      meter.resolution,
    )
  }
}

// Whether a speed has stayed the same or moved toward zero, without changing its sign.
pub spec fn has_faded(from: F64, to: F64) -> Bool { 0.0 <= to <= from or from <= to <= 0.0 }
