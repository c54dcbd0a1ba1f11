// Measures speed from the times at which marks are crossed.
//
// The estimate only changes when a pulse arrives. Silence can only put a limit on it.

import ./bunches { Bunches, Gap }
import ./fade { Fade, silence_slows }
import ./mark { FurthestMark }
import ./method { Method, is_too_soon, next_method }
import ./pulse { Direction, Pulse, Stride, Travel }
import ./settings { Interval, Tuning }
import ./smoothing { Smoother }

// A stretch of movement in one direction, with no stop.
type Run {
  mark: FurthestMark,
  fade: Fade,
  bunches: Bunches,
  smoother: Smoother,
  method: Method = :timing,
}

// How a pulse follows from the run before it.
type Course =
  // No mark was crossed for a whole timeout, so nothing of the run is left.
  | from_rest
  // It only crossed the furthest mark again.
  | rocking
  // The run's speed has ended, but the move to a new mark can be timed from this moment.
  | afresh(Duration, Stride)
  | onward(Stride)

pub type Speedometer { resolution: Interval, run: Run? = none }

pub fn Speedometer.new(resolution: Interval) -> Speedometer { Speedometer { resolution } }

// This and `Run.follow` are inline because passing all their arguments would slow every sample.
pub inline fn Speedometer.update(edit self, pulse: Pulse, travel: Travel, tuning: Tuning) {
  proved require pulse.quiet_until <= pulse.time,
    if @run is some(run) { run.is_sound(pulse.quiet_until) }
  proved require travel is :new_mark(_) or pulse.is_single()

  claim @has_followed(pulse.direction(), pulse.time)
  claim if (old self).is_within(tuning) { @is_within(tuning) }
  claim @has_taken(
    old self,
    pulse.time,
    pulse.quiet_until,
    pulse.counts,
    travel is :new_mark(_),
    tuning,
  )

  if edit @run is some(run) {
    run.follow(pulse, travel, tuning, @resolution)
  } else {
    @run = Run.from_rest(pulse, travel, tuning, @resolution)
  }
}

// Takes what's shorter in the new tuning at once. What's longer has to wait for a new mark.
pub fn Speedometer.retune(edit self, tuning: Tuning) {
  if edit @run is some(run) {
    run.fade.retune(tuning)
    run.smoother.retune(tuning)
  }
}

// Returns the speed in counts a second, given that no pulse arrived up to `quiet_until`.
pub fn Speedometer.speed(self, now: Duration, quiet_until: Duration) -> F64 {
  claim if @run is some(current) and not current.has_timed_out(now) {
    size = current.speed_after(quiet_until - current.mark.reached_at)
    (result > 0.0) == (size > 0.0 and current.mark.heading is :forward)
      and (result < 0.0) == (size > 0.0 and current.mark.heading is :backward)
      and result.abs() == size
  } else {
    result == 0.0
  }

  run = @run else return 0.0
  if run.has_timed_out(now) { return 0.0 }

  magnitude = run.speed_after(quiet_until - run.mark.reached_at)
  match run.mark.heading {
    :forward => magnitude
    :backward => 0.0 - magnitude  // Negating would turn 0 into -0.
  }
}

pub fn Speedometer.method(self, now: Duration) -> Method? {
  run = try @run
  if run.has_timed_out(now) { none } else { run.method }
}

fn Run.new(heading: Direction, time: Duration, tuning: Tuning, resolution: Interval) -> Run {
  Run {
    mark: FurthestMark.new(heading, time),
    fade: Fade.new(tuning, resolution),
    bunches: Bunches.new(time),
    smoother: Smoother.new(time),
  }
}

// Starts a run that's timed from `since`, and takes a pulse that reached a new mark.
fn Run.timed_from(
  since: Duration,
  pulse: Pulse,
  stride: Stride,
  tuning: Tuning,
  resolution: Interval,
) -> Run {
  proved require since <= pulse.quiet_until <= pulse.time

  var run = Run.new(pulse.direction(), since, tuning, resolution)
  run.advance(pulse, stride, tuning, resolution)
  run
}

// Starts a run after a stop. A snapshot of several counts can be timed from the snapshot before,
// but one count gives nothing to measure.
fn Run.from_rest(pulse: Pulse, travel: Travel, tuning: Tuning, resolution: Interval) -> Run {
  proved require pulse.quiet_until <= pulse.time

  if travel is :new_mark(stride) and not pulse.is_single() {
    Run.timed_from(pulse.quiet_until, pulse, stride, tuning, resolution)
  } else {
    Run.new(pulse.direction(), pulse.time, tuning, resolution)
  }
}

inline fn Run.follow(
  edit self,
  pulse: Pulse,
  travel: Travel,
  tuning: Tuning,
  resolution: Interval,
) {
  proved require pulse.quiet_until <= pulse.time, @is_sound(pulse.quiet_until)

  match @course_of(pulse, travel, tuning) {
    :from_rest => self = Run.from_rest(pulse, travel, tuning, resolution)
    :rocking => @mark.rock(pulse, tuning.window)
    :afresh(since, stride) => self = Run.timed_from(since, pulse, stride, tuning, resolution)
    :onward(stride) => @advance(pulse, stride, tuning, resolution)
  }
}

// Decides whether the shaft stopped before a pulse, and what the pulse is then timed from.
//
// The present timeout says how far back a pulse can be timed from, so that a longer one already
// serves the next count. The shortest that's been in use says whether the old speed is left, since
// the readings have gone by that one.
fn Run.course_of(self, pulse: Pulse, travel: Travel, tuning: Tuning) -> Course {
  // A lone count has only the one before it to be timed from, so it takes a stop that was really
  // seen to give that up. It may have come at any time since the last sample.
  silent_until = if pulse.is_single() { pulse.quiet_until } else { pulse.time }
  if silent_until - @mark.last_crossed_at() >= tuning.stop_timeout { return :from_rest }

  // Bounce and vibration cross one mark over and over. Timing that would give a huge speed.
  :new_mark(stride) = travel else return :rocking

  if pulse.direction() != @mark.heading or pulse.time - @mark.reached_at >= tuning.stop_timeout {
    // The shaft has turned round, or got no further for a whole timeout.
    :afresh(@mark.left_at(pulse, tuning.window), stride)
  } else if @has_timed_out(pulse.time) {
    // A shorter timeout has ended the old speed, but the present one covers the whole gap.
    :afresh(@mark.reached_at, stride)
  } else {
    :onward(stride)
  }
}

// Goes on to the new mark that a pulse reaches.
fn Run.advance(edit self, pulse: Pulse, stride: Stride, tuning: Tuning, resolution: Interval) {
  proved require pulse.quiet_until <= pulse.time, @is_sound(pulse.quiet_until)

  claim @is_sound(pulse.time) and @mark.reached_at == pulse.time and not @mark.is_shaft_behind
  claim @mark.heading == old @mark.heading
  claim @fade.shortest_timeout == tuning.stop_timeout and @fade.shortest_window == tuning.window
  claim if old @smoother.memory <= tuning.smoothing { @smoother.memory <= tuning.smoothing }
  claim if pulse.time > (old @mark).last_crossed_at() { @smoother.estimate > 0.0 }
  claim if identical(old self, Run.new(@mark.heading, old @mark.reached_at, tuning, resolution))
      and pulse.time > old @mark.reached_at {
    identical(
      @smoother.estimate,
      stride.distance / (pulse.time - old @mark.reached_at).float_seconds(),
    )
  }

  // The silence is judged as the readings judged it, and only then is a longer wait taken up.
  @end_silence(pulse.quiet_until - @mark.reached_at, tuning)
  gap = Gap { ended_at: pulse.time, took: pulse.time - @mark.reached_at, distance: stride.distance }
  @mark = FurthestMark.new(@mark.heading, pulse.time)
  @fade.restart(tuning, stride.next_gap)

  is_bunched = @bunches.update(gap, @fade.hold_time())
  @smoother.add(stride.distance)
  @measure_if_due(pulse, is_bunched, tuning, resolution)
}

// Goes on from the speed that a silence has left, so that a lone pulse after a sudden halt doesn't
// bring the old speed back. For the same reason, a window that the halt cut short is measured
// first.
fn Run.end_silence(edit self, silence: Duration, tuning: Tuning) {
  if silence > @fade.hold_time() and @mark.reached_at > @smoother.pending_since {
    @smoother.measure(until: @mark.reached_at, tuning.smoothing)
  }

  @smoother.lower_to(@speed_after(silence))
}

// A measurement waits for a pulse that's fit to end it, as long as there's a speed to show.
fn Run.measure_if_due(
  edit self,
  pulse: Pulse,
  is_bunched: Bool,
  tuning: Tuning,
  resolution: Interval,
) {
  proved require @smoother.pending_since <= pulse.time

  elapsed = pulse.time - @smoother.pending_since
  if elapsed == 0s { return }

  if @smoother.estimate > 0.0
      and (is_bunched or is_too_soon(@method, elapsed, tuning.window, resolution)) {
    @smoother.give_back(elapsed)
  } else {
    @smoother.measure(until: pulse.time, tuning.smoothing)

    // A counter can't be counted over less than the time between its snapshots.
    counted_for = max(tuning.window, pulse.blind_time())
    @method =
      next_method(@method, counts_in_window: @smoother.estimate * counted_for.float_seconds())
  }
}

// Whether a reading at this time shows a stop.
fn Run.has_timed_out(self, now: Duration) -> Bool { @fade.has_ended(now - @mark.reached_at) }

fn Run.speed_after(self, silence: Duration) -> F64 {
  @fade.speed_left(@smoother.estimate, silence, @mark.is_shaft_behind)
}

// Whether no new mark has been reached after this time.
pub spec fn Speedometer.is_quiet_since(self, time: Duration) -> Bool {
  if @run is some(run) { run.mark.reached_at <= time } else { true }
}

// Whether it waits and remembers for no longer than the tuning allows.
pub spec fn Speedometer.is_within(self, tuning: Tuning) -> Bool {
  run = @run else return true
  run.fade.shortest_timeout <= tuning.stop_timeout
    and run.fade.shortest_window <= tuning.window
    and run.smoother.memory <= tuning.smoothing
}

// Whether this is `before`, after retunings whose shortest values were these.
pub spec fn Speedometer.is_cut_from(self, before: Speedometer, shortest: Tuning) -> Bool {
  if @resolution != before.resolution { return false }

  run = @run else return before.run is none
  last = before.run else return false
  run.fade.is_cut_from(last.fade, shortest)
    and run.smoother.is_cut_from(last.smoother, shortest)
    and identical(run, Run { ..last, fade: run.fade, smoother: run.smoother })
}

// Whether the latest count went this way, and came no later than this time.
pub spec fn Speedometer.has_followed(self, direction: Direction?, time: Duration) -> Bool {
  run = @run else return direction is none
  direction is some(way)
    and run.mark.is_shaft_behind == (way != run.mark.heading)
    and run.is_sound(time)
}

// Whether its times are in order up to this one, and it only counts once it has a speed.
spec fn Run.is_sound(self, time: Duration) -> Bool {
  @smoother.pending_since <= @mark.reached_at <= @mark.last_crossed_at() <= time
    and (@method is :timing or @smoother.estimate > 0.0)
}

// Whether this is `before`, after a pulse. One that reaches a new mark sets the heading, and gives
// a speed if there's anything to time it from.
pub spec fn Speedometer.has_taken(
  self,
  before: Speedometer,
  time: Duration,
  quiet_until: Duration,
  counts: Int,
  is_new_mark: Bool,
  tuning: Tuning,
) -> Bool {
  run = @run else return false
  is_timed = (counts.abs() > 1 and quiet_until < time)
    or (before.run is some(last)
      and last.mark.last_crossed_at() < time
      and quiet_until - last.mark.last_crossed_at() < tuning.stop_timeout)
  run.mark.last_crossed_at() == time
    and if is_new_mark {
      run.mark.reached_at == time
        and not run.mark.is_shaft_behind
        and (run.smoother.estimate > 0.0 or not is_timed)
        and run.fade.shortest_timeout == tuning.stop_timeout
    } else {
      true
    }
}

pub proof fn never_rises(
  meter: Speedometer,
  now: Duration,
  quiet_until: Duration,
  later: Duration,
  later_quiet_until: Duration,
) {
  require now <= later, quiet_until <= later_quiet_until

  claim has_faded(meter.speed(now, quiet_until), to: meter.speed(later, later_quiet_until))

  if meter.run is some(run) {
    silence_slows(
      run.fade,
      run.smoother.estimate,
      quiet_until - run.mark.reached_at,
      later_quiet_until - run.mark.reached_at,
      run.mark.is_shaft_behind,
    )
  }
}

// Whether a speed has stayed the same or moved toward zero, without changing its sign.
pub spec fn has_faded(from: F64, to: F64) -> Bool { 0.0 <= to <= from or from <= to <= 0.0 }
