// Measures speed from the times at which marks are crossed.
//
// The estimate only changes when a pulse arrives. Silence can only put a limit on it, and that
// limit falls as the silence grows, which is why the speed can't rise between pulses.

import ./pulse { Direction, Pulse }
import ./settings { Settings }

// Neither negative nor NaN.
pub type Magnitude = F64 where it >= 0.0

// A pulse is overdue once the estimated speed would have covered this many gaps. With just one,
// any jitter or unevenness would make a steady speed dip before each late pulse.
const overdue_gaps = 2.0

// A stretch of movement in one direction, with no stop.
type Run {
  heading: Direction,
  // When the furthest mark was reached.
  reached_at: Duration,
  // When that mark was last crossed, which is later if the shaft has rocked over it since.
  crossed_at: Duration,
  is_behind_mark: Bool = false,
  // The travel that hasn't been measured yet, and when it began.
  pending_since: Duration,
  pending_distance: Magnitude = 0.0,
  // In counts a second.
  estimate: Magnitude = 0.0,
}

pub type Speedometer { run: Run? = none }

pub fn Speedometer.new() -> Speedometer { Speedometer {} }

// Takes a pulse, and the distance from the mark that was last crossed before it to the one that it
// crossed last.
pub fn Speedometer.update(edit self, pulse: Pulse, distance: Magnitude, settings: Settings) {
  if edit @run is some(run) and pulse.time - run.crossed_at < settings.stop_timeout {
    run.follow(pulse, distance, settings)
  } else if pulse.is_single() {
    // One count after a stop gives nothing to measure.
    @run = Run.new(pulse.direction(), pulse.time)
  } else {
    var started = Run.new(pulse.direction(), pulse.quiet_until)
    started.advance(pulse, distance)
    @run = started
  }
}

// Returns the speed in counts a second, given that no pulse arrived up to `quiet_until`.
pub fn Speedometer.speed(self, now: Duration, quiet_until: Duration, settings: Settings) -> F64 {
  run = @run else return 0.0
  if now - run.reached_at >= settings.stop_timeout { return 0.0 }

  magnitude = run.speed_after(quiet_until - run.reached_at, settings)
  match run.heading {
    :forward => magnitude
    :backward => 0.0 - magnitude  // Negating would turn 0 into -0.
  }
}

fn Run.new(heading: Direction, time: Duration) -> Run {
  Run { heading, reached_at: time, crossed_at: time, pending_since: time }
}

fn Run.follow(edit self, pulse: Pulse, distance: Magnitude, settings: Settings) {
  // Bounce and vibration cross one mark over and over. Timing that would give a huge speed.
  if distance == 0.0 {
    @crossed_at = pulse.time
    @is_behind_mark = pulse.direction() != @heading
    return
  }

  if pulse.direction() != @heading or pulse.time - @reached_at >= settings.stop_timeout {
    self = Run.new(pulse.direction(), @crossed_at)
  }

  @advance(pulse, distance)
}

fn Run.advance(edit self, pulse: Pulse, distance: Magnitude) {
  @reached_at = pulse.time
  @crossed_at = pulse.time
  @is_behind_mark = false
  @pending_distance += distance

  elapsed = pulse.time - @pending_since
  if elapsed > 0s {
    @estimate = @pending_distance / elapsed.float_seconds()
    @pending_since = pulse.time
    @pending_distance = 0.0
  }
}

fn Run.speed_after(self, silence: Duration, settings: Settings) -> F64 {
  if silence <= settings.window { return @estimate }
  if @is_behind_mark { return 0.0 }
  min(@estimate, overdue_gaps / silence.float_seconds())
}
