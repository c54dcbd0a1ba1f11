// Retunes both encoders at any point, and compares them with ones that were treated otherwise.
import tachometer { Reading, Settings }
import ./draws { Span, time_or_zero }
import ./signals { CounterRig, DualRig, Rig }

data Tuning { stop_timeout: Span, window: Span, smoothing: Span? }

fn Tuning.settings(self) -> Settings {
  Settings {
    counts_per_turn: 4,
    stop_timeout: @stop_timeout.time,
    window: @window.time,
    smoothing: time_or_zero(@smoothing),
  }
}

// Generated lists are short, so each item is some retunings and then a stretch of steady movement.
data Stretch {
  tunings: List<Tuning>,
  counts: Int where -3 <= it <= 3,
  pace: Span,
  times: Int where 1 <= it <= 20,
}

// The readings from the latest sample on.
fn outlook(read: fn(Duration) -> Reading) -> List<Reading> {
  [read(0s)] + Span.all.map(span => read(span.time))
}

fn outlook_of_both(rig: DualRig) -> List<Reading> {
  outlook(t => rig.lines.reading(t)) + outlook(t => rig.counter.reading(t))
}

fn check_only_fades(before: [Reading], after: [Reading]) {
  for i, reading in after {
    expect reading.speed.abs() <= before[i].speed.abs() and reading.speed * before[i].speed >= 0.0
    expect reading.method is none or reading.method == before[i].method
    expect reading == Reading { ..before[i], speed: reading.speed, method: reading.method }
  }
}

test "retuning can only lower the speed, and does so alike on the lines and on a counter" (
  first: Tuning,
  stretches: List<Stretch>,
) {
  var rig = DualRig.new(first.settings())
  rig.index_pulse()
  for stretch in stretches {
    for tuning in stretch.tunings {
      before = copy rig
      rig.retune(tuning.settings())
      check_only_fades(outlook_of_both(before), outlook_of_both(rig))
      expect rig.lines.encoder.spacing() == before.lines.encoder.spacing()
      for reading in rig.readings(after: tuning.stop_timeout.time) { expect reading.speed == 0.0 }
    }

    for _ in 0..stretch.times {
      rig.jump(stretch.counts.sign(), after: stretch.pace.time)
      expect rig.lines.reading().speed.is_finite() and rig.is_in_agreement()
    }
  }
}

test "giving the values that are in use changes no answer" (
  first: Tuning,
  stretches: List<Stretch>,
) {
  var in_use = first.settings()
  var rig = CounterRig.new(in_use), twin = CounterRig.new(in_use)
  for stretch in stretches {
    for tuning in stretch.tunings {
      in_use = tuning.settings()
      rig.retune(in_use)
      twin.retune(in_use)
    }

    for _ in 0..stretch.times {
      rig.jump(stretch.counts, after: stretch.pace.time)
      twin.jump(stretch.counts, after: stretch.pace.time)
      twin.retune(in_use)
      expect outlook(t => twin.reading(t)) == outlook(t => rig.reading(t))
    }
  }
}

test "from its second count, an encoder that's retuned before it answers as if it began that way" (
  first: Tuning,
  second: Tuning,
  wait: Span,
  stretches: List<Stretch>,
) {
  var rig = Rig.new(first.settings()), twin = Rig.new(second.settings())
  rig.turn(1, 0s)
  twin.turn(1, 0s)
  rig.retune(second.settings())
  rig.turn(1, wait.time)
  twin.turn(1, wait.time)
  expect outlook(t => rig.reading(t)) == outlook(t => twin.reading(t))

  for stretch in stretches {
    rig.turn(stretch.counts * stretch.times, stretch.pace.time)
    twin.turn(stretch.counts * stretch.times, stretch.pace.time)
    expect outlook(t => rig.reading(t)) == outlook(t => twin.reading(t))
    expect rig.encoder.spacing() == twin.encoder.spacing()
  }
}

test "a silence goes by the shortest values since the last count, and the next by the latest" (
  first: Tuning,
  tunings: List<Tuning>,
  pace: Span,
) {
  var rig = Rig.new(Settings { ..first.settings(), stop_timeout: 1h })
  rig.turn(30, pace.time)

  var timeout = 1h, window = first.window.time
  for tuning in tunings {
    rig.retune(tuning.settings())
    timeout = min(timeout, tuning.stop_timeout.time)
    window = min(window, tuning.window.time)
    check_fade(rig, pace.time, timeout, window)
  }

  rig.retune(Settings { ..first.settings(), stop_timeout: 1h })
  rig.turn(1, pace.time)
  check_fade(rig, pace.time, 1h, first.window.time)
}

// A steady speed is held for a window, is then at most two gaps over the silence, and ends at the
// timeout.
fn check_fade(rig: Rig, pace: Duration, timeout: Duration, window: Duration) {
  for silence in Span.all.map(span => span.time) {
    per_count = if silence <= window { pace } else { max(pace, silence / 2) }
    speed = if silence >= timeout { 0.0 } else { 1.0 / per_count.float_seconds() }
    expect rig.reading(after: silence).speed.is_near(speed, 1e-6)
  }
}

type RunUp = Int where 2 <= it <= 60

test "one count never brings back a speed that had faded or ended, however it was retuned" (
  first: Tuning,
  pace: Span,
  counts: RunUp,
  tunings: List<Tuning>,
  silence: Span,
  is_forward: Bool,
) {
  way = if is_forward { 1 } else { -1 }
  var rig = DualRig.new(first.settings())
  rig.turn(way * counts, pace.time)

  var timeout = first.stop_timeout.time
  for tuning in tunings {
    rig.retune(tuning.settings())
    timeout = tuning.stop_timeout.time
  }

  left = rig.lines.reading(after: silence.time).speed.abs()
  rig.jump(way, after: silence.time)

  // The count can only show more than was left by its own speed. It's timed if it's in time.
  limit = max(left, 1.0 / silence.time.float_seconds()) * (1.0 + 1e-9)
  for reading in outlook_of_both(rig) { expect reading.speed.abs() <= limit }
  expect (F64(way) * rig.lines.reading().speed > 0.0) == (silence.time < timeout)
}
