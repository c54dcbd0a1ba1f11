// A knob with detents gives a wide gap and then a bunch of quick counts, over and over.
import random
import tachometer { Reading, Settings }
import ./signals { DualRig, Rig }

const settings = Settings { counts_per_turn: 96, window: 100ms }

// Makes the counts that take these times, and returns a reading for each millisecond from 1s on.
fn readings_through(edit rig: Rig, times: [Duration], way: Int) -> List<Reading> {
  var readings = List<Reading>()
  for time in times {
    for ms in 0..time.ms() {
      if rig.now + ms * 1ms >= 1s { readings.push(rig.reading(after: ms * 1ms)) }
    }

    rig.jump(way, after: time)
  }

  readings
}

fn detents(count: Size, gap: Duration) -> List<Duration> {
  List.filled_by(4 * count, n => if n % 4 == 0 { gap } else { 4ms })
}

test "a knob whose gap is within the window reads its true speed, by one method" {
  way = each(1, -1)
  (gap, speed) = each((92ms, 38.46), (99ms, 36.04), (88ms, 40.0))
  var rig = Rig.new(Settings { ..settings, smoothing: each(20ms, 0s) })
  readings = readings_through(edit rig, detents(41, gap), way)[..=3000]
  for reading in readings {
    expect (F64(way) * reading.speed / speed).is_near(1.0, 0.05)
    expect reading.method == readings[0].method
  }
}

test "a knob that's turned by an unsteady hand reads its true speed on average" {
  var rig = Rig.new(Settings { ..settings, learns_spacing: false }), rng = random.new(1)
  var times = List<Duration>()
  for _ in 0..600 { times.append(detents(1, gap: 80ms + rng.below(20) * 1ms)) }

  readings = readings_through(edit rig, times, 1)
  average = readings.sum(reading => reading.speed) / F64(readings.size)
  expect (average * rig.now.float_seconds() / 2400.0).is_near(1.0, 0.1)
}

// A wide gap that's within the window, and then counts that each take under a quarter as long, and
// less time in all.
data Knob {
  window_ms: Int where 5 <= it <= 200,
  gap_percent: Int where 10 <= it <= 100,
  quick_counts: Int where 1 <= it <= 7,
  quick_percents: [Percent; 7],
}

type Percent = Int where 0 <= it <= 99

fn Knob.times(self) -> List<Duration> {
  gap = @window_ms * @gap_percent * 10us
  longest = gap / max(4, @quick_counts)
  [gap] + @quick_percents[..@quick_counts].map(percent => longest * percent / 100)
}

type SmoothingMs = Int where 0 <= it <= 60

test "any knob within the limit settles at its true speed, whatever came before" (
  knob: Knob,
  lead_in_ms: List<u8>,
  smoothing_ms: SmoothingMs,
  is_forward: Bool,
) {
  way = if is_forward { 1 } else { -1 }
  window = knob.window_ms * 1ms
  tuned = Settings { ..settings, window, smoothing: smoothing_ms * 1ms, learns_spacing: false }
  var rig = DualRig.new(tuned)
  for ms in lead_in_ms { rig.jump(way, after: Int(ms) * 1ms) }

  times = knob.times()
  speed = F64(way * times.size) * 1e6 / F64(times.sum(time => time.micros()))

  // A detent takes up to two windows. The first has no gap before it, the next measurement may
  // start anywhere and take three, and the one after is true. That's read until a window later.
  settled_at = rig.now() + 8 * window + 25 * tuned.smoothing
  var method_changes = 0
  while rig.now() < settled_at + 10 * window {
    for time in times {
      before = rig.lines.reading(after: time)
      rig.jump(way, after: time)
      if rig.now() < settled_at { continue }

      for reading in [before] + rig.readings() { expect (reading.speed / speed).is_near(1.0, 0.01) }

      method_changes += Int(rig.lines.reading().method != before.method)
    }
  }

  // A speed that settles just on a threshold may cross it late, but never goes back and forth.
  expect method_changes <= 1
}

// The speed after a count that takes `gap`, and then some that take `quick` each.
fn speed_after_bunch(gap: Duration, counts: Int, quick: Duration) -> F64 {
  var rig = Rig.new(Settings { ..settings, smoothing: 0s })
  rig.turn(3, gap)
  rig.turn(counts, quick)
  rig.reading().speed
}

test "a count is only bunched if it takes under a quarter as long as the gap" {
  expect speed_after_bunch(80ms, 1, quick: 20ms - 1us) == 12.5
  expect speed_after_bunch(80ms, 1, quick: 20ms) == 50.0
}

test "a count is only bunched after a gap that's within the window" {
  expect speed_after_bunch(100ms, 1, quick: 4ms) == 10.0
  expect speed_after_bunch(100ms + 1us, 1, quick: 4ms) == 250.0
}

test "a shaft that has really sped up shows it once the bunch has lasted as long as the gap" {
  expect speed_after_bunch(80ms, 19, quick: 4ms) == 12.5
  expect speed_after_bunch(80ms, 20, quick: 4ms) == 250.0
}

test "a count that's quick because its loaded gap is narrow isn't bunched" {
  var rig = Rig.new(Settings { ..settings, counts_per_turn: 4, smoothing: 0s })
  rig.encoder.index_pulse()
  rig.encoder.load_spacing([3.52, 0.16, 0.16, 0.16])
  for time in [88ms, 4ms, 4ms, 4ms, 88ms] { rig.jump(1, after: time) }
  expect rig.reading().speed.is_near(40.0, 0.005)

  rig.jump(1, after: 2ms)
  expect rig.reading().speed.is_near(80.0, 0.005)
}

test "soft detents look like changes of pace, and read too fast" {
  var rig = Rig.new(Settings { ..settings, learns_spacing: false })
  times = List.filled_by(160, n => if n % 4 == 0 { 60ms } else { 15ms })
  readings = readings_through(edit rig, times, 1)[50..3200]
  expect (readings.sum(reading => reading.speed) / F64(readings.size)).round() == 52.0
}

test "a knob whose gap outlasts the window reads too fast, until its spacing is learned" {
  var rig = Rig.new(settings)
  readings = readings_through(edit rig, detents(40, gap: 120ms), 1)
  expect (readings.sum(reading => reading.speed) / F64(readings.size)).is_near(78.7, 0.1)

  _ = readings_through(edit rig, detents(20, gap: 120ms), 1)
  for reading in readings_through(edit rig, detents(10, gap: 120ms), 1) {
    expect reading.speed.is_near(4.0 / 0.132, 1e-6)
  }
}

test "a bunch gives back what a silence took off, though it isn't measured yet" {
  var rig = Rig.new(Settings { counts_per_turn: 6, smoothing: 1s, learns_spacing: false })
  for _ in 0..100 {
    for (counts, each_takes) in [(1, 16ms), (1, 4ms), (4, 250us)] { rig.turn(counts, each_takes) }
  }

  expect (rig.reading().speed * 0.021 / 6.0).is_near(1.0, 0.02)
}

test "a knob that starts out of step is true from its first measurement of whole detents" {
  var rig = Rig.new(Settings { ..settings, window: 5ms, smoothing: 0s, learns_spacing: false })
  for _ in 0..100 {
    for time in [4900us, 882us, 872us, 970us, 117us, 627us] {
      rig.jump(1, after: time)
      if rig.now >= 30_004us { expect rig.reading().speed.is_near(6.0 / 0.008368, 1e-6) }
    }
  }
}

test "a knob with detents has no dip if the window covers a detent" {
  var rig =
    Rig.new(Settings { counts_per_turn: 96, window: 100ms, smoothing: 2s, learns_spacing: false })
  for detent in 0..100 {
    rig.turn(1, 88ms)
    if detent >= 50 { expect rig.reading().speed.is_near(40.0, 2.0) }
    rig.turn(3, 4ms)
    if detent >= 50 { expect rig.reading(after: 88ms).speed.is_near(40.0, 2.0) }
  }
}
