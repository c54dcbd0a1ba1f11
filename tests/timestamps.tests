// A shaft that turns steadily has to read as its true speed, however coarse its timestamps are.
import random
import tachometer { Reading, Settings }
import ./draws { Gap, WindowMs }
import ./signals { DualRig, Rig }

test "pulses that share a timestamp are all measured" {
  var rig = Rig.new(Settings { counts_per_turn: 4096 })
  for _ in 0..300 {
    rig.turn(1, 1ms)
    rig.turn(29, 0s)
  }

  expect rig.reading().speed.is_near(30_000.0, 1e-6)
}

test "a clock that ticks more slowly than the window doesn't lower the speed" {
  var rig = Rig.new(Settings { counts_per_turn: 96, resolution: 20ms })
  for _ in 0..50 {
    rig.turn(1, 20ms)
    rig.turn(29, 0s)
  }

  expect rig.reading().speed.is_near(1500.0, 1e-6)
  expect rig.reading(after: 20ms).speed.is_near(1500.0, 1e-6)
}

test "a coarse clock puts off the fade for two ticks, but not the end of a step back" {
  var rig = Rig.new(Settings { counts_per_turn: 4096, resolution: 20ms })
  rig.turn(2, 1ms)
  expect rig.reading(after: 40ms).speed == 1000.0
  expect rig.reading(after: 40ms + 1us).speed < 50.0

  rig.turn(-1, 10ms + 1us)
  expect rig.reading().speed == 0.0
}

test "pulses that are stamped in bursts, within the resolution, don't lower the speed" {
  way = each(1, -1)
  usual = Settings { counts_per_turn: 96, resolution: 20ms }
  settings = each(usual, Settings { ..usual, smoothing: 0s })
  var rig = DualRig.new(settings)
  for burst in 1..=50 {
    for count in 0..30 {
      rig.jump(way, after: burst * 20ms + count * 100us - rig.now())
      if burst <= 20 { continue }

      for reading in rig.readings() { expect reading.speed.is_near(F64(1500 * way), 1.0) }
    }
  }
}

// The ways in which a timestamp can be off by up to the resolution.
type Stamping = by_ticks | late_at_random

type ResolutionMs = Int where 1 <= it <= 40

test "timestamps that are within the resolution give the true speed, just before a pulse or after" (
  stamping: Stamping,
  resolution_ms: ResolutionMs,
  gap: Gap,
  is_forward: Bool,
) {
  way = if is_forward { 1 } else { -1 }
  resolution = resolution_ms * 1ms
  per_count = gap.time()
  smoothing = 40 * max(resolution, per_count)
  settings = Settings { counts_per_turn: 4096, resolution, smoothing }
  speed = F64(way) / per_count.float_seconds()

  var rig = DualRig.new(settings), rng = random.new(1)
  for count in 1..2 * smoothing / per_count {
    time = count * per_count
    stamp = match stamping {
      :by_ticks => time - time % resolution
      :late_at_random => time + rng.below(resolution.micros() + 1) * 1us
    }

    wait = max(stamp - rig.now(), 0s)
    for (counts, after) in [(0, wait), (way, 0s)] {
      rig.jump(counts, after)
      if time < smoothing { continue }

      for reading in rig.readings() { expect (reading.speed / speed).is_near(1.0, 0.05) }
    }
  }
}

test "pulses that are stamped in bursts read their true speed, by one method" {
  way = each(1, -1)
  size = each(5, 2, 8, 130)
  var rig = Rig.new(Settings { counts_per_turn: 96, resolution: 20ms, smoothing: each(20ms, 0s) })
  var readings = List<Reading>()
  for tick in 200..=10_000 {
    if tick % 200 < size { rig.jump(way, after: tick * 100us - rig.now) }
    if tick >= 5000 { readings.push(rig.encoder.reading(tick * 100us)) }
  }

  for reading in readings {
    expect (reading.speed / F64(50 * size * way)).is_near(1.0, 0.05)
    expect reading.method == readings[0].method
  }
}

// Evenly spaced counts that take up some of each `resolution`, from none of it to all.
data Burst { size: Int where 1 <= it <= 60, percent: Int where 0 <= it <= 100 }

test "equal bursts of any size, one in each resolution, settle at their true speed" (
  burst: Burst,
  resolution_ms: ResolutionMs,
  window_ms: WindowMs,
  is_smoothed: Bool,
  is_forward: Bool,
) {
  way = if is_forward { 1 } else { -1 }
  resolution = resolution_ms * 1ms
  window = window_ms * 1ms
  smoothing = if is_smoothed { 20ms } else { 0s }
  settings = Settings { counts_per_turn: 96, resolution, window, smoothing }
  speed = F64(way * burst.size) / resolution.float_seconds()
  apart = resolution * burst.percent / (100 * burst.size)

  var rig = DualRig.new(settings), method_changes = 0
  settled_at = 6 * (window + resolution) + 10 * smoothing
  for n in 0..2 * settled_at / resolution * burst.size {
    wait = n / burst.size * resolution + n % burst.size * apart - rig.now()
    before = rig.lines.reading(after: wait)
    rig.jump(way, after: wait)
    if rig.now() < settled_at { continue }

    for reading in [before] + rig.readings() { expect (reading.speed / speed).is_near(1.0, 0.01) }

    method_changes += Int(rig.lines.reading().method != before.method)
  }

  // A speed that settles just on a threshold may cross it late, but never goes back and forth.
  expect method_changes <= 1
}

test "counts within one resolution give back what a silence took off" {
  var rig = Rig.new(Settings { counts_per_turn: 96, resolution: 20ms, smoothing: 2s })
  for _ in 0..100 {
    rig.turn(1, 88ms)
    rig.turn(3, 4ms)
  }

  expect rig.reading().speed.is_near(40.0, 2.0)
}

test "small bursts that come a little early or late still read their true speed" {
  var rig = Rig.new(Settings { counts_per_turn: 96, resolution: 20ms }), rng = random.new(1)
  for burst in 1..=500 {
    start = burst * 20ms + rng.below(300) * 1us
    rig.jump(1, after: start - rig.now)
    rig.turn(4, 100us)
    if burst > 100 { expect rig.reading().speed.is_near(250.0, 5.0) }
  }
}
