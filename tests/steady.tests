// A shaft that turns steadily has to read as its true speed, however unevenly its pulses come.
import random
import tachometer { Reading, Settings }
import ./draws { Gap, WindowMs }
import ./signals { CounterRig, DualRig, Rig }

test "a clock that ticks more slowly than the window doesn't lower the speed" {
  var rig = Rig.new(Settings { counts_per_turn: 96, resolution: 20ms })
  for _ in 0..50 {
    rig.turn(1, 20ms)
    rig.turn(29, 0s)
  }

  expect rig.reading().speed.is_near(1500.0, 1e-6)
  expect rig.reading(after: 20ms).speed.is_near(1500.0, 1e-6)
}

test "pulses that are stamped in bursts, within the resolution, don't lower the speed" {
  way = each(1, -1)
  usual = Settings { counts_per_turn: 96, resolution: 20ms }
  settings = each(usual, Settings { ..usual, smoothing: 0s })
  var rig = DualRig.new(settings)
  for burst in 1..=50 {
    for count in 0..30 {
      rig.jump(way, after: burst * 20ms + count * 100us - rig.now())
      if burst <= 20 { continue }

      for reading in rig.readings() { expect reading.speed.is_near(F64(1500 * way), 1.0) }
    }
  }
}

// The ways in which a timestamp can be off by up to the resolution.
type Stamping = by_ticks | late_at_random

type ResolutionMs = Int where 1 <= it <= 40

test "timestamps that are within the resolution give the true speed, just before a pulse or after" (
  stamping: Stamping,
  resolution_ms: ResolutionMs,
  gap: Gap,
  is_forward: Bool,
) {
  way = if is_forward { 1 } else { -1 }
  resolution = resolution_ms * 1ms
  per_count = gap.time()
  smoothing = 40 * max(resolution, per_count)
  settings = Settings { counts_per_turn: 4096, resolution, smoothing }
  speed = F64(way) / per_count.float_seconds()

  var rig = DualRig.new(settings), rng = random.new(1)
  for count in 1..2 * smoothing / per_count {
    time = count * per_count
    stamp = match stamping {
      :by_ticks => time - time % resolution
      :late_at_random => time + rng.below(resolution.micros() + 1) * 1us
    }

    wait = max(stamp - rig.now(), 0s)
    for (counts, after) in [(0, wait), (way, 0s)] {
      rig.jump(counts, after)
      if time < smoothing { continue }

      for reading in rig.readings() { expect (reading.speed / speed).is_near(1.0, 0.05) }
    }
  }
}

test "a crank with two teeth missing reads its true speed, however long the smoothing" {
  var rig = Rig.new(Settings { counts_per_turn: 58, smoothing: 1s, learns_spacing: false })
  for _ in 0..30 {
    rig.turn(1, 15ms)
    rig.turn(57, 5ms)
  }

  expect rig.reading().speed.is_near(58.0 / 0.3, 2.0)
}

// Some gaps in a row that are equally wide.
data Teeth { gap: Gap, count: Int where 1 <= it <= 10 }

test "however uneven the marks, the speed comes to the true average in every turn" (
  first: Teeth,
  rest: List<Teeth>,
  is_forward: Bool,
) {
  way = if is_forward { 1 } else { -1 }
  wheel = [first] + rest.first_items(4)
  gaps = wheel.flat_map(teeth => List.filled(teeth.count, teeth.gap.time()))
  var turn_time = 0s
  for gap in gaps { turn_time += gap }

  // A turn that's quicker than the window isn't measured on its own.
  turns = 20ms / turn_time + 1
  smoothing = 30 * turns * turn_time
  var rig = Rig.new(Settings { counts_per_turn: gaps.size, smoothing, learns_spacing: false })
  for round in 0..60 {
    var highest = 0.0
    for _ in 0..turns {
      for gap in gaps {
        rig.jump(way, after: gap)
        highest = max(highest, F64(way) * rig.reading().speed)
      }
    }

    if round >= 40 {
      expect (highest * turn_time.float_seconds() / F64(gaps.size)).is_near(1.0, 0.05)
    }
  }
}

test "the speed comes back after a dip even if the next gap cuts every window short" {
  var rig = Rig.new(Settings { counts_per_turn: 24, smoothing: 700ms, learns_spacing: false })
  for _ in 0..60 {
    for (counts, each_takes) in [(1, 16_384us), (1, 1024us), (22, 256us)] {
      rig.turn(counts, each_takes)
    }
  }

  expect (rig.reading().speed * 0.02304 / 24.0).is_near(1.0, 0.05)
}

test "a knob with detents has no dip if the window covers a detent" {
  var rig =
    Rig.new(Settings { counts_per_turn: 96, window: 100ms, smoothing: 2s, learns_spacing: false })
  for detent in 0..100 {
    rig.turn(1, 88ms)
    if detent >= 50 { expect rig.reading().speed.is_near(40.0, 2.0) }
    rig.turn(3, 4ms)
    if detent >= 50 { expect rig.reading(after: 88ms).speed.is_near(40.0, 2.0) }
  }
}

test "a flow meter that's read once a second doesn't read as stopped while it runs" {
  var rig = CounterRig.new(Settings { counts_per_turn: 10 })
  rig.jump(1, after: 1s)
  for counts in [1, 1, 1, 2, 1, 1, 1, 1, 2] {
    rig.jump(counts, after: 1s)
    expect rig.reading().speed == F64(counts)
  }
}

test "pulses that are stamped in bursts read their true speed, by one method" {
  way = each(1, -1)
  size = each(5, 2, 8, 130)
  var rig = Rig.new(Settings { counts_per_turn: 96, resolution: 20ms, smoothing: each(20ms, 0s) })
  var readings = List<Reading>()
  for tick in 200..=10_000 {
    if tick % 200 < size { rig.jump(way, after: tick * 100us - rig.now) }
    if tick >= 5000 { readings.push(rig.encoder.reading(tick * 100us)) }
  }

  for reading in readings {
    expect (reading.speed / F64(50 * size * way)).is_near(1.0, 0.05)
    expect reading.method == readings[0].method
  }
}

// Evenly spaced counts that take up some of each `resolution`, from none of it to all.
data Burst { size: Int where 1 <= it <= 60, percent: Int where 0 <= it <= 100 }

test "equal bursts of any size, one in each resolution, settle at their true speed" (
  burst: Burst,
  resolution_ms: ResolutionMs,
  window_ms: WindowMs,
  is_smoothed: Bool,
  is_forward: Bool,
) {
  way = if is_forward { 1 } else { -1 }
  resolution = resolution_ms * 1ms
  window = window_ms * 1ms
  smoothing = if is_smoothed { 20ms } else { 0s }
  settings = Settings { counts_per_turn: 96, resolution, window, smoothing }
  speed = F64(way * burst.size) / resolution.float_seconds()
  apart = resolution * burst.percent / (100 * burst.size)

  var rig = DualRig.new(settings), method_changes = 0
  settled_at = 6 * (window + resolution) + 10 * smoothing
  for n in 0..2 * settled_at / resolution * burst.size {
    wait = n / burst.size * resolution + n % burst.size * apart - rig.now()
    before = rig.lines.reading(after: wait)
    rig.jump(way, after: wait)
    if rig.now() < settled_at { continue }

    for reading in [before] + rig.readings() { expect (reading.speed / speed).is_near(1.0, 0.01) }

    method_changes += Int(rig.lines.reading().method != before.method)
  }

  // A speed that settles just on a threshold may cross it late, but never goes back and forth.
  expect method_changes <= 1
}

test "counts within one resolution give back what a silence took off" {
  var rig = Rig.new(Settings { counts_per_turn: 96, resolution: 20ms, smoothing: 2s })
  for _ in 0..100 {
    rig.turn(1, 88ms)
    rig.turn(3, 4ms)
  }

  expect rig.reading().speed.is_near(40.0, 2.0)
}

test "small bursts that come a little early or late still read their true speed" {
  var rig = Rig.new(Settings { counts_per_turn: 96, resolution: 20ms }), rng = random.new(1)
  for burst in 1..=500 {
    start = burst * 20ms + rng.below(300) * 1us
    rig.jump(1, after: start - rig.now)
    rig.turn(4, 100us)
    if burst > 100 { expect rig.reading().speed.is_near(250.0, 5.0) }
  }
}
