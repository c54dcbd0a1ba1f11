// How the speed fades and ends when the shaft halts, and what the counts after that read.
import tachometer { CounterEncoder, Settings }
import ./signals { CounterRig, Rig }

const settings = Settings { counts_per_turn: 4096 }

test "the speed holds until a pulse is overdue, then falls, and is zero at the timeout" {
  var rig = Rig.new(settings)
  rig.turn(2, 125ms)
  expect rig.reading(after: 250ms).speed == 8.0
  expect rig.reading(after: 500ms).speed == 4.0
  expect rig.reading(after: 1s - 1us).speed > 2.0
  expect rig.reading(after: 1s).speed == 0.0
}

test "an old speed doesn't come back after a stop" {
  var rig = Rig.new(settings)
  rig.turn(50, 1ms)
  rig.turn(1, 1s)
  expect rig.reading().speed == 0.0

  rig.turn(1, 500ms)
  expect rig.reading().speed == 2.0
}

test "a reading from before the latest sample can't show a higher speed" {
  var rig = Rig.new(settings)
  rig.turn(2, 125ms)
  rig.jump(0, after: 500ms)
  expect rig.reading(after: -500ms).speed == 4.0
}

test "impossible transitions don't keep the speed up" {
  var rig = Rig.new(settings)
  rig.turn(5, 10ms)
  for _ in 0..100 { rig.jump(2, after: 10ms) }
  expect rig.reading().speed == 0.0
}

test "a lone pulse after a sudden halt doesn't bring the old speed back" {
  var rig = Rig.new(settings)
  rig.turn(1090, 100us)
  rig.turn(1, 500ms)
  expect rig.reading().speed.is_near(2.0, 0.1)
  expect rig.reading().method == :timing
}

test "a shaft that has really slowed doesn't get its old speed back, however long the smoothing" {
  var rig = Rig.new(Settings { ..settings, smoothing: 1s })
  rig.turn(each(1000..1010), 1ms)
  for _ in 0..50 {
    before = rig.reading(after: 100ms).speed
    rig.turn(1, 100ms)
    expect 10.0 <= rig.reading().speed <= before <= 20.0
  }
}

test "counts that share the last timestamp before a halt are measured with the count after it" {
  var rig = Rig.new(Settings { ..settings, smoothing: 0s, resolution: 20ms })
  for _ in 0..10 {
    rig.turn(1, 20ms)
    rig.turn(29, 0s)
  }

  expect rig.reading(after: 400ms).speed == 5.0
  rig.turn(1, 400ms)
  expect rig.reading().speed == 75.0
}

test "a counter's speed is known from its first snapshot, and held until the timeout" {
  var encoder = CounterEncoder.new(settings, 256, 0s, 250)
  encoder.update(125ms, 44)
  expect encoder.reading(125ms).speed == 400.0
  expect encoder.reading(1124ms).speed == 400.0
  expect encoder.reading(1125ms).speed == 0.0

  encoder.update(375ms, 44)
  expect encoder.reading(375ms).speed == 8.0
}

test "snapshots that are further apart than the timeout still give a speed" {
  var encoder = CounterEncoder.new(settings, 256, 0s, 0)
  for snapshot in 1..=3 {
    encoder.update(snapshot * 4s, snapshot * 20)
    expect encoder.reading(snapshot * 4s).speed == 5.0
  }
}

test "a flow meter that's read once a second doesn't read as stopped while it runs" {
  var rig = CounterRig.new(Settings { counts_per_turn: 10 })
  rig.jump(1, after: 1s)
  for counts in [1, 1, 1, 2, 1, 1, 1, 1, 2] {
    rig.jump(counts, after: 1s)
    expect rig.reading().speed == F64(counts)
  }
}

// The speeds of a counter that's read once a second, and moves by about 1.7 counts each time.
fn speeds_read_each_second(stop_timeout: Duration) -> List<F64> {
  var rig = CounterRig.new(Settings { ..settings, stop_timeout, smoothing: 0s })
  [2, 1, 2, 2, 1, 2].map(counts => {
    rig.jump(counts, after: 1s)
    rig.reading().speed
  })
}

test "a lone count is timed even if its snapshot comes after the timeout" {
  expect speeds_read_each_second(stop_timeout: each(1s, 2s)) == [2.0, 1.0, 2.0, 2.0, 1.0, 2.0]
}

test "a lone count gives no speed once a snapshot has shown a stop" {
  still_for = each(1s - 1us, 1s)
  var rig = CounterRig.new(settings)
  rig.jump(10, after: 1s)
  rig.jump(0, after: still_for)
  rig.jump(1, after: 2s - still_for)
  expect rig.reading().speed == if still_for < 1s { 0.5 } else { 0.0 }
}

test "several counts are averaged over a pause before them, until the timeout has gone by" {
  var rig = CounterRig.new(Settings { ..settings, smoothing: 0s })
  rig.jump(100, after: 250ms)
  rig.jump(0, after: 250ms)
  rig.jump(100, after: 250ms)
  expect rig.reading().speed == 200.0

  rig.jump(0, after: 750ms)
  rig.jump(100, after: 250ms)
  expect rig.reading().speed == 400.0
}

type Millis = Int where 1 <= it <= 3000

test "a steady shaft never reads as stopped if the timeout covers a count and a snapshot" (
  per_count: Millis,
  per_snapshot: Millis,
  is_forward: Bool,
) {
  way = if is_forward { 1 } else { -1 }
  interval = per_snapshot * 1ms
  var rig = CounterRig.new(Settings { ..settings, stop_timeout: per_count * 1ms + interval })
  for snapshot in 1..=10 * (per_count / per_snapshot + 1) {
    rig.jump(way * (snapshot * per_snapshot / per_count) - rig.shaft, after: interval)
    if rig.shaft.abs() >= 2 { expect rig.reading(after: interval).speed.sign() == F64(way) }
  }
}
