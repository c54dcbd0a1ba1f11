import tachometer { CounterEncoder, Settings }
import ./signals { Rig }

const settings = Settings { counts_per_turn: 4096 }

test "slow pulses are timed, starting with the second" {
  way = each(1, -1)
  var rig = Rig.new(settings)
  rig.turn(way, 250ms)
  expect rig.reading().speed == 0.0

  rig.turn(way, 250ms)
  expect rig.reading().speed == F64(4 * way)
}

test "the speed holds until a pulse is overdue, then falls, and is zero at the timeout" {
  var rig = Rig.new(settings)
  rig.turn(2, 125ms)
  expect rig.reading(after: 250ms).speed == 8.0
  expect rig.reading(after: 500ms).speed == 4.0
  expect rig.reading(after: 1s - 1us).speed > 2.0
  expect rig.reading(after: 1s).speed == 0.0
}

test "an old speed doesn't come back after a stop" {
  var rig = Rig.new(settings)
  rig.turn(50, 1ms)
  rig.turn(1, 1s)
  expect rig.reading().speed == 0.0

  rig.turn(1, 500ms)
  expect rig.reading().speed == 2.0
}

test "a reading from before the latest sample can't show a higher speed" {
  var rig = Rig.new(settings)
  rig.turn(2, 125ms)
  rig.jump(0, after: 500ms)
  expect rig.reading(after: -500ms).speed == 4.0
}

test "impossible transitions don't keep the speed up" {
  var rig = Rig.new(settings)
  rig.turn(5, 10ms)
  for _ in 0..100 { rig.jump(2, after: 10ms) }
  expect rig.reading().speed == 0.0
}

test "turning round passes through zero, and is timed from the step back" {
  var rig = Rig.new(settings)
  rig.turn(5, 100ms)
  rig.turn(-1, 300ms)
  expect rig.reading().speed == 0.0

  rig.turn(-1, 250ms)
  expect rig.reading().speed == -4.0
}

test "contact bounce doesn't disturb the speed" {
  var rig = Rig.new(settings)
  rig.turn(2, 50ms)
  for _ in 0..20 {
    for (counts, after) in [(-1, 100us), (1, 200us), (-1, 300us), (1, 400us), (1, 49ms)] {
      rig.jump(counts, after)
      expect rig.reading().speed.is_near(20.0, 1e-9)
    }
  }
}

test "a shaft that vibrates on a mark has stopped, and starts afresh when it moves on" {
  var rig = Rig.new(settings)
  rig.turn(5, 10ms)
  for _ in 0..500 {
    rig.turn(-1, 1ms)
    rig.turn(1, 1ms)
  }

  expect rig.reading().speed == 0.0
  rig.turn(1, 125ms)
  expect rig.reading().speed == 8.0
}

test "vibration doesn't keep the old speed alive for the next pulse" {
  var rig = Rig.new(settings)
  rig.turn(1000, 100us)
  for _ in 0..249 {
    rig.turn(-1, 1ms)
    rig.turn(1, 1ms)
  }

  rig.turn(1, 2ms)
  expect rig.reading().speed.is_near(2.0, 0.1)
}

test "a step back is ridden out for a window, and no longer" {
  var rig = Rig.new(settings)
  rig.turn(2, 125ms)
  rig.turn(-1, 1ms)
  expect rig.reading(after: 9ms).speed == 8.0
  expect rig.reading(after: 9ms + 1us).speed == 0.0
}

test "a counter's speed is known from its first snapshot, and held until the timeout" {
  var encoder = CounterEncoder.new(settings, 256, 0s, 250)
  encoder.update(125ms, 44)
  expect encoder.reading(125ms).speed == 400.0
  expect encoder.reading(1124ms).speed == 400.0
  expect encoder.reading(1125ms).speed == 0.0

  encoder.update(375ms, 44)
  expect encoder.reading(375ms).speed == 8.0
}

test "snapshots that are further apart than the timeout still give a speed" {
  var encoder = CounterEncoder.new(settings, 256, 0s, 0)
  for snapshot in 1..=3 {
    encoder.update(snapshot * 4s, snapshot * 20)
    expect encoder.reading(snapshot * 4s).speed == 5.0
  }
}

test "a coarse clock puts off the fade for two ticks, but not the end of a step back" {
  var rig = Rig.new(Settings { ..settings, resolution: 20ms })
  rig.turn(2, 1ms)
  expect rig.reading(after: 40ms).speed == 1000.0
  expect rig.reading(after: 40ms + 1us).speed < 50.0

  rig.turn(-1, 10ms + 1us)
  expect rig.reading().speed == 0.0
}
