// An encoder is given a new timeout, window and smoothing while it runs.
import tachometer { CounterEncoder, Settings }
import ./signals { CounterRig, DualRig, Rig }
import ./wheels { is_spaced_as, spin, uneven }

const settings = Settings { counts_per_turn: 96 }

test "a shorter timeout stops a shaft that has stood for that long at once" {
  var rig = Rig.new(settings)
  rig.turn(5, 100ms)
  expect rig.reading(after: 300ms).speed.is_near(6.666667, 1e-6)

  rig.retune(Settings { ..settings, stop_timeout: 300ms })
  reading = rig.reading(after: 300ms)
  expect reading.speed == 0.0 and reading.method is none and reading.position == 5
}

test "a longer timeout lets the next count be timed, and then holds its speed" {
  unsmoothed = Settings { ..settings, smoothing: 0s }
  var rig = Rig.new(unsmoothed)
  rig.turn(2, 100ms)
  rig.retune(Settings { ..unsmoothed, stop_timeout: 3s })
  rig.turn(1, 2s)
  expect rig.reading().speed == 0.5
  expect rig.reading(after: 2999ms).speed == 0.5
  expect rig.reading(after: 3s).speed == 0.0
}

test "a shorter window starts the fade at once" {
  var rig = Rig.new(settings)
  rig.turn(40, 1ms)
  expect rig.reading(after: 8ms).speed.is_near(1000.0, 1e-6)

  rig.retune(Settings { ..settings, window: 4ms })
  expect rig.reading(after: 8ms).speed.is_near(250.0, 1e-6)
}

test "the method follows the window, with no break in the speed" {
  var rig = Rig.new(settings)
  rig.turn(40, 1ms)
  expect rig.reading().method == :counting

  rig.retune(Settings { ..settings, window: 2ms })
  for _ in 0..10 {
    rig.turn(1, 1ms)
    expect rig.reading().speed.is_near(1000.0, 1e-6)
  }

  expect rig.reading().method == :timing

  rig.retune(settings)
  rig.turn(1, 1ms)
  expect rig.reading().method == :counting and rig.reading().speed.is_near(1000.0, 1e-6)
}

test "a shorter smoothing applies in full to the next count, and a longer one once it's built up" {
  var rig = Rig.new(settings)
  rig.turn(5, 10ms)
  var untouched = copy rig
  untouched.turn(1, 5ms)
  expect untouched.reading().speed.is_near(120.0, 1e-6)

  rig.retune(Settings { ..settings, smoothing: 0s })
  rig.turn(1, 5ms)
  expect rig.reading().speed.is_near(200.0, 1e-6)

  rig.retune(Settings { ..settings, smoothing: 30ms })
  rig.turn(10, 5ms)
  rig.turn(1, 10ms)
  expect rig.reading().speed.is_near(175.0, 1e-6)
}

test "a longer smoothing only weighs the time that the shorter one had kept" {
  var rig = Rig.new(settings)
  rig.turn(50, 10ms)
  rig.retune(Settings { ..settings, smoothing: 1s })
  rig.turn(1, 5ms)
  expect rig.reading().speed.is_near(3.0 / 0.025, 1e-6)

  rig.turn(1, 5ms)
  expect rig.reading().speed.is_near(4.0 / 0.030, 1e-6)
}

test "the position, home and the learned spacing are kept" {
  var rig = Rig.new(Settings { counts_per_turn: 8 })
  rig.encoder.index_pulse()
  spin(edit rig, uneven, 24, 10ms)
  rig.encoder.retune(stop_timeout: 500ms, window: 5ms, smoothing: 0s)
  expect rig.reading().position == 24 and rig.reading().angle == 0 and rig.reading().turns == 3
  expect is_spaced_as(rig.encoder.save_spacing(), [1.3, 0.7, 1.0, 0.4, 2.5, 0.6, 0.9, 0.6])

  for _ in 0..8 {
    spin(edit rig, uneven, 1, 10ms)
    expect rig.reading().speed.is_near(100.0, 1e-6)
  }
}

test "a counter's speed is held until the new timeout" {
  var encoder = CounterEncoder.new(settings, 256, 0s, 250)
  for (time, count) in [(10ms, 44), (20ms, 94), (30ms, 144)] { encoder.update(time, count) }
  encoder.retune(stop_timeout: 200ms, window: 10ms, smoothing: 20ms)
  expect encoder.reading(229ms).speed.is_near(5000.0, 1e-6)
  expect encoder.reading(230ms).speed == 0.0 and encoder.reading(230ms).position == 150
}

test "neither a longer timeout nor bounce after it brings back a speed that was zero" {
  var rig = Rig.new(settings)
  rig.turn(5, 100ms)
  expect rig.reading(after: 1500ms).speed == 0.0

  rig.retune(Settings { ..settings, stop_timeout: 3s })
  expect rig.reading(after: 1500ms).speed == 0.0 and rig.reading(after: 1500ms).method is none

  rig.turn(-1, 1500ms)
  rig.turn(1, 1ms)
  expect rig.reading().speed == 0.0 and rig.reading().method is none
}

test "a longer window doesn't undo a fade, and nor does the next count" {
  var rig = DualRig.new(settings)
  rig.turn(40, 1ms)
  rig.jump(0, after: 50ms)
  rig.retune(Settings { ..settings, window: 100ms })
  for reading in rig.readings() { expect reading.speed == 40.0 }

  // That count takes up the new window, so what was left is held for all of it.
  rig.jump(1, after: 0s)
  expect rig.lines.reading().speed == 40.0 and rig.lines.reading(after: 100ms).speed == 40.0
}

test "a longer window doesn't ride out a step back that has already ended the speed" {
  var rig = Rig.new(settings)
  rig.turn(2, 125ms)
  rig.turn(-1, 20ms)
  rig.retune(Settings { ..settings, window: 100ms })
  expect rig.reading().speed == 0.0
}

test "undoing a cut brings back neither the speed nor what the smoothing forgot" {
  var rig = Rig.new(settings)
  rig.turn(42, 1ms)  // This ends a window, so no counts are left to be measured.
  rig.encoder.retune(stop_timeout: 300ms, window: 4ms, smoothing: 0s)
  rig.retune(settings)
  expect rig.reading(after: 8ms).speed == 250.0 and rig.reading(after: 300ms).speed == 0.0

  rig.turn(1, 500ms)
  expect rig.reading(after: 999ms).speed == 2.0
}

test "a gap is learned from if it's within the new timeout" {
  timeout = each(2s, 2s + 1us)
  var rig = Rig.new(Settings { counts_per_turn: 2 })
  rig.turn(1, 2s)
  rig.retune(Settings { ..settings, stop_timeout: timeout })
  rig.turn(4, 2s)
  expect (rig.encoder.spacing() is none) == (timeout == 2s)
}

test "after retuning for creeping, one count goes on from the speed that the silence left" {
  (rest, window, limit) = each((400ms, 500ms, 5.0), (2s, 3s, 1.0))
  var rig = Rig.new(settings)
  rig.turn(40, 1ms)
  rig.encoder.retune(stop_timeout: 5s, window, smoothing: 2s)
  rig.turn(1, rest)
  expect 0.0 < rig.reading().speed <= limit
  expect 0.0 < rig.reading(after: 500ms).speed <= limit
}

test "bounce takes up neither a longer window nor a longer timeout" {
  var rig = Rig.new(settings)
  rig.turn(40, 1ms)
  rig.retune(Settings { ..settings, stop_timeout: 9s, window: 900ms })
  rig.turn(-1, 49ms)
  rig.turn(1, 1ms)
  expect rig.reading().speed == 40.0
  expect rig.reading(after: 949ms).speed > 0.0 and rig.reading(after: 950ms).speed == 0.0
}

test "a longer window doesn't let a snapshot bring back a speed that a step back had ended" {
  var rig = CounterRig.new(Settings { ..settings, smoothing: 0s })
  for _ in 0..5 { rig.jump(100, after: 10ms) }
  rig.jump(-1, after: 50ms)
  rig.retune(Settings { ..settings, window: 500ms, smoothing: 0s })
  expect rig.reading().speed == 0.0

  rig.jump(2, after: 50ms)
  expect rig.reading().speed == 10.0
}

test "a longer timeout lets a counter's next count be timed, but the ended speed stays ended" {
  var rig = CounterRig.new(settings)
  for _ in 0..5 { rig.jump(500, after: 10ms) }
  expect rig.reading().speed.is_near(50_000.0, 0.005) and rig.reading(after: 1s).speed == 0.0

  rig.encoder.retune(stop_timeout: 5s, window: 10ms, smoothing: 2s)
  rig.jump(1, after: 2s)
  expect rig.reading().speed == 0.5
}

test "a longer window says at once which crossings are bounce" {
  (window, speed) = each((100ms, -41.67), (settings.window, -250.0))
  var rig = Rig.new(settings)
  rig.turn(10, 4ms)
  if window != settings.window { rig.retune(Settings { ..settings, window }) }

  for (way, after) in [(-1, 200ms), (1, 10ms), (-1, 10ms), (-1, 4ms)] { rig.jump(way, after) }
  expect rig.reading().speed.is_near(speed, 0.005)
}
