// The speed as the shaft starts, changes pace and turns round.
import tachometer { Settings }
import ./draws { Span, time_or_zero }
import ./signals { CounterRig, DualRig, Rig, half_range }

const settings = Settings { counts_per_turn: 4096 }

test "slow pulses are timed, starting with the second" {
  way = each(1, -1)
  var rig = Rig.new(settings)
  rig.turn(way, 250ms)
  expect rig.reading().speed == 0.0

  rig.turn(way, 250ms)
  expect rig.reading().speed == F64(4 * way)
}

test "turning round passes through zero, and is timed from the step back" {
  var rig = Rig.new(settings)
  rig.turn(5, 100ms)
  rig.turn(-1, 300ms)
  expect rig.reading().speed == 0.0

  rig.turn(-1, 250ms)
  expect rig.reading().speed == -4.0
}

test "the first speed after a stop is the snapshot's own, whichever way it moved" {
  way = each(1, -1)
  var rig = CounterRig.new(settings)
  rig.jump(10 * way, after: 125ms)
  expect rig.reading().speed == F64(80 * way)

  rig.jump(0, after: 1s)
  rig.jump(2 * way, after: 250ms)
  expect rig.reading().speed == F64(8 * way)
}

test "one count after a stop gives no speed, and the next is timed from it" {
  way = each(1, -1)
  var rig = CounterRig.new(settings)
  rig.jump(way, after: 125ms)
  expect rig.reading().speed == 0.0

  rig.jump(0, after: 125ms)
  rig.jump(way, after: 125ms)
  expect rig.reading().speed == F64(4 * way)
}

test "a snapshot that turns round is measured from the mark that it crosses again" {
  way = each(1, -1)
  var rig = CounterRig.new(settings)
  rig.jump(100 * way, after: 125ms)
  if each(true, false) { rig.jump(0, after: 1s) }

  rig.jump(-5 * way, after: 125ms)
  expect rig.reading().speed == F64(-32 * way)
}

test "a snapshot that makes up for a step back doesn't count that mark twice" {
  way = each(1, -1)
  var rig = CounterRig.new(Settings { ..settings, smoothing: 0s })
  rig.jump(100 * way, after: 125ms)
  rig.jump(-way, after: 125ms)
  expect rig.reading().speed == 0.0

  rig.jump(5 * way, after: 125ms)
  expect rig.reading().speed == F64(16 * way)
}

test "a change of speed is followed with the smoothing's time constant" {
  var rig = CounterRig.new(Settings { ..settings, smoothing: 1s })
  for _ in 0..200 { rig.jump(10, after: 10ms) }
  for _ in 0..100 { rig.jump(20, after: 10ms) }

  // After one time constant, 1/e of the change is still to come.
  expect rig.reading().speed.is_near(2000.0 - 1000.0 * (-1.0).exp(), 5.0)
}

test "noise of one count either way isn't smoothed, since each turn round starts afresh" {
  var rig = CounterRig.new(Settings { counts_per_turn: 96, smoothing: 2s }), speeds = List<F64>()
  for tick in 1..=4000 {
    rig.jump(tick / 10 + [0, 1, 0, -1][tick % 4] - rig.shaft, after: 1ms)
    if tick > 3000 { speeds.push(rig.reading().speed) }
  }

  expect speeds.min() == -1000.0 and speeds.max() == 1000.0
}

test "a long wait between snapshots isn't taken for a silence" {
  var rig = CounterRig.new(Settings { ..settings, smoothing: 1s })
  for _ in 0..20 {
    rig.jump(500, after: 250ms)
    expect rig.reading().speed == 2000.0
  }
}

test "a snapshot that's an error adds nothing to the speed" {
  var rig = CounterRig.new(Settings { ..settings, smoothing: 0s })
  rig.jump(10, after: 125ms)
  rig.jump(half_range, after: 125ms)
  expect rig.reading().errors == 1 and rig.reading().speed == 16.0

  rig.jump(10, after: 125ms)
  expect rig.reading().speed == 40.0
}

// Generated lists are short, so each item is a stretch of steady movement.
data Stretch { counts: Int where -9 <= it <= 9, pace: Span?, times: Int where 1 <= it <= 20 }

const short_turn = Settings { counts_per_turn: 4 }

test "a counter that sees each count as it comes reads just as the lines do" (
  stretches: List<Stretch>,
) {
  var rig = DualRig.new(short_turn)
  for stretch in stretches {
    for _ in 0..stretch.times {
      rig.jump(stretch.counts.sign(), after: time_or_zero(stretch.pace))
      expect rig.is_in_agreement()
    }
  }
}

test "the same snapshots backward give the opposite speed" (stretches: List<Stretch>) {
  var rig = CounterRig.new(short_turn), mirror = CounterRig.new(short_turn)
  for stretch in stretches {
    for _ in 0..stretch.times {
      rig.jump(stretch.counts, after: time_or_zero(stretch.pace))
      mirror.jump(-stretch.counts, after: time_or_zero(stretch.pace))
      expect mirror.reading().speed == -rig.reading().speed
      expect mirror.reading().method == rig.reading().method
    }
  }
}

test "whatever came before, steady snapshots settle on the true speed" (
  stretches: List<Stretch>,
  counts: i8,
) {
  var rig = CounterRig.new(settings)
  for stretch in stretches {
    for _ in 0..stretch.times { rig.jump(stretch.counts, after: time_or_zero(stretch.pace)) }
  }

  for _ in 0..250 { rig.jump(counts, after: 4ms) }
  expect rig.reading().speed.is_near(250.0 * F64(counts), 1e-6)
}
