// An index pulse that doesn't come has to show.
import tachometer { CounterEncoder, Settings }
import ./signals { CounterRig, Rig }

const settings = Settings { counts_per_turn: 8 }

test "the index is overdue from past one and a half turns until its next pulse" {
  var rig = Rig.new(settings)
  rig.turn(12, 10ms)
  expect not rig.reading().index_overdue

  rig.turn(1, 10ms)
  expect rig.reading().index_overdue

  rig.turn(-8, 10ms)
  expect rig.reading().position == 5 and rig.reading().index_overdue

  rig.encoder.index_pulse()
  expect not rig.reading().index_overdue

  rig.turn(-12, 10ms)
  expect rig.reading().position == -7 and not rig.reading().index_overdue

  rig.turn(-1, 10ms)
  expect rig.reading().index_overdue and rig.reading().angle == 3 and rig.reading().turns == -2
}

test "a counter's index is overdue by its latched count, from the next snapshot on" {
  distance = each(10, 11)  // One and a half turns are 10.5 counts.
  latched = 100 + each(1, -1) * distance
  var encoder = CounterEncoder.new(Settings { counts_per_turn: 7 }, 256, 0s, 0)
  encoder.update(10ms, 100)
  encoder.index_pulse(latched)
  expect not encoder.reading(10ms).index_overdue

  expect encoder.update(9ms, 100) fails :time_went_backward
  expect not encoder.reading(10ms).index_overdue

  encoder.update(10ms, each(100, 228))  // It stands still, or makes an impossible transition.
  expect encoder.reading(10ms).index_overdue == (distance == 11)
}

test "a pulse clears an overdue index wherever it was latched, and only a snapshot sets it" {
  var rig = CounterRig.new(Settings { counts_per_turn: 100 })
  for latched in [50, 150, 250, 350] {
    expect rig.encoder.index_pulse(latched) == 0
    expect not rig.reading().index_overdue
  }

  rig.jump(380, after: 100ms)
  expect not rig.reading().index_overdue and rig.reading().angle == 30 and rig.reading().turns == 3

  rig.jump(120, after: 100ms)
  expect rig.reading().position == 500 and not rig.reading().index_overdue

  rig.jump(200, after: 100ms)
  expect rig.reading().position == 700 and rig.reading().index_overdue

  rig.encoder.index_pulse(450)
  expect not rig.reading().index_overdue

  rig.jump(0, after: 100ms)
  expect rig.reading().index_overdue
}

test "a sound index is never overdue at 3000 rpm, with five turns between snapshots" {
  way = each(1, -1)
  var rig = CounterRig.new(Settings { counts_per_turn: 1000 })
  for _ in 0..30 {
    for turn in 0..5 {
      rig.index_pulse(offset: way * (1000 * turn + 300))
      expect not rig.reading().index_overdue
    }

    rig.jump(5000 * way, after: 100ms)
    expect not rig.reading().index_overdue
  }
}

test "neither rehoming nor a refused pulse clears an overdue index" {
  var encoder = CounterEncoder.new(settings, 256, 0s, 0)
  encoder.update(10ms, 13)
  encoder.rehome()
  expect encoder.index_pulse(141) fails :ambiguous_index
  expect encoder.reading(10ms).index_overdue
}

test "one and a half turns needn't fit in an Int" {
  third = Int.max_value() / 3
  var encoder = CounterEncoder.new(Settings { counts_per_turn: 3 * third }, 3 * third, 0s, 0)
  for count in [2 * third, third] { encoder.update(1ms, count) }
  encoder.index_pulse(third)
  for step in 1..=5 {
    encoder.update(1ms, (step + 1) % 3 * third)
    expect encoder.reading(1ms).index_overdue == (step == 5)
  }
}
