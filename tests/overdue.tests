// An index pulse that doesn't come has to show.
import tachometer { CounterEncoder, Settings }
import ./signals { Rig }

const settings = Settings { counts_per_turn: 8 }

test "the index is overdue from past one and a half turns until its next pulse" {
  var rig = Rig.new(settings)
  rig.turn(12, 10ms)
  expect not rig.reading().index_overdue

  rig.turn(1, 10ms)
  expect rig.reading().index_overdue

  rig.turn(-8, 10ms)
  expect rig.reading().position == 5 and rig.reading().index_overdue

  rig.encoder.index_pulse()
  expect not rig.reading().index_overdue

  rig.turn(-12, 10ms)
  expect rig.reading().position == -7 and not rig.reading().index_overdue

  rig.turn(-1, 10ms)
  expect rig.reading().index_overdue and rig.reading().angle == 3 and rig.reading().turns == -2
}

test "a counter's index is overdue by its latched count, which may be so at once" {
  distance = each(10, 11)  // One and a half turns are 10.5 counts.
  latched = 100 + each(1, -1) * distance
  var encoder = CounterEncoder.new(Settings { counts_per_turn: 7 }, 256, 0s, 0)
  encoder.update(10ms, 100)
  encoder.index_pulse(latched)
  expect encoder.reading(10ms).index_overdue == (distance == 11)
}

test "neither rehoming nor a refused pulse clears an overdue index" {
  var encoder = CounterEncoder.new(settings, 256, 0s, 0)
  encoder.update(10ms, 13)
  encoder.rehome()
  expect encoder.index_pulse(141) fails :ambiguous_index
  expect encoder.reading(10ms).index_overdue
}

test "one and a half turns needn't fit in an Int" {
  third = Int.max_value() / 3
  var encoder = CounterEncoder.new(Settings { counts_per_turn: 3 * third }, 3 * third, 0s, 0)
  for count in [2 * third, third] { encoder.update(1ms, count) }
  encoder.index_pulse(third)
  for step in 1..=5 {
    encoder.update(1ms, (step + 1) % 3 * third)
    expect encoder.reading(1ms).index_overdue == (step == 5)
  }
}
