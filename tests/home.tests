// The angle and the turns, which are measured from where the first index pulse came.
import tachometer { CounterEncoder, Reading, Settings }
import ./signals { Rig }

const settings = Settings { counts_per_turn: 8 }

fn is_at(reading: Reading, angle: Int?, turns: Int?) -> Bool {
  reading.angle == angle and reading.turns == turns
}

test "the first index pulse is home, and one count behind it is turn -1" {
  var rig = Rig.new(settings)
  rig.turn(3, 10ms)
  expect is_at(rig.reading(), angle: none, turns: none)

  rig.encoder.index_pulse()
  expect is_at(rig.reading(), angle: 0, turns: 0)

  rig.turn(18, 10ms)
  expect rig.reading().position == 21 and is_at(rig.reading(), angle: 2, turns: 2)

  rig.turn(-19, 10ms)
  expect rig.reading().position == 2 and is_at(rig.reading(), angle: 7, turns: -1)
}

test "an impossible transition hides the angle until the next index pulse, but keeps home" {
  var rig = Rig.new(settings)
  rig.encoder.index_pulse()
  rig.turn(2, 10ms)
  rig.jump(2, after: 10ms)
  expect is_at(rig.reading(), angle: none, turns: none)

  rig.turn(4, 10ms)
  expect is_at(rig.reading(), angle: none, turns: none)

  expect rig.encoder.index_pulse() == 2
  expect rig.reading().position == 6 and is_at(rig.reading(), angle: 0, turns: 1)

  rig.turn(3, 10ms)
  expect rig.reading().angle == 3
}

test "a counter's angle comes back after a move of half its range, but not by a refused pulse" {
  var encoder = CounterEncoder.new(Settings { counts_per_turn: 1000 }, 256, 0s, 0)
  encoder.index_pulse(20)
  expect is_at(encoder.reading(0s), angle: 980, turns: -1)

  encoder.update(10ms, 128)
  expect encoder.index_pulse(0) fails :ambiguous_index
  expect is_at(encoder.reading(10ms), angle: none, turns: none)

  expect encoder.index_pulse(20) == 128
  expect is_at(encoder.reading(10ms), angle: 108, turns: 0)
}

test "turns that wouldn't fit are none, though travel that wouldn't still gives an angle" {
  counts_per_turn = each(1, 5)
  way = each(1, -1)
  third = Int.max_value() / 3
  var encoder = CounterEncoder.new(Settings { counts_per_turn }, 3 * third, 0s, 0)
  for step in 1..=2 {
    encoder.update(1ms, (-way * step * third).floor_mod(3 * third))
  }

  encoder.index_pulse((-way * 2 * third).floor_mod(3 * third))
  for step in -1..=2 {
    encoder.update(1ms, (way * step * third).floor_mod(3 * third))
  }

  // The travel is 12,297,829,382,473,034,408 counts, one way or the other.
  reading = encoder.reading(1ms)
  if counts_per_turn == 1 {
    expect is_at(reading, angle: 0, turns: none)
  } else if way == 1 {
    expect is_at(reading, angle: 3, turns: 2_459_565_876_494_606_881)
  } else {
    expect is_at(reading, angle: 2, turns: -2_459_565_876_494_606_882)
  }
}

test "a counter's home is at the latched count, and rehoming still checks for lost counts" {
  var encoder = CounterEncoder.new(Settings { counts_per_turn: 100 }, 256, 0s, 250)
  encoder.update(10ms, 30)
  encoder.index_pulse(4)
  expect encoder.reading(10ms).position == 36 and is_at(encoder.reading(10ms), angle: 26, turns: 0)

  encoder.update(20ms, 140)
  expect is_at(encoder.reading(20ms), angle: 36, turns: 1)

  encoder.rehome()
  expect is_at(encoder.reading(20ms), angle: 36, turns: none)

  expect encoder.index_pulse(101) == 3
  expect encoder.reading(20ms).position == 146 and is_at(encoder.reading(20ms), angle: 39, turns: 0)
}

test "rehoming on a pulse that's early by the tolerance puts home just ahead of it" {
  var rig = Rig.new(Settings { ..settings, index_tolerance: 1 })
  rig.encoder.index_pulse()
  rig.turn(15, 10ms)
  rig.encoder.rehome()
  expect rig.encoder.index_pulse() == 0
  expect is_at(rig.reading(), angle: 7, turns: -1)

  rig.turn(1, 10ms)
  expect is_at(rig.reading(), angle: 0, turns: 0)

  // Only one pulse moves home.
  rig.turn(24, 10ms)
  rig.encoder.index_pulse()
  expect is_at(rig.reading(), angle: 0, turns: 3)
}

test "home goes behind a pulse that's half a turn from it either way" {
  var rig = Rig.new(Settings { ..settings, index_tolerance: 4 })
  rig.encoder.index_pulse()
  rig.turn(each(20, -20), 10ms)
  rig.encoder.rehome()
  rig.encoder.index_pulse()
  expect is_at(rig.reading(), angle: 4, turns: 0)
}

test "rehoming waits for a pulse that's accepted, even through an impossible transition" {
  var encoder = CounterEncoder.new(settings, 256, 0s, 0)
  if each(true, false) { encoder.index_pulse(0) }
  encoder.update(10ms, 40)
  encoder.rehome()
  expect encoder.index_pulse(256) fails :count_out_of_range
  expect encoder.reading(10ms).turns is none

  encoder.update(20ms, 168)
  encoder.index_pulse(160)
  expect is_at(encoder.reading(20ms), angle: 0, turns: 1)
}
