// The position, the direction and the errors, from either kind of input.
import tachometer { CounterEncoder, Lines, QuadratureEncoder, Settings }
import ./signals { lines_at }

const settings = Settings { counts_per_turn: 4096 }

test "a rising before b is forward" {
  var encoder = QuadratureEncoder.new(settings, 0s, Lines { a: false, b: false })
  expect encoder.reading(1s).direction is none

  expect encoder.update(1ms, Lines { a: true, b: false }) == 1
  expect encoder.update(2ms, Lines { a: true, b: true }) == 1
  expect encoder.reading(1s).direction == :forward

  expect encoder.update(3ms, Lines { a: true, b: false }) == -1
  expect encoder.update(4ms, Lines { a: true, b: false }) == 0
  expect encoder.reading(1s).direction == :backward
  expect encoder.reading(1s).position == 1
}

test "both lines changing is an error, and counting goes on from the new state" {
  start = each(0..4)
  var encoder = QuadratureEncoder.new(settings, 0s, lines_at(start))
  expect encoder.update(1ms, lines_at(start + 2)) is none

  reading = encoder.reading(1s)
  expect reading.position == 0 and reading.direction is none and reading.errors == 1
  expect encoder.update(2ms, lines_at(start + 3)) == 1
}

type Stride = Int where -2 <= it <= 2

test "the position is the sum of the single steps, and each double step is an error" (
  strides: List<Stride>,
) {
  var encoder = QuadratureEncoder.new(settings, 0s, lines_at(0)), shaft = 0
  for stride in strides {
    shaft += stride
    encoder.update(1ms, lines_at(shaft))
  }

  reading = encoder.reading(1s)
  expect reading.position == strides.filter(stride => stride.abs() == 1).sum(stride => Int(stride))
  expect reading.errors == strides.count(stride => stride.abs() == 2)
}

test "lines from the past are refused, and can be sent again" {
  var encoder = QuadratureEncoder.new(settings, 5ms, lines_at(0))
  expect encoder.update(4ms, lines_at(1)) fails :time_went_backward
  expect encoder.update(5ms, lines_at(1)) == 1
}

test "a counter is followed across its wrap, in both directions" {
  var encoder = CounterEncoder.new(settings, 65_536, 0s, 65_530)
  expect encoder.update(1ms, 4) == 10
  expect encoder.update(2ms, 65_500) == -40
  expect encoder.reading(1s).position == -30 and encoder.reading(1s).direction == :backward
}

test "every move of under half the range is found, on every small counter" {
  for modulus in 3..=12 {
    furthest = (modulus - 1) / 2
    for start in 0..modulus {
      for moved in -furthest..=furthest {
        var encoder = CounterEncoder.new(settings, modulus, 0s, start)
        expect encoder.update(1ms, (start + moved).floor_mod(modulus)) == moved
      }
    }
  }
}

test "a move of half the range is an error, and counting goes on from the new count" {
  var encoder = CounterEncoder.new(settings, 256, 0s, 200)
  expect encoder.update(1ms, 72) is none

  reading = encoder.reading(1s)
  expect reading.position == 0 and reading.direction is none and reading.errors == 1
  expect encoder.update(2ms, 75) == 3
}

test "the position follows the shaft through any number of wraps" (moves: List<i8>) {
  var encoder = CounterEncoder.new(settings, 257, 0s, 0), shaft = 0
  for moved in moves {
    shaft += moved
    encoder.update(1ms, shaft.floor_mod(257))
    expect encoder.reading(1s).position == shaft
  }
}

test "a count outside the counter's range is refused" {
  count = each(-1, 256)
  expect CounterEncoder.new(settings, 256, 0s, count) fails :count_out_of_range

  var encoder = CounterEncoder.new(settings, 256, 0s, 0)
  expect encoder.update(1ms, count) fails :count_out_of_range
}

test "a position that wouldn't fit is refused and not wrapped" {
  third = Int.max_value() / 3
  var encoder = CounterEncoder.new(settings, 3 * third, 0s, 0)
  for count in [third, 2 * third, 0] { encoder.update(1ms, count) }

  expect encoder.update(1ms, third) fails :overflow
  expect encoder.reading(1s).position == 3 * third
}
