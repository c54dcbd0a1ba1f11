import tachometer { Lines, QuadratureEncoder }
import ./signals { lines_at }

test "a rising before b is forward" {
  var encoder = QuadratureEncoder.new(0s, Lines { a: false, b: false })
  expect encoder.reading().direction is none

  expect encoder.update(1ms, Lines { a: true, b: false }) == 1
  expect encoder.update(2ms, Lines { a: true, b: true }) == 1
  expect encoder.reading().direction == :forward

  expect encoder.update(3ms, Lines { a: true, b: false }) == -1
  expect encoder.update(4ms, Lines { a: true, b: false }) == 0
  expect encoder.reading().direction == :backward
  expect encoder.reading().position == 1
}

test "both lines changing is an error, and counting goes on from the new state" {
  start = each(0..4)
  var encoder = QuadratureEncoder.new(0s, lines_at(start))
  expect encoder.update(1ms, lines_at(start + 2)) is none

  reading = encoder.reading()
  expect reading.position == 0 and reading.direction is none and reading.errors == 1
  expect encoder.update(2ms, lines_at(start + 3)) == 1
}

type Stride = Int where -2 <= it <= 2

test "the position is the sum of the single steps, and each double step is an error" (
  strides: List<Stride>,
) {
  var encoder = QuadratureEncoder.new(0s, lines_at(0)), shaft = 0
  for stride in strides {
    shaft += stride
    encoder.update(1ms, lines_at(shaft))
  }

  reading = encoder.reading()
  expect reading.position == strides.filter(stride => stride.abs() == 1).sum(stride => Int(stride))
  expect reading.errors == strides.count(stride => stride.abs() == 2)
}

test "lines from the past are refused, and can be sent again" {
  var encoder = QuadratureEncoder.new(5ms, lines_at(0))
  expect encoder.update(4ms, lines_at(1)) fails :time_went_backward
  expect encoder.update(5ms, lines_at(1)) == 1
}
