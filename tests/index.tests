// The index pulse exposes lost counts.
import tachometer { CounterEncoder, Settings }
import ./signals { Rig }

const settings = Settings { counts_per_turn: 100 }

test "an index at the same place finds nothing, whichever way the shaft turns" {
  var rig = Rig.new(settings)
  for counts in [37, 100, 300, -100, 0, -700] {
    rig.turn(counts, 1ms)
    expect rig.encoder.index_pulse() == 0
  }

  expect rig.reading().lost_counts == 0 and rig.reading().index_mismatches == 0
}

test "skipped counts are reported once, and the position is left as it was counted" {
  // Skipping two counts is an impossible transition, but four leave no trace on the lines.
  skipped = each(2, 4)
  way = each(1, -1)
  var rig = Rig.new(settings)
  rig.encoder.index_pulse()
  rig.jump(skipped * way, after: 1ms)
  rig.turn((100 - skipped) * way, 1ms)
  expect rig.encoder.index_pulse() == skipped * way

  rig.turn(100 * way, 1ms)
  expect rig.encoder.index_pulse() == 0

  reading = rig.reading()
  expect reading.position == (200 - skipped) * way
  expect reading.position + reading.lost_counts == rig.shaft and reading.index_mismatches == 1
}

test "losses that cancel out still show as mismatches" {
  var encoder = CounterEncoder.new(settings, 1024, 0s, 0)
  for count in [0, 96, 200] { encoder.index_pulse(count) }
  expect encoder.reading(0s).lost_counts == 0 and encoder.reading(0s).index_mismatches == 2
}

test "an index within the tolerance is accepted, but small losses add up until they show" {
  var encoder = CounterEncoder.new(Settings { ..settings, index_tolerance: 2 }, 1024, 0s, 0)
  for count in [10, 112, 209, 308] { expect encoder.index_pulse(count) == 0 }
  expect encoder.index_pulse(407) == 3
}

test "a loss of half a turn is reported" {
  var encoder = CounterEncoder.new(settings, 1024, 0s, 0)
  encoder.index_pulse(0)
  expect encoder.index_pulse(50) == 50
}

test "a stray pulse at half a turn makes two losses, which add a whole turn" {
  var encoder = CounterEncoder.new(settings, 256, 0s, 0)
  expect encoder.index_pulse(0) == 0
  for (time, count) in [(10ms, 50), (20ms, 100)] {
    encoder.update(time, count)
    expect encoder.index_pulse(count) == 50
  }

  reading = encoder.reading(20ms)
  expect reading.position == 100 and reading.lost_counts == 100 and reading.index_mismatches == 2
  expect reading.angle == 0 and reading.turns == 2
}

test "a latched count that can't be placed is refused" {
  var encoder = CounterEncoder.new(settings, 256, 0s, 5)
  expect encoder.index_pulse(256) fails :count_out_of_range
  expect encoder.index_pulse(133) fails :ambiguous_index
}

// The shaft goes from the index to the index again, and on a little before the next snapshot.
data Lap {
  turns: Int where -3 <= it <= 3,
  lost: Int where -49 <= it <= 49,
  overshoot: Int where -20 <= it <= 20,
}

test "a wrapping counter's position and lost counts add up to the shaft's" (laps: List<Lap>) {
  var encoder = CounterEncoder.new(settings, 1024, 0s, 0), index_at = 0, lost = 0
  encoder.index_pulse(0)
  for lap in laps {
    index_at += lap.turns * 100
    lost += lap.lost
    shaft = index_at + lap.overshoot
    encoder.update(1ms, (shaft - lost).floor_mod(1024))
    expect encoder.index_pulse((index_at - lost).floor_mod(1024)) == lap.lost

    reading = encoder.reading(1ms)
    expect reading.position + reading.lost_counts == shaft
  }
}

test "a turn can have as many counts as an Int holds" {
  var rig = Rig.new(Settings { counts_per_turn: Int.max_value() })
  rig.turn(-2, 1ms)
  rig.encoder.index_pulse()
  rig.turn(2, 1ms)
  expect rig.encoder.index_pulse() == -2
}

test "an index whose position wouldn't fit is refused" {
  third = Int.max_value() / 3
  var encoder = CounterEncoder.new(settings, 3 * third, 0s, 0)
  for count in [third, 2 * third, 0] { encoder.update(1ms, count) }
  expect encoder.index_pulse(third) fails :overflow
}

test "lost counts that wouldn't fit are refused and not wrapped" {
  // The counter seems to slip back by a third of a turn before each pulse.
  third = Int.max_value() / 3
  var encoder = CounterEncoder.new(Settings { counts_per_turn: 3 * third }, 3 * third, 0s, 0)
  for count in [0, 2 * third, third, 0] { encoder.index_pulse(count) }

  expect encoder.index_pulse(2 * third) fails :overflow
  expect encoder.reading(0s).lost_counts == 3 * third and encoder.reading(0s).index_mismatches == 3
}

// The tolerance that README.md advises for an index that's high at this many positions, and whose
// pulse may be passed in before the count that it rises with.
fn advised_tolerance(width: Int) -> Int { width + 1 }

test "an index that races with a count reports no loss when the shaft turns round" {
  var rig = Rig.new(Settings { counts_per_turn: 96, index_tolerance: advised_tolerance(1) })
  rig.turn(9, 10ms)
  rig.encoder.index_pulse()
  rig.turn(2, 10ms)
  expect rig.encoder.index_pulse() == 0
}

// An index that's high from position 10 of each turn of 96 counts, for `width` positions.
fn is_index_high(shaft: Int, width: Int) -> Bool { (shaft - 10).floor_mod(96) < width }

// Goes to each place in turn, with a pulse whenever the index rises, and returns what they report.
// Pulse n is passed in just before its count if `is_early(n)`, and otherwise just after it.
fn pulses_on_way(
  places: [Int],
  width: Int,
  index_tolerance: Int,
  is_early: fn(Int) -> Bool,
) -> List<Int> {
  var rig = Rig.new(Settings { counts_per_turn: 96, index_tolerance }), reports = List<Int>()
  for place in places {
    while rig.shaft != place {
      way = (place - rig.shaft).sign()
      rises = is_index_high(rig.shaft + way, width) and not is_index_high(rig.shaft, width)
      comes_first = is_early(reports.size)
      if rises and comes_first { reports.push(rig.encoder.index_pulse()) }
      rig.turn(way, 1ms)
      if rises and not comes_first { reports.push(rig.encoder.index_pulse()) }
    }
  }

  reports
}

type Width = Int where 1 <= it <= 8

test "with the advised tolerance, no sound index reports a loss" (
  places: List<i8>,
  width: Width,
  early_bits: u32,
) {
  route = places.map(place => Int(place))
  racing =
    pulses_on_way(route, width, advised_tolerance(width), n => (early_bits >> (n % 32)) & 1 == 1)
  expect racing.all(lost => lost == 0)
  expect pulses_on_way(route, width, width - 1, _ => false).all(lost => lost == 0)
}

test "a race takes one more than the index's width, and pulses after their counts one less" {
  route = [110, -5, 30]
  early_bits = each(0..32)
  (width, racing, in_order) = each((1, 2, 0), (4, 5, 3))
  expect advised_tolerance(width) == racing
  expect pulses_on_way(route, width, racing, n => (early_bits >> n) & 1 == 1).all(lost => lost == 0)
  expect pulses_on_way(route, width, in_order, _ => false).all(lost => lost == 0)
  expect pulses_on_way(route, width, racing - 1, _ => true).any(lost => lost != 0)
}

test "an index whose pulses are up to the tolerance apart hides up to twice it, and no more" {
  tolerant = Settings { ..settings, index_tolerance: 3 }
  lost = each(-8..=8)
  var hidden = 0
  for off_by in -3..=3 {
    var encoder = CounterEncoder.new(tolerant, 1024, 0s, 0)
    encoder.index_pulse(0)
    reported = encoder.index_pulse(100 + off_by - lost)
    if reported == 0 { hidden += 1 } else { expect (reported - lost).abs() <= 3 }
  }

  expect (hidden > 0) == (lost.abs() <= 6)
}
