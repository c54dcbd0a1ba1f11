// A shaft that waits at the same place in every turn mustn't have the wait learned as a wide gap.
import tachometer { CounterEncoder, Settings }
import ./signals { DualRig, Rig }
import ./wheels { is_spaced_as, uneven }

// The times for the counts of one turn, of which all but the first are alike.
fn turn_of(counts: Int, first: Duration, others: Duration) -> List<Duration> {
  [first] + List.filled(counts - 1, others)
}

// Goes through the counts that take these times, over and over.
fn repeat(edit rig: Rig, times: [Duration], rounds: Int, way: Int = 1) {
  for _ in 0..rounds {
    for time in times { rig.jump(way, after: time) }
  }
}

test "a machine that waits before each turn reads as it does with learning turned off" {
  way = each(1, -1)
  var rig = Rig.new(Settings { counts_per_turn: 100 })
  var plain = Rig.new(Settings { counts_per_turn: 100, learns_spacing: false })
  for _ in 0..5 {
    for time in turn_of(100, first: 500ms, others: 1ms) {
      expect rig.reading(after: time) == plain.reading(after: time)

      rig.jump(way, after: time)
      plain.jump(way, after: time)
      expect rig.reading() == plain.reading()
    }
  }

  expect rig.encoder.spacing() is none
  expect 980.0 <= F64(way) * rig.reading().speed <= 1000.0
  expect rig.reading(after: 250ms).speed == F64(8 * way)
}

test "a machine that stops waiting reads its steady speed at once" {
  way = each(1, -1)
  var rig = Rig.new(Settings { counts_per_turn: 100 })
  repeat(edit rig, turn_of(100, first: 500ms, others: 1ms), 5, way)
  for _ in 0..1000 {
    rig.jump(way, after: 1ms)
    expect rig.reading().speed.is_near(F64(1000 * way), 20.0)
  }
}

test "a counter's pause isn't learned" {
  var encoder = CounterEncoder.new(Settings { counts_per_turn: 20 }, 256, 0s, 0)
  var now = 0s, count = 0
  for _ in 0..5 {
    for time in turn_of(20, first: 900ms, others: 25ms) {
      for ms in 1..=time.ms() {
        now += 1ms
        if ms == time.ms() { count += 1 }
        encoder.update(now, count)
      }
    }
  }

  expect encoder.spacing() is none
  expect encoder.reading(now).speed.is_near(40.0, 0.01)
}

// What's learned from five turns of five counts, of which all but the first take 10ms.
fn spacing_with(first: Duration) -> List<F64>? {
  var rig = Rig.new(Settings { counts_per_turn: 5 })
  repeat(edit rig, turn_of(5, first, others: 10ms), 5)
  rig.encoder.spacing()
}

test "a gap may take four times the turn's average, and no more" {
  expect spacing_with(first: 159ms) is some(under) and under[0].is_near(3.995, 0.0005)
  expect spacing_with(first: 160ms) is some(exact) and exact[0].is_near(4.0, 1e-9)
  expect spacing_with(first: 160_001us) is none
  expect spacing_with(first: 161ms) is none
}

test "detents of four counts are learned" {
  var rig = Rig.new(Settings { counts_per_turn: 96 })
  repeat(edit rig, [88ms, 4ms, 4ms, 4ms], 5 * 24)

  widths = List.filled_by(96, gap => if gap % 4 == 0 { 3.52 } else { 0.16 })
  expect is_spaced_as(rig.encoder.spacing(), widths)
  expect rig.reading().speed.is_near(40.0, 0.01)
}

test "two missing teeth are learned" {
  var rig = Rig.new(Settings { counts_per_turn: 58 })
  repeat(edit rig, turn_of(58, first: 15ms, others: 5ms), 5)
  expect is_spaced_as(rig.encoder.spacing(), [2.9] + List.filled(57, 2.9 / 3.0))
}

test "two missing teeth are a pause at four counts a tooth, but can be loaded" {
  times = turn_of(232, first: 45ms, others: 5ms)
  var rig = Rig.new(Settings { counts_per_turn: 232, smoothing: 0s })
  rig.encoder.index_pulse()
  repeat(edit rig, times, 5)
  expect rig.encoder.spacing() is none

  rig.encoder.load_spacing([8.7] + List.filled(231, 29.0 / 30.0))
  for time in times {
    rig.jump(1, after: time)
    expect rig.reading().speed.is_near(193.33, 0.005)
  }
}

test "with four counts in a turn, even a long wait is learned as a gap" {
  var rig = Rig.new(Settings { counts_per_turn: 4 })
  repeat(edit rig, turn_of(4, first: 900ms, others: 25ms), 5)
  expect is_spaced_as(rig.encoder.spacing(), [3.69, 0.10, 0.10, 0.10], tolerance: 0.005)
  expect rig.reading().speed.is_near(4.10, 0.005)
}

test "what was learned is kept through turns with a pause" {
  var rig = Rig.new(Settings { counts_per_turn: 8 })
  repeat(edit rig, [13ms, 7ms, 10ms, 4ms, 25ms, 6ms, 9ms, 6ms], 3)
  expect is_spaced_as(rig.encoder.spacing(), uneven)

  repeat(edit rig, [13ms, 7ms, 500ms, 4ms, 25ms, 6ms, 9ms, 6ms], 5)
  expect is_spaced_as(rig.encoder.spacing(), uneven)
}

test "what was learned still corrects the speed between pauses" {
  var rig = Rig.new(Settings { counts_per_turn: 8, smoothing: 0s })
  repeat(edit rig, [13ms, 7ms, 10ms, 4ms, 25ms, 6ms, 9ms, 6ms], 3)
  for _ in 0..5 {
    for time in [13ms, 7ms, 500ms, 4ms, 25ms, 6ms, 9ms, 6ms] {
      rig.jump(1, after: time)
      expect rig.reading().speed.is_near(if time == 500ms { 2.0 } else { 100.0 }, 1e-6)
    }
  }
}

// How long a turn's slowest count takes, beside the limit of four times the turn's average.
type Slowest = just_under | at_limit | just_over | far_over

// Each count but the slowest takes `counts - 4` units, so the limit is `4 * (counts - 1)` of them.
data Wheel {
  counts: Int where 5 <= it <= 40,
  slowest_at: Size,
  unit_us: Int where 1000 <= it <= 5000,
}

fn Wheel.times(self, slowest: Slowest) -> List<Duration> {
  limit = 4 * (@counts - 1) * @unit_us * 1us
  var times = List.filled(@counts, (@counts - 4) * @unit_us * 1us)
  times[@slowest_at % @counts] = match slowest {
    :just_under => limit - 1us
    :at_limit => limit
    :just_over => limit + 1us
    :far_over => 10 * limit
  }

  times
}

test "two turns in a row change the spacing just if neither has a pause" (
  wheel: Wheel,
  turns: List<Slowest>,
  starts_learned: Bool,
  is_forward: Bool,
) {
  way = if is_forward { 1 } else { -1 }
  var rig = DualRig.new(Settings { counts_per_turn: wheel.counts, stop_timeout: 10s })

  // The first count only starts the timing. Two even turns after it teach gaps of one count.
  var learned = Int(starts_learned), widest = 1.0, was_unpaused = false
  rig.turn(way * (1 + 2 * learned * wheel.counts), 1ms)

  for slowest in turns {
    before = rig.lines.encoder.spacing()
    for time in wheel.times(slowest) { rig.jump(way, after: time) }
    expect rig.is_in_agreement()

    is_unpaused = slowest is :just_under | :at_limit
    if was_unpaused and is_unpaused {
      learned += 1
      widest += (4.0 - widest) / F64(min(learned, 8))
      expect rig.lines.encoder.spacing() is some(widths)
        and widths.max() is some(width)
        and width.is_near(widest, 0.001)
    } else {
      expect rig.lines.encoder.spacing() == before
    }

    was_unpaused = is_unpaused
  }
}
