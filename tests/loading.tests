// A loaded spacing is lined up by the index, and takes the place of learning.
import tachometer { Settings }
import ./signals { CounterRig, Rig }
import ./wheels { is_spaced_as, saved, scaled, spin, uneven }

const settings = Settings { counts_per_turn: 8, smoothing: 0s }
const one_wide_gap = [5.9, 0.3, 0.3, 0.3, 0.3, 0.3, 0.3, 0.3]

test "the index lines a loaded spacing up, and does so again after an error" {
  var rig = Rig.new(Settings { ..settings, learns_spacing: each(true, false) })
  rig.encoder.load_spacing(saved)
  for time in [7ms, 10ms] { rig.jump(1, after: time) }
  expect rig.encoder.spacing() is none

  rig.encoder.index_pulse()
  expect is_spaced_as(rig.encoder.spacing(), [0.7, 1.0, 0.4, 2.5, 0.6, 0.9, 0.6, 1.3])
  for time in [4ms, 25ms, 6ms, 9ms, 6ms, 13ms, 7ms, 10ms] {
    rig.jump(1, after: time)
    expect rig.reading().speed.is_near(100.0, 1e-6)
  }

  rig.jump(2, after: 10ms)
  expect rig.encoder.spacing() is none and rig.encoder.save_spacing() is none

  rig.turn(6, 10ms)
  expect rig.encoder.index_pulse() == 2
  expect is_spaced_as(rig.encoder.save_spacing(), saved)
  expect is_spaced_as(rig.encoder.spacing(), saved)

  rig.jump(1, after: 4ms)
  expect rig.reading().speed.is_near(100.0, 1e-6)
}

test "a list that doesn't fit the wheel is refused, and one that does replaces the last" {
  var rig = Rig.new(settings)
  rig.encoder.index_pulse()
  rig.encoder.load_spacing(one_wide_gap)

  six = List.filled(6, 1.0)
  refused: List<List<F64>> = [
    List.filled(7, 1.0),
    List.filled(8, 1.01),
    [2.0, 0.0] + six,
    [3.0, -1.0] + six,
    [0.0 / 0.0, 1.0] + six,
    [F64.infinity(), 1.0] + six,
    List.filled(8, F64.max_value()),
    [2.0] + six,
    [1.0, 0.5, 0.5] + six,
    [],
  ]

  for widths in refused {
    expect rig.encoder.load_spacing(widths) fails :invalid_spacing
    expect is_spaced_as(rig.encoder.save_spacing(), one_wide_gap)
  }

  rig.encoder.load_spacing([1.0005; 8])
  expect is_spaced_as(rig.encoder.save_spacing(), [1.0; 8])
}

test "the sum may be out by 0.1% either way, and no more" {
  counts_per_turn = each(1, 8, 100, 1000, 4096)
  (at_limit, beyond) = each((1.001, 1.001_000_001), (0.999, 0.998_999_999))
  var rig = Rig.new(Settings { counts_per_turn })
  rig.encoder.load_spacing(List.filled(counts_per_turn, at_limit))
  expect rig.encoder.load_spacing(List.filled(counts_per_turn, beyond)) fails :invalid_spacing
}

test "a gap of over four counts is corrected in both directions, with no dip" {
  way = each(1, -1)
  var rig = Rig.new(settings)
  rig.encoder.index_pulse()
  rig.encoder.load_spacing(one_wide_gap)
  spin(edit rig, one_wide_gap, 3, 10ms)
  spin(edit rig, one_wide_gap, 2 * way, 50ms)
  for _ in 0..24 {
    next_pulse = scaled(50ms, one_wide_gap[rig.shaft.floor_mod(8)])
    expect rig.reading().speed.is_near(F64(20 * way), 1e-6)
    expect rig.reading(after: next_pulse).speed.is_near(F64(20 * way), 1e-6)
    spin(edit rig, one_wide_gap, way, 50ms)
  }
}

test "a counter's snapshots of several counts are corrected, from the very first" {
  way = each(1, -1)
  counts = each(2, 3, 5, 8, 11)
  var rig = CounterRig.new(settings)
  rig.encoder.load_spacing(saved.map(width => width * 1.0005))
  rig.encoder.index_pulse(3)
  for _ in 0..16 {
    // Each snapshot is taken just as the shaft leaves the last of these gaps.
    gaps = List.filled_by(counts, passed => uneven[(rig.shaft + passed * way).floor_mod(8)])
    rig.jump(counts * way, after: scaled(50ms, gaps.sum()))
    expect rig.reading().speed.is_near(F64(20 * way), 1e-6)
  }
}

test "learning goes on while the angle is unknown, and only then" {
  var rig = Rig.new(settings)
  spin(edit rig, uneven, 24, 10ms)
  rig.encoder.load_spacing(one_wide_gap)
  expect is_spaced_as(rig.encoder.spacing(), uneven)

  rig.encoder.index_pulse()
  spin(edit rig, uneven, 24, 10ms)
  expect is_spaced_as(rig.encoder.spacing(), one_wide_gap)

  rig.jump(2, after: 10ms)
  rig.turn(16, 10ms)
  expect rig.encoder.spacing() is none

  rig.turn(1, 10ms)
  expect is_spaced_as(rig.encoder.spacing(), [1.0; 8])
}

test "a stray index pulse shifts the angle and the spacing until the next true one" {
  var rig = Rig.new(settings)
  rig.encoder.load_spacing(uneven)
  rig.encoder.index_pulse()
  spin(edit rig, uneven, 3, 10ms)
  expect rig.encoder.index_pulse() == -3 and rig.reading().angle == 0
  expect is_spaced_as(rig.encoder.spacing(), uneven[5..] + uneven[..5])

  spin(edit rig, uneven, 5, 10ms)
  expect rig.encoder.index_pulse() == 3 and rig.reading().turns == 1
  expect is_spaced_as(rig.encoder.spacing(), uneven)
}

test "gaps too narrow for a float to tell from nothing can be loaded, and give a speed" {
  narrow = F64.from_bits(1)
  var rig = CounterRig.new(Settings { ..settings, counts_per_turn: 4 })
  rig.encoder.index_pulse(0)
  rig.encoder.load_spacing([4.003, narrow, narrow, narrow])
  expect rig.encoder.save_spacing() is some(widths) and widths.all(width => width > 0.0)

  for counts in [2, 2, 1, 1, 1, 2] {
    rig.jump(counts, after: 10ms)
    expect rig.reading().speed > 0.0 and rig.reading().speed.is_finite()
  }
}
