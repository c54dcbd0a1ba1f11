// Uneven spacing is learned from steady turns, and taken out of the speed.
import random
import tachometer { CounterEncoder, Settings }
import ./signals { CounterRig, DualRig, Rig }
import ./wheels { is_spaced_as, scaled, spin, uneven }

const settings = Settings { counts_per_turn: 8, smoothing: 0s }

test "two steady turns teach the spacing, in either direction and from any mark" {
  way = each(1, -1)
  var rig = Rig.new(settings)
  rig.turn(each(0..8), 2s)
  rig.turn(2 * way, 2s)  // After turning round, it takes two counts to reach a new mark.
  spin(edit rig, uneven, 15 * way, 10ms)
  expect rig.encoder.spacing() is none

  for _ in 0..20 {
    spin(edit rig, uneven, way, 10ms)
    expect is_spaced_as(rig.encoder.spacing(), uneven)
    expect rig.reading().position == rig.shaft
  }
}

test "what's learned takes the ripple out at another pace, in both directions" {
  way = each(1, -1)
  var rig = Rig.new(settings)
  spin(edit rig, uneven, 20, 10ms)
  spin(edit rig, uneven, 2 * way, 50ms)
  for _ in 0..40 {
    // It doesn't dip just before the end of a wide gap, either.
    next_pulse = scaled(50ms, uneven[rig.shaft.floor_mod(8)])
    expect rig.reading().speed.is_near(F64(20 * way), 1e-6)
    expect rig.reading(after: next_pulse).speed.is_near(F64(20 * way), 1e-6)
    spin(edit rig, uneven, way, 50ms)
  }
}

test "spacing is learned while fast pulses are counted" {
  var rig = Rig.new(settings)
  spin(edit rig, uneven, 500, 100us)
  expect rig.reading().method == :counting and is_spaced_as(rig.encoder.spacing(), uneven)
}

test "spacing is learned through contact bounce" {
  var rig = Rig.new(settings)
  for _ in 0..17 {
    rig.jump(1, after: scaled(50ms, uneven[rig.shaft % 8]) - 2ms)
    rig.jump(-1, after: 1ms)
    rig.jump(1, after: 1ms)
  }

  expect is_spaced_as(rig.encoder.spacing(), uneven)
}

test "coasting down by 4% a turn isn't taken for spacing" {
  var rig = Rig.new(settings)
  for count in 0..80 { rig.turn(1, scaled(10ms, 1.005.powi(count))) }
  expect is_spaced_as(rig.encoder.spacing(), [1.0; 8], tolerance: 0.001)
}

test "a steady change of pace is taken out exactly" {
  var rig = Rig.new(Settings { counts_per_turn: 4 })
  for count in 0..9 { rig.turn(1, 100ms + count * 1ms) }
  expect is_spaced_as(rig.encoder.spacing(), [1.0; 4])
}

test "nothing is learned from an unsteady hand" {
  var rig = Rig.new(settings), rng = random.new(1)
  for _ in 0..800 { rig.turn(1, 10ms + rng.below(20_000) * 1us) }
  expect rig.encoder.spacing() is none
}

test "one hesitation in a long turn isn't taken for a wide gap" {
  var rig = Rig.new(Settings { counts_per_turn: 400 })
  rig.turn(600, 1ms)
  rig.turn(1, each(3ms, 5ms))  // Only the longer one is a pause.
  rig.turn(1200, 1ms)
  expect is_spaced_as(rig.encoder.spacing(), [1.0; 400])
}

test "one slow patch is learned as spacing, if its turn is alike enough to the one before" {
  var rig = Rig.new(Settings { counts_per_turn: 1000 }), speeds = List<F64>()
  for (counts, each_takes) in [(1881, 1ms), (100, 1450us), (20, 1ms), (1, 2s)] {
    rig.turn(counts, each_takes)
  }

  for _ in 0..1000 {
    rig.turn(1, 1ms)
    speeds.push(rig.reading().speed.round())
  }

  expect speeds.min() == 943.0 and speeds.max() == 1352.0
}

test "an error or a misplaced index starts the learning again" {
  var rig = Rig.new(settings)
  rig.encoder.index_pulse()
  spin(edit rig, uneven, 24, 10ms)
  rig.encoder.index_pulse()
  expect rig.encoder.spacing() is not none

  skipped = each(2, 4)
  rig.jump(skipped, after: 10ms)
  spin(edit rig, uneven, 8 - skipped, 10ms)
  if skipped == 4 { rig.encoder.index_pulse() }
  expect rig.encoder.spacing() is none

  spin(edit rig, uneven, 17, 10ms)
  expect is_spaced_as(rig.encoder.spacing(), uneven[skipped..] + uneven[..skipped])
}

test "an index that shows a count was gained makes it forget the spacing" {
  var rig = Rig.new(Settings { counts_per_turn: 8 })
  rig.encoder.index_pulse()
  spin(edit rig, uneven, 24, 10ms)
  expect rig.encoder.index_pulse() == 0 and is_spaced_as(rig.encoder.spacing(), uneven)

  rig.jump(1, after: 13ms)
  expect rig.encoder.index_pulse() == -1
  expect rig.reading().position == 25 and rig.reading().lost_counts == -1
  expect rig.encoder.spacing() is none
}

test "either encoder forgets the spacing just if an index is out by more than the tolerance" {
  index_tolerance = each(0, 1)
  way = each(1, -1)
  lost = each(-3..=4)
  var rig = DualRig.new(Settings { ..settings, index_tolerance })
  rig.index_pulse()
  rig.turn(24 * way - lost, 10ms)
  rig.index_pulse()
  for spacing in [rig.lines.encoder.spacing(), rig.counter.encoder.spacing()] {
    expect (spacing is none) == (lost.abs() > index_tolerance)
  }
}

test "the spacing recovers from a loss that nothing reported" {
  var rig = Rig.new(settings)
  spin(edit rig, uneven, 8000, 10ms)
  rig.jump(4, after: 34ms)
  spin(edit rig, uneven, 400, 10ms)
  expect is_spaced_as(rig.encoder.spacing(), uneven[4..] + uneven[..4], tolerance: 0.01)
}

test "nothing is learned if that's turned off, or the timestamps are too coarse" {
  var rig = Rig.new(
    each(Settings { ..settings, learns_spacing: false }, Settings { ..settings, resolution: 1ms })
  )
  spin(edit rig, uneven, 80, 10ms)
  expect rig.encoder.spacing() is none
}

test "a counter that's read often enough teaches the spacing" {
  var encoder = CounterEncoder.new(settings, 10, 0s, 0), now = 0s
  for shaft in 0..17 {
    now += scaled(100ms, uneven[shaft % 8])
    encoder.update(now - 1ms, shaft % 10)
    encoder.update(now, (shaft + 1) % 10)
  }

  expect is_spaced_as(encoder.spacing(), uneven)
}

test "snapshots in step with the shaft aren't taken for spacing" {
  // The counts seem to take 3ms and 2ms by turns, and the same ones do so in every turn.
  var encoder = CounterEncoder.new(settings, 65_536, 0s, 0)
  for tick in 1..1000 { encoder.update(tick * 1ms, tick * 2 / 5) }
  expect encoder.spacing() is none
}

test "a counter that moves by several counts at once teaches no spacing" {
  // Each jump is well timed, but nothing shows how its time was shared among its gaps.
  counts = each(2, 3, -2)
  var rig = CounterRig.new(settings)
  for jump in 0..80 {
    rig.watched_jump(counts, after: scaled(100ms, uneven[jump % 8]))
  }

  expect rig.encoder.spacing() is none
}

test "what's learned takes the ripple out of snapshots of several counts" {
  way = each(1, -1)
  counts = each(2, 3, 5, 8, 11)
  var rig = CounterRig.new(settings)
  for _ in 0..17 {
    rig.watched_jump(1, after: scaled(10ms, uneven[rig.shaft % 8]))
  }

  rig.jump(2 * way, after: 10ms)
  for _ in 0..16 {
    // Each snapshot is taken just as the shaft leaves the last of these gaps.
    gaps = List.filled_by(counts, passed => uneven[(rig.shaft + passed * way).floor_mod(8)])
    rig.jump(counts * way, after: scaled(50ms, gaps.sum()))
    expect rig.reading().speed.is_near(F64(20 * way), 1e-6)
  }

  expect is_spaced_as(rig.encoder.spacing(), uneven)
}

// Makes one turn of two gaps that take 200ms together, and returns the first gap's learned width.
fn width_after_turn(edit rig: Rig, first_gap: Duration) -> F64? {
  rig.jump(1, after: 200ms - first_gap)
  rig.jump(1, after: first_gap)
  (try rig.encoder.spacing())[0]
}

test "the first eight turns weigh the same, and each later one weighs an eighth" {
  var rig = Rig.new(Settings { counts_per_turn: 2 })
  rig.jump(1, after: 100ms)
  expect width_after_turn(edit rig, 100ms) is none

  // The first turn that's learned makes the gap 1.04 counts wide, and the next seven make it 1.
  expect width_after_turn(edit rig, 104ms) is some(first) and first.is_near(1.04, 1e-9)
  var excess = 0.04
  for turns in 2..=24 {
    excess = if turns <= 8 { 0.04 / F64(turns) } else { excess * 7.0 / 8.0 }
    expect width_after_turn(edit rig, 100ms) is some(width) and width.is_near(1.0 + excess, 1e-9)
  }
}

// Whether anything is learned from a turn whose gaps take `even` each, and then one that's changed.
fn learns_from(even: Duration, changed: [Duration]) -> Bool {
  var rig = Rig.new(Settings { counts_per_turn: changed.size })
  rig.turn(changed.size + 1, even)
  for time in changed { rig.jump(1, after: time) }
  rig.encoder.spacing() is not none
}

test "two turns may differ by 5% of a turn in all, and no more" {
  expect learns_from(100ms, [104_990us, 95_010us])
  expect not learns_from(100ms, [105_010us, 94_990us])
}

test "a gap may take 1.5 times as long in either turn as in the other, and no more" {
  others = List.filled(39, 30ms)
  expect learns_from(30ms, others + [44_990us]) and learns_from(30ms, others + [20_010us])
  expect not learns_from(30ms, others + [45_010us]) and not learns_from(30ms, others + [19_990us])
}

test "a gap has to last 20 times the resolution, and less than the timeout" {
  expect learns_from(20us, [20us, 20us]) and not learns_from(19us, [19us, 19us])
  expect learns_from(1s - 1us, [1s - 1us, 1s - 1us]) and not learns_from(1s, [1s, 1s])
}

test "two turns that are alike teach nothing if there's a stop or a turn round between them" {
  var rig = Rig.new(settings)
  rig.turn(each(9, 13), 10ms)
  way = each(1, -1)
  if way == 1 { rig.jump(1, after: 1s) } else { rig.turn(-2, 10ms) }

  rig.turn(15 * way, 10ms)
  expect rig.encoder.spacing() is none

  rig.turn(way, 10ms)
  expect rig.encoder.spacing() is not none
}

test "a counter's gap teaches nothing if either end of it went unwatched for too long" {
  unwatched = each(5ms, 5001us)
  late_count = each(0, 16)
  var rig = CounterRig.new(settings)
  for count in 0..17 {
    blind_time = if count == late_count { unwatched } else { 0s }
    rig.jump(0, after: 100ms - blind_time)
    rig.jump(1, after: blind_time)
  }

  expect (rig.encoder.spacing() is not none) == (unwatched == 5ms)
}
