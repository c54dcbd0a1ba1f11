// What the index pulses report, in terms of the calls that a user makes.
part of proved

// The shaft has really made `turns` turns between the first index pulse and a later one. If the
// position and the lost counts miss that by under half a turn, the later pulse reports exactly what
// they miss it by, unless that's within the tolerance. So with nothing lost, it reports nothing.
spec fn finds_loss(first: IndexPulse, later: IndexPulse, turns: Int, settings: Settings) -> Bool {
  shaft = first.before.position + first.offset + turns * settings.counts_per_turn
  missing = shaft - (later.before.position + later.offset + later.before.lost_counts)
  if -settings.counts_per_turn < 2 * missing < settings.counts_per_turn {
    later.reported == if missing.abs() > settings.index_tolerance { missing } else { 0 }
  } else {
    true
  }
}

// Whether the totals took up what the pulse reported, and the position was left alone.
spec fn is_added_up(pulse: IndexPulse) -> Bool {
  pulse.after.lost_counts == pulse.before.lost_counts + pulse.reported
    and pulse.after.index_mismatches == pulse.before.index_mismatches + Int(pulse.reported != 0)
    and pulse.after.position == pulse.before.position
}

spec fn finds_nothing(pulse: IndexPulse) -> Bool {
  pulse.reported == 0 and pulse.after.lost_counts == 0 and pulse.after.index_mismatches == 0
}

// Starts an encoder, and passes in some samples, the first index pulse, anything at all, and one
// more index pulse. It only fails if one of those two pulses is refused.
pub fn index_on_lines(
  settings: Settings,
  start: Duration,
  lines: Lines,
  lead_in: [(Duration, Lines)],
  inputs: [LinesInput],
  turns: Int,
  now: Duration,
) -> (IndexPulse, IndexPulse) {
  claim if succeeds {
    finds_nothing(result.0)
      and finds_loss(result.0, result.1, turns, settings)
      and is_added_up(result.1)
  }

  var encoder = QuadratureEncoder.new(settings, start, lines)
  for (time, next) in lead_in {
    _ = encoder.update(time, next) catch _ { continue }
  }

  first = pulse_on_lines(edit encoder, now)
  for input in inputs {
    invariant is_same_hardware(encoder.tracker.settings, settings)
    invariant encoder.tracker.index.is_anchored_at(first.before.position, settings)

    _ = pass_to_lines(edit encoder, input, now) catch _ { continue }
  }

  spec checked = encoder.tracker.index
  later = pulse_on_lines(edit encoder, now)
  proof anchor_finds_loss(checked, encoder.tracker.index, first, later, turns, settings)
  (first, later)
}

// The same holds for a counter, with the counts that it latched at those two pulses.
pub fn index_on_counter(
  settings: Settings,
  modulus: Modulus,
  start: Duration,
  count: Int,
  lead_in: [(Duration, Int)],
  first_latched: Int,
  inputs: [CounterInput],
  later_latched: Int,
  turns: Int,
  now: Duration,
) -> (IndexPulse, IndexPulse) {
  claim if succeeds {
    finds_nothing(result.0)
      and finds_loss(result.0, result.1, turns, settings)
      and is_added_up(result.1)
  }

  var encoder = CounterEncoder.new(settings, modulus, start, count)
  for (time, next) in lead_in {
    _ = encoder.update(time, next) catch _ { continue }
  }

  first = pulse_on_counter(edit encoder, first_latched, now)
  spec anchor = first.before.position + first.offset
  for input in inputs {
    invariant is_same_hardware(encoder.tracker.settings, settings)
    invariant encoder.tracker.index.is_anchored_at(anchor, settings)

    _ = pass_to_counter(edit encoder, input, now) catch _ { continue }
  }

  spec checked = encoder.tracker.index
  later = pulse_on_counter(edit encoder, later_latched, now)
  proof anchor_finds_loss(checked, encoder.tracker.index, first, later, turns, settings)
  (first, later)
}

// Both encoders' proofs end in this arithmetic, which takes a long search among their other facts.
proof fn anchor_finds_loss(
  before: Index,
  after: Index,
  first: IndexPulse,
  later: IndexPulse,
  turns: Int,
  settings: Settings,
) {
  require before.is_anchored_at(first.before.position + first.offset, settings)
  require after.has_checked(before, later.before.position + later.offset, later.reported, settings)
  require later.before.lost_counts == before.lost_counts

  claim finds_loss(first, later, turns, settings)

  expected = first.before.position + first.offset - before.lost_counts
  counted = later.before.position + later.offset
  missing = expected + turns * settings.counts_per_turn - counted
  if -settings.counts_per_turn < 2 * missing < settings.counts_per_turn {
    index.finds_shortfall(expected, counted, turns, missing, settings.counts_per_turn)
  }
}
