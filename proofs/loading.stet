// What becomes of a loaded spacing, in terms of the calls that a user makes.
part of proved

// While the angle is known, saving gives the loaded list, scaled to a turn, and the gap that the
// shaft is in has the width that was loaded for that angle. Otherwise saving gives none.
spec fn is_lined_up(seen: View, loaded: [F64]) -> Bool {
  angle = seen.reading.angle else return seen.saved is none
  saved = seen.saved else return false
  spacing = seen.spacing else return false
  saved.size == spacing.size == loaded.size
    and 0 <= angle < saved.size
    and identical(spacing[seen.reading.position.floor_mod(loaded.size)], saved[angle])
    and every gap in 0..loaded.size {
      identical(saved[gap], loaded[gap] * (F64(loaded.size) / loaded.sum()))
    }
}

// Starting from any state, loads a spacing and passes in any inputs. Returns none if one of them
// loads another.
pub fn load_on_lines(
  edit encoder: QuadratureEncoder,
  widths: [F64],
  inputs: [LinesInput],
  now: Duration,
) -> View? {
  claim if succeeds and result is some(seen) { is_lined_up(seen, widths) }

  encoder.load_spacing(widths)
  spec loaded = encoder.tracker
  for input in inputs {
    invariant identical(encoder.tracker.loaded, loaded.loaded)

    outcome = pass_to_lines(edit encoder, input, now) catch _ { continue }
    if outcome is :loaded { return none }
  }

  view_of_lines(encoder, now)
}

// The same holds for a counter.
pub fn load_on_counter(
  edit encoder: CounterEncoder,
  widths: [F64],
  inputs: [CounterInput],
  now: Duration,
) -> View? {
  claim if succeeds and result is some(seen) { is_lined_up(seen, widths) }

  encoder.load_spacing(widths)
  spec loaded = encoder.tracker
  for input in inputs {
    invariant identical(encoder.tracker.loaded, loaded.loaded)

    outcome = pass_to_counter(edit encoder, input, now) catch _ { continue }
    if outcome is :loaded { return none }
  }

  view_of_counter(encoder, now)
}

// While the angle is unknown, a sample is measured and learned from just as if nothing had been
// loaded. Both encoders leave that to the tracker.
pub fn is_kept_aside(
  tracker: Tracker,
  widths: [F64],
  time: Duration,
  counts: Int?,
  quiet_until: Duration,
) -> ProofOnly<Bool> {
  proved require tracker.sampled_at <= quiet_until <= time
  proved require tracker.reading(time, time).angle is none

  claim if succeeds { result }

  var plain = copy tracker, loaded = copy tracker
  loaded.load_spacing(widths)
  plain.update(time, counts, quiet_until)
  loaded.update(time, counts, quiet_until)
  proof_only(
    identical(loaded.speedometer, plain.speedometer) and identical(loaded.learned, plain.learned)
  )
}
