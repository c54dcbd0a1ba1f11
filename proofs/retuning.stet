// What retuning leaves alone, in terms of the calls that a user makes.
part of proved

// Whether two moments look the same, apart from the speed and its method.
spec fn is_same_but_speed(before: View, after: View) -> Bool {
  identical(after.reading, Reading {
    ..before.reading,
    speed: after.reading.speed,
    method: after.reading.method,
  })
    and identical(after.spacing, before.spacing)
    and identical(after.saved, before.saved)
}

// Starting from any state, retunes an encoder, and returns what's seen before and after.
pub fn retune_lines(edit encoder: QuadratureEncoder, to: Tuning, now: Duration) -> (View, View) {
  claim is_same_but_speed(result.0, result.1) and encoder.lines == old encoder.lines

  before = view_of_lines(encoder, now)
  encoder.retune(to.stop_timeout, to.window, to.smoothing)
  (before, view_of_lines(encoder, now))
}

// The same holds for a counter.
pub fn retune_counter(edit encoder: CounterEncoder, to: Tuning, now: Duration) -> (View, View) {
  claim is_same_but_speed(result.0, result.1) and encoder.count == old encoder.count

  before = view_of_counter(encoder, now)
  encoder.retune(to.stop_timeout, to.window, to.smoothing)
  (before, view_of_counter(encoder, now))
}
