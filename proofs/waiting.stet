// What becomes of the speed while no pulse arrives, in terms of the calls that a user makes.
part of proved

fn shorter(a: Tuning, b: Tuning) -> Tuning {
  Tuning {
    stop_timeout: min(a.stop_timeout, b.stop_timeout),
    window: min(a.window, b.window),
    smoothing: min(a.smoothing, b.smoothing),
  }
}

// The reading at the end of a stretch with no pulse, and the shortest values that were in use in
// it.
pub data Wait { reading: Reading, shortest: Tuning }

// Starting from any state, passes in the inputs. Unless one of them is a pulse, the speed is then
// no higher than it was, and is zero if any stopping timeout that was in use has gone by.
pub fn wait_on_lines(
  edit encoder: QuadratureEncoder,
  inputs: [LinesInput],
  now: Duration,
  later: Duration,
) -> Wait? {
  proved require now <= later

  claim if result is some(wait) {
    has_faded((old encoder).reading(now).speed, to: wait.reading.speed)
  }

  claim if result is some(wait) and is_timed_out(old encoder.tracker, wait.shortest, later) {
    wait.reading.speed == 0.0 and wait.reading.method is none
  }

  claim if result is some(wait) {
    has_only_waited(old encoder.tracker, encoder.tracker, wait.shortest)
      and identical(wait.reading, encoder.reading(later))
  }

  var shortest = Tuning.of(encoder.tracker.settings)
  for input in inputs {
    // Without a pulse, only a cut in those values changes what the speed is worked out from.
    invariant has_only_waited(old encoder.tracker, encoder.tracker, shortest)

    outcome = pass_to_lines(edit encoder, input, now) catch _ { continue }
    if is_pulse(outcome) { return none }
    if outcome is :retuned(to) { shortest = shorter(shortest, to) }
  }

  spec from = max(now, old encoder.tracker.sampled_at)
  spec to = max(later, encoder.tracker.sampled_at)
  proof speed.never_rises(encoder.tracker.speedometer, from, from, to, to)
  Wait { reading: encoder.reading(later), shortest }
}

// The same holds for a counter.
pub fn wait_on_counter(
  edit encoder: CounterEncoder,
  inputs: [CounterInput],
  now: Duration,
  later: Duration,
) -> Wait? {
  proved require now <= later

  claim if result is some(wait) {
    has_faded((old encoder).reading(now).speed, to: wait.reading.speed)
  }

  claim if result is some(wait) and is_timed_out(old encoder.tracker, wait.shortest, later) {
    wait.reading.speed == 0.0 and wait.reading.method is none
  }

  claim if result is some(wait) {
    has_only_waited(old encoder.tracker, encoder.tracker, wait.shortest)
      and identical(wait.reading, encoder.reading(later))
  }

  var shortest = Tuning.of(encoder.tracker.settings)
  for input in inputs {
    invariant has_only_waited(old encoder.tracker, encoder.tracker, shortest)

    outcome = pass_to_counter(edit encoder, input, now) catch _ { continue }
    if is_pulse(outcome) { return none }
    if outcome is :retuned(to) { shortest = shorter(shortest, to) }
  }

  spec from = old encoder.tracker.sampled_at
  spec to = encoder.tracker.sampled_at
  proof speed.never_rises(encoder.tracker.speedometer, max(now, from), from, max(later, to), to)
  Wait { reading: encoder.reading(later), shortest }
}

fn is_pulse(outcome: Outcome) -> Bool { outcome is :sampled(some(moved)) and moved != 0 }

spec fn is_timed_out(tracker: Tracker, shortest: Tuning, now: Duration) -> Bool {
  now - tracker.sampled_at >= shortest.stop_timeout
}

spec fn has_only_waited(before: Tracker, after: Tracker, shortest: Tuning) -> Bool {
  after.speedometer.is_cut_from(before.speedometer, shortest)
    and shortest.stop_timeout <= min(before.settings.stop_timeout, after.settings.stop_timeout)
    and shortest.window <= min(before.settings.window, after.settings.window)
    and after.direction == before.direction
    and is_same_hardware(after.settings, before.settings)
    and after.sampled_at >= before.sampled_at
}
