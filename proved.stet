// The package's rules over whole histories of calls, in terms of what a user reads. This file is
// only here for its proofs, and users can't import it.

part proofs/homing, proofs/loading, proofs/lost_counts, proofs/moving, proofs/retuning

import ./core/index { Index }
import ./core/settings { Tuning }
import ./core/speed { has_faded }
import ./core/tracker { Tracker }
import ./core/wrapping
import ./tachometer {
  CounterEncoder, Interval, Lines, Modulus, QuadratureEncoder, Reading, Settings,
}

// Where the shaft really was when a sample was taken.
pub data Sample { time: Duration, shaft: Int }

// Whether the samples are in order, and each is less than half a period from the one before.
spec fn is_followable(samples: [Sample], period: Int) -> Bool {
  samples.size > 0 and every i in 1..samples.size {
    samples[i - 1].time <= samples[i].time
      and -period < 2 * (samples[i].shaft - samples[i - 1].shaft) < period
  }
}

spec fn is_exact(reading: Reading, from: Sample, to: Sample) -> Bool {
  reading.position == to.shaft - from.shaft and reading.errors == 0
}

// Two square waves with a period of four counts, the second a count behind the first.
fn lines_at(shaft: Int) -> Lines {
  Lines { a: shaft.floor_mod(4) is 1 | 2, b: shaft.floor_mod(4) is 2 | 3 }
}

// Whatever path the shaft takes, the position only depends on where it ends. So steps forward and
// back cancel exactly.
pub fn follow_lines(settings: Settings, samples: [Sample], now: Duration) -> Reading {
  proved require is_followable(samples, period: 4)

  claim succeeds and is_exact(result, samples[0], samples[samples.size - 1])

  var encoder = QuadratureEncoder.new(settings, samples[0].time, lines_at(samples[0].shaft))
  for i in 1..samples.size {
    invariant is_exact(encoder.reading(now), samples[0], samples[i - 1])
    invariant encoder.lines == lines_at(samples[i - 1].shaft)
    invariant encoder.tracker.sampled_at == samples[i - 1].time
    invariant -i < samples[i - 1].shaft - samples[0].shaft < i

    encoder.update(samples[i].time, lines_at(samples[i].shaft))
  }

  encoder.reading(now)
}

// The same holds for a counter, however often it wraps, as long as the travel fits in an Int.
pub fn follow_counter(
  settings: Settings,
  modulus: Modulus,
  samples: [Sample],
  now: Duration,
) -> Reading {
  proved require is_followable(samples, period: modulus)
  proved require every sample in samples {
    Int.min_value() <= sample.shaft - samples[0].shaft <= Int.max_value()
  }

  claim succeeds and is_exact(result, samples[0], samples[samples.size - 1])

  var encoder =
    CounterEncoder.new(settings, modulus, samples[0].time, samples[0].shaft.floor_mod(modulus))
  for i in 1..samples.size {
    invariant is_exact(encoder.reading(now), samples[0], samples[i - 1])
    invariant encoder.modulus == modulus
      and encoder.count == samples[i - 1].shaft.floor_mod(modulus)
    invariant encoder.tracker.sampled_at == samples[i - 1].time

    proof wrapping.finds_short_moves(samples[i - 1].shaft, samples[i].shaft, modulus)
    encoder.update(samples[i].time, samples[i].shaft.floor_mod(modulus))
  }

  encoder.reading(now)
}

// Anything that a user can pass in, valid or not.
pub type LinesInput = sample(Duration, Lines) | index | rehome | retune(Tuning) | load(List<F64>)

pub type CounterInput =
  | sample(Duration, Int)
  | index(Int)
  | rehome
  | retune(Tuning)
  | load(List<F64>)

// Whether two settings differ only in what can be retuned.
spec fn is_same_hardware(a: Settings, b: Settings) -> Bool {
  a == Settings { ..b, stop_timeout: a.stop_timeout, window: a.window, smoothing: a.smoothing }
}

fn shorter(a: Tuning, b: Tuning) -> Tuning {
  Tuning {
    stop_timeout: min(a.stop_timeout, b.stop_timeout),
    window: min(a.window, b.window),
    smoothing: min(a.smoothing, b.smoothing),
  }
}

// The reading at the end of a stretch with no pulse, and the shortest values that were in use in
// it.
pub data Wait { reading: Reading, shortest: Tuning }

// Starting from any state, passes in the inputs. Unless one of them is a pulse, the speed is then
// no higher than it was, and is zero if any stopping timeout that was in use has gone by.
pub fn wait_on_lines(
  edit encoder: QuadratureEncoder,
  inputs: [LinesInput],
  now: Duration,
  later: Duration,
) -> Wait? {
  proved require now <= later

  claim if result is some(wait) {
    has_faded((old encoder).reading(now).speed, to: wait.reading.speed)
  }

  claim if result is some(wait) and is_timed_out(old encoder.tracker, wait.shortest, later) {
    wait.reading.speed == 0.0 and wait.reading.method is none
  }

  claim if result is some(wait) {
    has_only_waited(old encoder.tracker, encoder.tracker, wait.shortest)
      and identical(wait.reading, encoder.reading(later))
  }

  var shortest = Tuning.of(encoder.tracker.settings)
  for input in inputs {
    // Without a pulse, only a cut in those values changes what the speed is worked out from.
    invariant has_only_waited(old encoder.tracker, encoder.tracker, shortest)

    match input {
      :sample(time, lines) => if is_pulse(encoder.update(time, lines) catch _ { continue }) {
        return none
      }
      :index => _ = encoder.index_pulse() catch _ { continue }
      :rehome => encoder.rehome()
      :retune(to) => {
        encoder.retune(to.stop_timeout, to.window, to.smoothing)
        shortest = shorter(shortest, to)
      }
      :load(widths) => encoder.load_spacing(widths) catch _ { continue }
    }
  }

  spec from = max(now, old encoder.tracker.sampled_at)
  spec to = max(later, encoder.tracker.sampled_at)
  proof speed.never_rises(encoder.tracker.speedometer, from, from, to, to)
  Wait { reading: encoder.reading(later), shortest }
}

// The same holds for a counter.
pub fn wait_on_counter(
  edit encoder: CounterEncoder,
  inputs: [CounterInput],
  now: Duration,
  later: Duration,
) -> Wait? {
  proved require now <= later

  claim if result is some(wait) {
    has_faded((old encoder).reading(now).speed, to: wait.reading.speed)
  }

  claim if result is some(wait) and is_timed_out(old encoder.tracker, wait.shortest, later) {
    wait.reading.speed == 0.0 and wait.reading.method is none
  }

  claim if result is some(wait) {
    has_only_waited(old encoder.tracker, encoder.tracker, wait.shortest)
      and identical(wait.reading, encoder.reading(later))
  }

  var shortest = Tuning.of(encoder.tracker.settings)
  for input in inputs {
    invariant has_only_waited(old encoder.tracker, encoder.tracker, shortest)

    match input {
      :sample(time, count) => if is_pulse(encoder.update(time, count) catch _ { continue }) {
        return none
      }
      :index(count) => _ = encoder.index_pulse(count) catch _ { continue }
      :rehome => encoder.rehome()
      :retune(to) => {
        encoder.retune(to.stop_timeout, to.window, to.smoothing)
        shortest = shorter(shortest, to)
      }
      :load(widths) => encoder.load_spacing(widths) catch _ { continue }
    }
  }

  spec from = old encoder.tracker.sampled_at
  spec to = encoder.tracker.sampled_at
  proof speed.never_rises(encoder.tracker.speedometer, max(now, from), from, max(later, to), to)
  Wait { reading: encoder.reading(later), shortest }
}

fn is_pulse(counts: Int?) -> Bool { counts is some(moved) and moved != 0 }

spec fn is_timed_out(tracker: Tracker, shortest: Tuning, now: Duration) -> Bool {
  now - tracker.sampled_at >= shortest.stop_timeout
}

spec fn has_only_waited(before: Tracker, after: Tracker, shortest: Tuning) -> Bool {
  after.speedometer.is_cut_from(before.speedometer, shortest)
    and shortest.stop_timeout <= min(before.settings.stop_timeout, after.settings.stop_timeout)
    and shortest.window <= min(before.settings.window, after.settings.window)
    and after.direction == before.direction
    and is_same_hardware(after.settings, before.settings)
    and after.sampled_at >= before.sampled_at
}

// Between two index pulses the shaft makes whole turns, of which the encoder counts all but `lost`.
// The second pulse reports exactly that, unless it's within the tolerance. With nothing lost, it
// reports nothing.
pub fn index_twice(
  edit index_check: Index,
  first: Int,
  second: Int,
  turns: Int,
  lost: Int,
  settings: Settings,
) -> Int? {
  proved require -settings.counts_per_turn < 2 * lost < settings.counts_per_turn
  proved require second == first + turns * settings.counts_per_turn - lost
  proved require if index_check.expected is some(place) {
    settings.index_tolerance == 0 and place < settings.counts_per_turn
  }

  claim if result is some(found) {
    found == if lost.abs() > settings.index_tolerance { lost } else { 0 }
  }

  // A pulse is only refused if a total is about to overflow.
  claim result is not none
    or (old index_check.lost_counts).abs() + settings.counts_per_turn > Int.max_value()
    or old index_check.mismatches + 2 > Int.max_value()

  _ = try index_check.update(first, settings)
  proof index.finds_shortfall(first, second, turns, lost, settings.counts_per_turn)
  index_check.update(second, settings)
}
