// The package's rules over whole histories of calls, in terms of what a user reads. Each part under
// proofs/ has one subject, and this file has what they share. It's only here for its proofs, and
// users can't import it.

part proofs/homing, proofs/loading, proofs/lost_counts, proofs/moving, proofs/position
part proofs/retuning, proofs/waiting

import ./core/index { Index }
import ./core/settings { Tuning }
import ./core/speed { has_faded }
import ./core/tracker { Tracker }
import ./core/wrapping
import ./tachometer {
  CounterEncoder, Interval, Lines, Modulus, QuadratureEncoder, Reading, Settings,
}

// Where the shaft really was when a sample was taken.
pub data Sample { time: Duration, shaft: Int }

// Two square waves with a period of four counts, the second a count behind the first.
fn lines_at(shaft: Int) -> Lines {
  Lines { a: shaft.floor_mod(4) is 1 | 2, b: shaft.floor_mod(4) is 2 | 3 }
}

// Anything that a user can pass in, valid or not.
pub type LinesInput = sample(Duration, Lines) | index | rehome | retune(Tuning) | load(List<F64>)

pub type CounterInput =
  | sample(Duration, Int)
  | index(Int)
  | rehome
  | retune(Tuning)
  | load(List<F64>)

// What came of an input that was accepted.
type Outcome = sampled(Int?) | indexed(IndexPulse) | rehomed | retuned(Tuning) | loaded

// Makes the call that an input stands for, and fails if that's refused. Every history goes through
// this or `pass_to_counter`, so a new call that's added to them is covered by all the claims.
fn pass_to_lines(edit encoder: QuadratureEncoder, input: LinesInput, now: Duration) -> Outcome {
  match input {
    :sample(time, lines) => :sampled(encoder.update(time, lines))
    :index => :indexed(pulse_on_lines(edit encoder, now))
    :rehome => {
      encoder.rehome()
      :rehomed
    }
    :retune(to) => {
      encoder.retune(to.stop_timeout, to.window, to.smoothing)
      :retuned(to)
    }
    :load(widths) => {
      encoder.load_spacing(widths)
      :loaded
    }
  }
}

fn pass_to_counter(edit encoder: CounterEncoder, input: CounterInput, now: Duration) -> Outcome {
  match input {
    :sample(time, count) => :sampled(encoder.update(time, count))
    :index(latched) => :indexed(pulse_on_counter(edit encoder, latched, now))
    :rehome => {
      encoder.rehome()
      :rehomed
    }
    :retune(to) => {
      encoder.retune(to.stop_timeout, to.window, to.smoothing)
      :retuned(to)
    }
    :load(widths) => {
      encoder.load_spacing(widths)
      :loaded
    }
  }
}

// Whether two settings differ only in what can be retuned.
spec fn is_same_hardware(a: Settings, b: Settings) -> Bool {
  a == Settings { ..b, stop_timeout: a.stop_timeout, window: a.window, smoothing: a.smoothing }
}

// What a user sees of an index pulse, which came `offset` counts forward of the position.
pub data IndexPulse { before: Reading, offset: Int, reported: Int, after: Reading }

fn pulse_on_lines(edit encoder: QuadratureEncoder, now: Duration) -> IndexPulse {
  before = encoder.reading(now)
  reported = encoder.index_pulse()
  IndexPulse { before, offset: 0, reported, after: encoder.reading(now) }
}

fn pulse_on_counter(edit encoder: CounterEncoder, latched: Int, now: Duration) -> IndexPulse {
  before = encoder.reading(now)
  reported = encoder.index_pulse(latched)
  offset = wrapping.counts_between(encoder.count, latched, encoder.modulus) else never
  IndexPulse { before, offset, reported, after: encoder.reading(now) }
}

// All that a user can see of an encoder at one moment.
pub data View { reading: Reading, spacing: List<F64>?, saved: List<F64>? }

fn view_of_lines(encoder: QuadratureEncoder, now: Duration) -> View {
  View { reading: encoder.reading(now), spacing: encoder.spacing(), saved: encoder.save_spacing() }
}

fn view_of_counter(encoder: CounterEncoder, now: Duration) -> View {
  View { reading: encoder.reading(now), spacing: encoder.spacing(), saved: encoder.save_spacing() }
}
