// Turns an encoder's pulses into exact travel and smooth speed.
//
// The package reads no clock and no pins. Each time is a Duration since any origin that you like,
// such as `Clock.monotonic() - started`.

pub module

// This covers the modules in core/ too.
must not panic

import ./core/method
import ./core/pulse
import ./core/quadrature
import ./core/settings as options { Tuning }
import ./core/tracker { Tracker }
import ./core/wrapping

pub type Direction = pulse.Direction
pub type Interval = options.Interval
pub type Lines = quadrature.Lines
pub type Method = method.Method
pub type Modulus = wrapping.Modulus
pub type Problem = tracker.Problem
pub type Reading = tracker.Reading
pub type Settings = options.Settings
pub type TimeConstant = options.TimeConstant

// Follows an encoder by its two signal lines. Every change of a line is one count.
pub type QuadratureEncoder { internal readonly lines: Lines, internal readonly tracker: Tracker }

// Starts at position 0, with the lines as they are at the given time.
pub fn QuadratureEncoder.new(
  settings: Settings,
  time: Duration,
  lines: Lines,
) -> QuadratureEncoder {
  QuadratureEncoder { lines, tracker: Tracker.new(settings, time) }
}

// Takes the state of the lines, either when one changes or by polling. Returns the counts moved,
// which is 1, -1 or 0, or none if both lines changed at once, which is counted as an error.
pub fn QuadratureEncoder.update(edit self, time: Duration, lines: Lines) -> ignorable Int?
    fails Problem {
  claim succeeds == (old @tracker).accepts(time, quadrature.counts_between(old @lines, lines))
  claim if succeeds {
    result == quadrature.counts_between(old @lines, lines) and @lines == lines
  }

  claim if succeeds {
    @tracker.has_counted(old @tracker, result) and @tracker.sampled_at == time
  } else {
    identical(self, old self)
  }

  claim @tracker.index == old @tracker.index

  counts = quadrature.counts_between(@lines, lines)
  @tracker.update(time, counts, quiet_until: time)
  @lines = lines
  counts
}

// Takes a once-per-turn pulse at the present position, and returns the counts that it shows to be
// newly lost. The first one sets home, which is where the others are expected. If the index rises
// with a count, pass that count in first, or allow for it in `index_tolerance`.
pub fn QuadratureEncoder.index_pulse(edit self) -> ignorable Int fails Problem {
  claim if succeeds { @tracker.has_counted(old @tracker, 0) } else { identical(self, old self) }
  claim if succeeds { @tracker.has_checked(old @tracker, 0, result) }
  claim if (old @tracker).accepts_index(0) { succeeds }

  @tracker.index_pulse(offset: 0)
}

// Has the next index pulse move home by whole turns to be nearest it. Until then, `turns` is none.
pub fn QuadratureEncoder.rehome(edit self) {
  claim @tracker.has_counted(old @tracker, 0) and @tracker.index == old @tracker.index

  @tracker.rehome()
}

// Changes these three settings, and goes on from the same position, home, spacing and speed.
// A shorter timeout or window shows in a reading at once, and a longer one from the next count.
pub fn QuadratureEncoder.retune(
  edit self,
  stop_timeout: Interval,
  window: Interval,
  smoothing: TimeConstant,
) {
  claim @tracker.is_retuned_from(old @tracker, Tuning { stop_timeout, window, smoothing })
  claim if @tracker.settings == old @tracker.settings { identical(self, old self) }

  @tracker.retune(Tuning { stop_timeout, window, smoothing })
}

// Returns the position and the speed, taking it that the lines haven't changed since the last
// update.
pub fn QuadratureEncoder.reading(self, now: Duration) -> Reading {
  claim @tracker.has_totals_of(result)

  @tracker.reading(now, quiet_until: now)
}

// Returns the width of each gap between marks, in counts, or none if no spacing is in use.
// Item n is for the positions that are n more than a whole number of turns.
pub fn QuadratureEncoder.spacing(self) -> List<F64>? { @tracker.spacing() }

// Returns the spacing with item n for angle n, so that it still fits after a power-up. It's none if
// there's no spacing, the angle is unknown or `index_tolerance` is above 0.
pub fn QuadratureEncoder.save_spacing(self) -> List<F64>? { @tracker.save_spacing() }

// Takes a spacing with item n for angle n, to use in place of learning whenever the angle is known.
// It needs `counts_per_turn` finite widths above 0 that add up to a turn, to within 0.1%, and an
// `index_tolerance` of 0.
pub fn QuadratureEncoder.load_spacing(edit self, widths: [F64]) fails Problem {
  claim @tracker.has_counted(old @tracker, 0) and @tracker.index == old @tracker.index
  claim if fails { identical(self, old self) }

  @tracker.load_spacing(widths)
}

// Follows an encoder by snapshots of a counter that runs from 0 to `modulus - 1` and wraps around.
// Take them often enough that it moves by less than half of that range from one to the next.
// For an unbroken speed, `stop_timeout` has to cover the time between them plus that of one count.
pub type CounterEncoder {
  internal readonly modulus: Modulus,
  internal readonly count: Int,
  internal readonly tracker: Tracker,
} where 0 <= count < modulus

// Starts at position 0, with the counter as it is at the given time.
pub fn CounterEncoder.new(
  settings: Settings,
  modulus: Modulus,
  time: Duration,
  count: Int,
) -> CounterEncoder fails Problem {
  check_count(count, modulus)
  CounterEncoder { modulus, count, tracker: Tracker.new(settings, time) }
}

// Takes a snapshot. Returns the counts moved, or none if the counter moved by exactly half its
// range, which is counted as an error.
pub fn CounterEncoder.update(edit self, time: Duration, count: Int) -> ignorable Int?
    fails Problem {
  claim succeeds
    == (0 <= count < @modulus
      and (old @tracker).accepts(time, wrapping.counts_between(old @count, count, @modulus)))
  claim if succeeds {
    @count == count and result == wrapping.counts_between(old @count, count, @modulus)
  }

  claim if succeeds {
    @tracker.has_counted(old @tracker, result) and @tracker.sampled_at == time
  } else {
    identical(self, old self)
  }

  claim @tracker.index == old @tracker.index

  check_count(count, @modulus)
  counts = wrapping.counts_between(@count, count, @modulus)
  @tracker.update(time, counts, quiet_until: @tracker.sampled_at)
  @count = count
  counts
}

// Takes the count that the hardware latched at a once-per-turn pulse, which has to be less than
// half the counter's range from the latest snapshot. Returns the counts that it shows to be newly
// lost.
pub fn CounterEncoder.index_pulse(edit self, count: Int) -> ignorable Int fails Problem {
  claim if succeeds { @tracker.has_counted(old @tracker, 0) } else { identical(self, old self) }
  claim if 0 <= count < @modulus
      and wrapping.counts_between(@count, count, @modulus) is some(moved) {
    if succeeds {
      @tracker.has_checked(old @tracker, moved, result)
    } else {
      not (old @tracker).accepts_index(moved)
    }
  } else {
    fails
  }

  check_count(count, @modulus)
  offset = wrapping.counts_between(@count, count, @modulus) else fail :ambiguous_index
  @tracker.index_pulse(offset)
}

// Has the next index pulse move home by whole turns to be nearest it. Until then, `turns` is none.
pub fn CounterEncoder.rehome(edit self) {
  claim @tracker.has_counted(old @tracker, 0) and @tracker.index == old @tracker.index

  @tracker.rehome()
}

// Changes these three settings, and goes on from the same position, home, spacing and speed.
// A shorter timeout or window shows in a reading at once, and a longer one from the next count.
pub fn CounterEncoder.retune(
  edit self,
  stop_timeout: Interval,
  window: Interval,
  smoothing: TimeConstant,
) {
  claim @tracker.is_retuned_from(old @tracker, Tuning { stop_timeout, window, smoothing })
  claim if @tracker.settings == old @tracker.settings { identical(self, old self) }

  @tracker.retune(Tuning { stop_timeout, window, smoothing })
}

// Returns the position and the speed. Nothing is known of the time since the last snapshot, so the
// speed is held from then until the stopping timeout.
pub fn CounterEncoder.reading(self, now: Duration) -> Reading {
  claim @tracker.has_totals_of(result)

  @tracker.reading(now, quiet_until: @tracker.sampled_at)
}

// Returns the width of each gap between marks, in counts, or none if no spacing is in use.
// Item n is for the positions that are n more than a whole number of turns.
pub fn CounterEncoder.spacing(self) -> List<F64>? { @tracker.spacing() }

// Returns the spacing with item n for angle n, so that it still fits after a power-up. It's none if
// there's no spacing, the angle is unknown or `index_tolerance` is above 0.
pub fn CounterEncoder.save_spacing(self) -> List<F64>? { @tracker.save_spacing() }

// Takes a spacing with item n for angle n, to use in place of learning whenever the angle is known.
// It needs `counts_per_turn` finite widths above 0 that add up to a turn, to within 0.1%, and an
// `index_tolerance` of 0.
pub fn CounterEncoder.load_spacing(edit self, widths: [F64]) fails Problem {
  claim @tracker.has_counted(old @tracker, 0) and @tracker.index == old @tracker.index
  claim if fails { identical(self, old self) }

  @tracker.load_spacing(widths)
}

// A count outside the range means that the modulus is wrong, and then so would every wrap be.
fn check_count(count: Int, modulus: Modulus) fails Problem {
  claim succeeds == (0 <= count < modulus)

  if count < 0 or count >= modulus { fail :count_out_of_range }
}
