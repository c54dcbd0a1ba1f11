// The position is exact, in terms of the calls that a user makes.
part of proved

// Whether the samples are in order, and each is less than half a period from the one before.
spec fn is_followable(samples: [Sample], period: Int) -> Bool {
  samples.size > 0 and every i in 1..samples.size {
    samples[i - 1].time <= samples[i].time
      and -period < 2 * (samples[i].shaft - samples[i - 1].shaft) < period
  }
}

spec fn is_exact(reading: Reading, from: Sample, to: Sample) -> Bool {
  reading.position == to.shaft - from.shaft and reading.errors == 0
}

// Whatever path the shaft takes, the position only depends on where it ends. So steps forward and
// back cancel exactly.
pub fn follow_lines(settings: Settings, samples: [Sample], now: Duration) -> Reading {
  proved require is_followable(samples, period: 4)

  claim succeeds and is_exact(result, samples[0], samples[samples.size - 1])

  var encoder = QuadratureEncoder.new(settings, samples[0].time, lines_at(samples[0].shaft))
  for i in 1..samples.size {
    invariant is_exact(encoder.reading(now), samples[0], samples[i - 1])
    invariant encoder.lines == lines_at(samples[i - 1].shaft)
    invariant encoder.tracker.sampled_at == samples[i - 1].time
    invariant -i < samples[i - 1].shaft - samples[0].shaft < i

    encoder.update(samples[i].time, lines_at(samples[i].shaft))
  }

  encoder.reading(now)
}

// The same holds for a counter, however often it wraps, as long as the travel fits in an Int.
pub fn follow_counter(
  settings: Settings,
  modulus: Modulus,
  samples: [Sample],
  now: Duration,
) -> Reading {
  proved require is_followable(samples, period: modulus)
  proved require every sample in samples {
    Int.min_value() <= sample.shaft - samples[0].shaft <= Int.max_value()
  }

  claim succeeds and is_exact(result, samples[0], samples[samples.size - 1])

  var encoder =
    CounterEncoder.new(settings, modulus, samples[0].time, samples[0].shaft.floor_mod(modulus))
  for i in 1..samples.size {
    invariant is_exact(encoder.reading(now), samples[0], samples[i - 1])
    invariant encoder.modulus == modulus
      and encoder.count == samples[i - 1].shaft.floor_mod(modulus)
    invariant encoder.tracker.sampled_at == samples[i - 1].time

    proof wrapping.finds_short_moves(samples[i - 1].shaft, samples[i].shaft, modulus)
    encoder.update(samples[i].time, samples[i].shaft.floor_mod(modulus))
  }

  encoder.reading(now)
}
