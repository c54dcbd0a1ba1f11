// Times both kinds of encoder on 50 million samples, with a small turn and a very large one.
import tachometer { CounterEncoder, Lines, QuadratureEncoder, Reading, Settings }

const samples = 50_000_000

// This is slow enough for the spacing to be learned in every turn, which is the most work.
const interval = 25us

fn follow_lines(settings: Settings) -> Reading {
  var encoder = QuadratureEncoder.new(settings, 0s, Lines { a: false, b: false })
  for n in 1..=samples {
    encoder.update(n * interval, Lines { a: n % 4 is 1 | 2, b: n % 4 is 2 | 3 })
  }

  encoder.reading(samples * interval)
}

fn follow_counter(settings: Settings) -> Reading {
  var encoder = CounterEncoder.new(settings, 65_536, 0s, 0)
  for n in 1..=samples { encoder.update(n * interval, n * 999 % 65_536) }
  encoder.reading(samples * interval)
}

fn report(name: Str, follow: fn() -> Reading fails tachometer.Problem) {
  started = Clock.monotonic()
  reading = follow()
  nanos = (Clock.monotonic() - started).micros() * 1000 / samples
  Console.print("{name}: {nanos} ns a sample, to {reading.position} at {reading.speed.to_fixed(1)}")
}

fn main() {
  for counts_per_turn in [4096, 1 << 23] {
    report("lines, {counts_per_turn} a turn", () => follow_lines(Settings { counts_per_turn }))
    report("counter, {counts_per_turn} a turn", () => follow_counter(Settings { counts_per_turn }))
  }
}
