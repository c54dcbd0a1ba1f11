// Tries settings and signals that no real encoder would give. None may cause a panic or a speed
// that isn't a number.
import tachometer { CounterEncoder, Modulus, Settings }
import ./signals { Rig }

// Generated Durations are mostly huge, so this spreads times over every scale, from 0 to 12 days.
data Wait { bits: Int where 0 <= it <= 40 }

fn Wait.time(self) -> Duration { ((1 << @bits) - 1) * 1us }

data Move { counts: Int where -2 <= it <= 2, after: Wait }

test "any signal on the lines gives a finite speed that fades to zero" (
  settings: Settings,
  moves: List<Move>,
  silence: Wait,
) {
  var rig = Rig.new(settings)
  for move in moves {
    rig.jump(move.counts, move.after.time())
    speed = rig.reading().speed
    expect speed.is_finite()
    expect rig.reading(after: silence.time()).speed.abs() <= speed.abs()
    if silence.time() >= settings.stop_timeout {
      expect rig.reading(after: silence.time()).speed == 0.0
    }
  }
}

test "any snapshots give a finite speed, or are refused" (
  settings: Settings,
  modulus: Modulus,
  start: Duration,
  snapshots: List<(Duration, Int)>,
) {
  var encoder = CounterEncoder.new(settings, modulus, start, 0)
  for (time, count) in snapshots.sorted() {
    before = encoder.reading(time)
    _ = encoder.update(time, count.floor_mod(modulus)) catch problem {
      expect problem == if time < start { :time_went_backward } else { :overflow }
      expect encoder.reading(time) == before
      continue
    }

    expect encoder.reading(time).speed.is_finite()
  }
}

// What's learned from three turns whose gaps take these times.
fn spacing_from(times: [Duration], way: Int) -> List<F64>? {
  var rig = Rig.new(Settings { counts_per_turn: times.size, stop_timeout: 1000h })
  for _ in 0..3 {
    for time in times { rig.jump(way, after: time) }
  }

  rig.encoder.spacing()
}

test "any spacing without a pause is learned as gaps that add up to a turn" (
  first: Wait,
  rest: List<Wait>,
  is_forward: Bool,
) {
  drawn = ([first] + rest).map(wait => wait.time() + 20us)

  // Most long lists have a pause, but none does once half of its gaps are as long as any.
  longest = drawn.max() else panic("there's a first time")
  for times in [drawn, drawn + List.filled(drawn.size, longest)] {
    spacing = spacing_from(times, way: if is_forward { 1 } else { -1 })
    if longest.micros() * times.size > 4 * times.sum(time => time.micros()) {
      expect spacing is none
    } else {
      expect spacing is some(widths)
        and widths.all(width => width > 0.0)
        and widths.sum().is_near(F64(times.size), 1e-9)
    }
  }
}

test "gaps too narrow for a float to tell from nothing cause no panic" {
  gaps = each(50..100)
  wide_gaps = each(1, gaps / 4 + 1)  // It takes over a quarter for none to be a pause.
  century = 876_000h
  var rig = Rig.new(Settings { counts_per_turn: gaps, stop_timeout: 40 * century })
  for counts in [3 * gaps + 7, -3 * gaps - 11, 4 * gaps] {
    for _ in 0..counts.abs() {
      is_wide = rig.shaft.floor_mod(gaps) < wide_gaps
      rig.jump(counts.sign(), after: if is_wide { 33 * century / wide_gaps } else { 20us })
    }
  }

  expect rig.reading().speed.is_finite()
}

test "a gap too narrow for a float still has a width, and gives a speed" {
  gaps = each(50..100)
  wide_gaps = each(1, gaps / 4 + 1)  // It takes over a quarter for none to be a pause.
  century = 876_000h
  var rig = Rig.new(Settings { counts_per_turn: gaps, stop_timeout: 130 * century, smoothing: 0s })
  rig.jump(1, after: 20us)
  for _ in 0..3 * gaps {
    rig.jump(1, after: if rig.shaft % gaps < wide_gaps { 120 * century / wide_gaps } else { 20us })
    expect rig.reading(after: century).speed > 0.0
  }

  if wide_gaps == 1 {
    expect rig.encoder.spacing() is none  // A lone gap that long is a pause.
  } else {
    expect rig.encoder.spacing() is some(widths) and widths.all(width => width > 0.0)
  }
}
