// What the speed is while pulses do arrive, in terms of the calls that a user makes.
part of proved

// A sample that moved by some counts, and the last time at which the old position is known to have
// held. That's the sample's own time on the lines, and the snapshot before it on a counter.
pub data Move { since: Duration, time: Duration, counts: Int }

// Two pulses in a row, and then a reading before the next.
pub data TwoMoves {
  first: Move,
  second: Move,
  // The timeout that was in use at the second, and the shortest values from then on.
  stop_timeout: Interval,
  shortest: Tuning,
  reading: Reading,
  // The time that the reading is for, and how long it's known that no pulse came until.
  read_at: Duration,
  quiet_until: Duration,
}

// The speed is never against the latest move, unless that's one count back over the mark just
// crossed. That may be bounce, so it's ridden out, but for no longer than a window.
spec fn is_never_against(moves: TwoMoves) -> Bool {
  may_be_bounce = moves.second.counts == -moves.first.counts.sign()
    and moves.quiet_until - moves.second.time <= moves.shortest.window
  may_be_bounce
    or if moves.second.counts > 0 { moves.reading.speed >= 0.0 } else { moves.reading.speed <= 0.0 }
}

// A move can be timed if it goes on the same way and the shaft wasn't seen to stop before it, or if
// it has several counts. From then until the timeout, the speed has its sign and isn't zero.
spec fn shows_movement(moves: TwoMoves) -> Bool {
  goes_on = moves.second.counts.sign() == moves.first.counts.sign()
    and moves.first.time < moves.second.time
    and moves.second.since - moves.first.time < moves.stop_timeout
  has_several = moves.second.counts.abs() > 1 and moves.second.since < moves.second.time
  if (goes_on or has_several) and moves.read_at - moves.second.time < moves.shortest.stop_timeout {
    moves.reading.method is not none
      and if moves.second.counts > 0 {
        moves.reading.speed > 0.0
      } else {
        moves.reading.speed < 0.0
      }
  } else {
    true
  }
}

// Starting from any state, passes in two samples, each followed by any inputs. Returns none unless
// those two are the only pulses.
pub fn move_on_lines(
  edit encoder: QuadratureEncoder,
  first: (Duration, Lines),
  between: [LinesInput],
  second: (Duration, Lines),
  after: [LinesInput],
  now: Duration,
) -> TwoMoves? {
  claim if result is some(moves) { is_never_against(moves) }
  claim if result is some(moves) { shows_movement(moves) }

  first_move = try step_lines(edit encoder, first.0, first.1)
  _ = try wait_on_lines(edit encoder, between, now, now)
  second_move = try step_lines(edit encoder, second.0, second.1)
  stop_timeout = encoder.tracker.settings.stop_timeout
  Wait { reading, shortest } = try wait_on_lines(edit encoder, after, now, now)
  read_at = max(now, encoder.tracker.sampled_at)
  TwoMoves {
    first: first_move,
    second: second_move,
    stop_timeout,
    shortest,
    reading,
    read_at,
    quiet_until: read_at,
  }
}

fn step_lines(edit encoder: QuadratureEncoder, time: Duration, lines: Lines) -> Move? {
  counts = try (encoder.update(time, lines) catch _ { none })
  if counts == 0 { none } else { Move { since: time, time, counts } }
}

// The same holds for a counter, which only knows of a silence up to its latest snapshot.
pub fn move_on_counter(
  edit encoder: CounterEncoder,
  first: (Duration, Int),
  between: [CounterInput],
  second: (Duration, Int),
  after: [CounterInput],
  now: Duration,
) -> TwoMoves? {
  claim if result is some(moves) { is_never_against(moves) }
  claim if result is some(moves) { shows_movement(moves) }

  first_move = try step_counter(edit encoder, first.0, first.1)
  _ = try wait_on_counter(edit encoder, between, now, now)
  second_move = try step_counter(edit encoder, second.0, second.1)
  stop_timeout = encoder.tracker.settings.stop_timeout
  Wait { reading, shortest } = try wait_on_counter(edit encoder, after, now, now)
  quiet_until = encoder.tracker.sampled_at
  TwoMoves {
    first: first_move,
    second: second_move,
    stop_timeout,
    shortest,
    reading,
    read_at: max(now, quiet_until),
    quiet_until,
  }
}

fn step_counter(edit encoder: CounterEncoder, time: Duration, count: Int) -> Move? {
  since = encoder.tracker.sampled_at
  counts = try (encoder.update(time, count) catch _ { none })
  if counts == 0 { none } else { Move { since, time, counts } }
}

// A new encoder's first speed is exactly the counts over the time that they took, whatever its
// settings. On the lines, that's timed from the first count to the second.
pub fn first_speed_on_lines(
  settings: Settings,
  start: Sample,
  way: Int,
  first: Duration,
  second: Duration,
) -> F64 {
  proved require way is -1 | 1, start.time <= first < second, second - first < settings.stop_timeout

  claim succeeds and is_speed_of(result, way, second - first)

  var encoder = QuadratureEncoder.new(settings, start.time, lines_at(start.shaft))
  moves = [
    encoder.update(first, lines_at(start.shaft + way)),
    encoder.update(second, lines_at(start.shaft + 2 * way)),
  ]

  // These steps keep the search short.
  prove moves[0] == way and moves[1] == way
  speed = encoder.reading(second).speed
  prove speed.abs() == 1.0 / (second - first).float_seconds()
  speed
}

pub fn first_speed_on_counter(
  settings: Settings,
  modulus: Modulus,
  from: Sample,
  to: Sample,
) -> F64 {
  proved require from.time < to.time, 2 <= (to.shaft - from.shaft).abs()
  proved require -modulus < 2 * (to.shaft - from.shaft) < modulus

  claim succeeds and is_speed_of(result, to.shaft - from.shaft, to.time - from.time)

  var encoder = CounterEncoder.new(settings, modulus, from.time, from.shaft.floor_mod(modulus))
  proof wrapping.finds_short_moves(from.shaft, to.shaft, modulus)
  encoder.update(to.time, to.shaft.floor_mod(modulus))
  encoder.reading(to.time).speed
}

spec fn is_speed_of(speed: F64, counts: Int, time: Duration) -> Bool {
  speed.abs() == F64(counts).abs() / time.float_seconds() and (speed > 0.0) == (counts > 0)
}
