// The angle, the turns and an overdue index, in terms of the calls that a user makes.
part of proved

// What a user could note down from the calls that were accepted.
pub data Logbook {
  // Where the first index pulse came, and the latest one or else the start.
  home: Int? = none,
  pulse_at: Int = 0,
  // What has happened since the latest pulse.
  has_error: Bool = false,
  is_rehoming: Bool = false,
  has_strayed: Bool = false,
  // Whether a pulse has ever followed a rehoming.
  has_rehomed: Bool = false,
}

// Notes a call that left the encoder at this position.
fn Logbook.note(edit self, outcome: Outcome, position: Int, settings: Settings) {
  match outcome {
    :sampled(counts) => {
      if counts is none { @has_error = true }
      @note_position(position, settings)
    }
    :indexed(pulse) => @note_pulse(pulse)
    :rehomed => @is_rehoming = true
    else => {}
  }
}

fn Logbook.note_position(edit self, position: Int, settings: Settings) {
  distance = (i128(position) - @pulse_at).abs()
  if 2 * distance > 3 * i128(settings.counts_per_turn) { @has_strayed = true }
}

fn Logbook.note_pulse(edit self, pulse: IndexPulse) {
  pulse_at = pulse.before.position + pulse.offset
  self = Logbook { home: @home else pulse_at, pulse_at, has_rehomed: @has_rehomed or @is_rehoming }
}

spec fn agrees_with(reading: Reading, log: Logbook, settings: Settings) -> Bool {
  reading.index_overdue == log.has_strayed
    and if log.home is some(home) and not log.has_error {
      travel = reading.position + reading.lost_counts - home
      reading.angle is some(angle)
        and angle == travel.floor_mod(settings.counts_per_turn)
        and if log.is_rehoming {
          reading.turns is none
        } else {
          log.has_rehomed or has_turns(reading, travel.floor_div(settings.counts_per_turn))
        }
    } else {
      reading.angle is none and reading.turns is none
    }
}

spec fn has_turns(reading: Reading, turns: Int) -> Bool {
  if reading.turns is some(given) {
    given == turns
  } else {
    not (Int.min_value() <= turns <= Int.max_value())
  }
}

spec fn is_watched(tracker: Tracker, log: Logbook, settings: Settings) -> Bool {
  reach = 3 * settings.counts_per_turn / 2
  tracker.watchdog.lowest == log.pulse_at - reach
    and tracker.watchdog.highest == log.pulse_at + reach
    and tracker.watchdog.is_overdue == log.has_strayed
}

spec fn is_logged(tracker: Tracker, log: Logbook, settings: Settings) -> Bool {
  is_same_hardware(tracker.settings, settings)
    and tracker.home.is_in_doubt == log.has_error
    and tracker.home.is_rehoming == log.is_rehoming
    and if log.home is some(home) {
      tracker.home.position is some(home_at)
        and home_at.floor_mod(settings.counts_per_turn) == home.floor_mod(settings.counts_per_turn)
        and (log.has_rehomed or home_at == home)
    } else {
      tracker.home.position is none and tracker.index.lost_counts == 0
    }
}

// Starts an encoder, and passes in anything at all.
pub fn home_on_lines(
  settings: Settings,
  start: Duration,
  lines: Lines,
  inputs: [LinesInput],
  now: Duration,
) -> (Logbook, Reading) {
  claim agrees_with(result.1, result.0, settings)

  var encoder = QuadratureEncoder.new(settings, start, lines), log = Logbook {}
  for input in inputs {
    invariant is_watched(encoder.tracker, log, settings)
    invariant is_logged(encoder.tracker, log, settings)

    outcome = pass_to_lines(edit encoder, input, now) catch _ { continue }
    log.note(outcome, encoder.reading(now).position, settings)
  }

  reading = encoder.reading(now)
  proof whole_turns_keep_angle(encoder.tracker, log, reading)
  (log, reading)
}

// The same holds for a counter. It only fails if the first count is out of range.
pub fn home_on_counter(
  settings: Settings,
  modulus: Modulus,
  start: Duration,
  count: Int,
  inputs: [CounterInput],
  now: Duration,
) -> (Logbook, Reading) {
  claim if succeeds { agrees_with(result.1, result.0, settings) }

  var encoder = CounterEncoder.new(settings, modulus, start, count), log = Logbook {}
  for input in inputs {
    invariant is_watched(encoder.tracker, log, settings)
    invariant is_logged(encoder.tracker, log, settings)

    outcome = pass_to_counter(edit encoder, input, now) catch _ { continue }
    log.note(outcome, encoder.reading(now).position, settings)
  }

  reading = encoder.reading(now)
  proof whole_turns_keep_angle(encoder.tracker, log, reading)
  (log, reading)
}

// Whether the angle at which a pulse came is now within the tolerance of a whole turn.
spec fn is_near_whole_turn(pulse: IndexPulse, settings: Settings) -> Bool {
  angle = pulse.after.angle else return false
  past = (angle + pulse.offset).floor_mod(settings.counts_per_turn)
  min(past, settings.counts_per_turn - past) <= settings.index_tolerance
}

// Whether a pulse came within half a turn of home, and ahead of it if that's exactly half.
spec fn is_nearest_home(pulse: IndexPulse, settings: Settings) -> Bool {
  angle = pulse.after.angle else return false
  turns = pulse.after.turns else return false
  past = turns * settings.counts_per_turn + angle + pulse.offset
  -settings.counts_per_turn < 2 * past <= settings.counts_per_turn
}

// Starting from any state, passes in an index pulse.
pub fn line_up_lines(edit encoder: QuadratureEncoder, now: Duration) -> IndexPulse {
  spec before = old encoder.tracker
  claim if succeeds { is_near_whole_turn(result, before.settings) }
  claim if succeeds and before.home.is_rehoming { is_nearest_home(result, before.settings) }

  pulse = pulse_on_lines(edit encoder, now)
  proof angle_of_pulse(encoder.tracker, pulse)
  pulse
}

pub fn line_up_counter(edit encoder: CounterEncoder, latched: Int, now: Duration) -> IndexPulse {
  spec before = old encoder.tracker
  claim if succeeds { is_near_whole_turn(result, before.settings) }
  claim if succeeds and before.home.is_rehoming { is_nearest_home(result, before.settings) }

  pulse = pulse_on_counter(edit encoder, latched, now)
  proof angle_of_pulse(encoder.tracker, pulse)
  pulse
}

proof fn whole_turns_keep_angle(tracker: Tracker, log: Logbook, reading: Reading) {
  turn = tracker.settings.counts_per_turn
  shaft = reading.position + reading.lost_counts
  claim if tracker.home.position is some(home_at)
      and log.home is some(home)
      and home_at.floor_mod(turn) == home.floor_mod(turn) {
    (shaft - home_at).floor_mod(turn) == (shaft - home).floor_mod(turn)
  }
}

// The angle at which a pulse came is how far it was from where the index is expected.
proof fn angle_of_pulse(tracker: Tracker, pulse: IndexPulse) {
  turn = tracker.settings.counts_per_turn
  claim if tracker.home.position is some(home_at) and tracker.index.expected is some(expected) {
    angle = (pulse.after.position + tracker.index.lost_counts - home_at).floor_mod(turn)
    ahead = (pulse.after.position + pulse.offset).floor_mod(turn) - expected
    (angle + pulse.offset).floor_mod(turn) == if ahead < 0 { ahead + turn } else { ahead }
  }
}
