// Compares both encoders with a plain model of homing and loading, over any mix of calls.
import tachometer { Reading, Settings }
import ./signals { CounterRig, Rig, half_range }
import ./wheels { is_spaced_as }

data Wheel {
  counts_per_turn: Int where 1 <= it <= 8,
  index_tolerance: Int where 0 <= it <= 4,
  is_exact: Bool,
}

// Nothing is learned or smoothed, so each speed is the latest move's distance over its time.
fn Wheel.settings(self) -> Settings {
  Settings {
    counts_per_turn: @counts_per_turn,
    index_tolerance: if @is_exact { 0 } else { @index_tolerance },
    stop_timeout: 1h,
    window: 1us,
    smoothing: 0s,
    learns_spacing: false,
  }
}

// Uneven widths that add up to a turn.
fn Wheel.widths(self, seed: u8) -> List<F64> {
  shares = List.filled_by(@counts_per_turn, gap => F64(1 + (gap + 1) * Int(seed) % 17))
  shares.map(share => share * F64(shares.size) / shares.sum())
}

type Counts = Int where -14 <= it <= 14
type Step = move(Counts) | error | index(Counts) | rehome | load(u8) | retune(Settings)

type Model {
  settings: Settings,
  position: Int = 0,
  lost_counts: Int = 0,
  home: Int? = none,
  has_error: Bool = false,
  is_rehoming: Bool = false,
  pulse_at: Int = 0,
  positions_since_pulse: List<Int> = [],
  loaded: List<F64>? = none,
  // The way that the latest count went, and the latest that reached a new mark.
  way: Int = 0,
  heading: Int = 0,
  // The moves since then, which only rocked over that mark.
  rocks: Int = 0,
}

// Takes whole turns off some travel, until the rest is from 0 to just under a turn.
fn Model.split(self, travel: Int) -> (Int, Int) {
  var angle = travel, turns = 0
  while not (0 <= angle < @settings.counts_per_turn) {
    way = angle.sign()
    angle -= way * @settings.counts_per_turn
    turns += way
  }

  (angle, turns)
}

// The angle and the turns at a position.
fn Model.at(self, position: Int) -> (Int, Int)? {
  if @has_error { none } else { @split(position + @lost_counts - (try @home)) }
}

// Of two places that are as near, this gives the one behind.
fn Model.nearest(self, place: Int, to: Int) -> Int {
  behind = to - @split(to - place).0
  ahead = behind + @settings.counts_per_turn
  if to - behind <= ahead - to { behind } else { ahead }
}

fn Model.index_pulse(edit self, position: Int) {
  home = @home else (position + @lost_counts)
  lost = position + @lost_counts - @nearest(home, to: position + @lost_counts)
  if lost.abs() > @settings.index_tolerance {
    // Exactly half a turn is taken as lost, and not as gained.
    @lost_counts += if 2 * lost == @settings.counts_per_turn { lost } else { -lost }
  }

  @home = if @is_rehoming { @nearest(home, to: position + @lost_counts) } else { home }
  @has_error = false
  @is_rehoming = false
  @pulse_at = position
  @positions_since_pulse = []
}

fn Model.error(edit self) {
  @has_error = true
  @positions_since_pulse.push(@position)
}

fn Model.width(self, position: Int) -> F64? { (try @loaded)[(try @at(position)).0] }

// Takes a second to move, and returns the speed if a new mark was reached and can be timed.
fn Model.move(edit self, counts: Int) -> F64? {
  is_first_count = @way == 0 and counts.abs() == 1
  var distance = 0.0
  for _ in 0..counts.abs() {
    // A gap that the shaft turns round in isn't passed.
    if @way != -counts.sign() { distance += (@width(@position) else 1.0) }
    @way = counts.sign()
    @position += @way
  }

  @positions_since_pulse.push(@position)
  if distance == 0.0 {
    @rocks += 1
    return none
  }

  seconds = if @heading == @way { 1 + @rocks } else { 1 }
  @heading = @way
  @rocks = 0
  if is_first_count { none } else { F64(@way) * distance / F64(seconds) }
}

fn Model.check(self, reading: Reading, spacing: List<F64>?, saved: List<F64>?) {
  turn = @settings.counts_per_turn
  expect reading.position == @position and reading.lost_counts == @lost_counts
  expect reading.angle == @at(@position).map(found => found.0)
  expect reading.turns == if @is_rehoming { none } else { @at(@position).map(found => found.1) }
  expect reading.index_overdue
    == @positions_since_pulse.any(position => F64((position - @pulse_at).abs()) > 1.5 * F64(turn))

  if @loaded is some(widths) and @at(@position) is not none {
    expect is_spaced_as(saved, widths)
    expect is_spaced_as(spacing, List.filled_by(turn, gap => widths[(@at(gap) else never).0]))
  } else {
    expect saved is none and spacing is none
  }
}

test "the lines agree with the model" (wheel: Wheel, steps: List<Step>) {
  var rig = Rig.new(wheel.settings()), model = Model { settings: wheel.settings() }
  for step in steps {
    match step {
      :move(counts) => for _ in 0..counts.abs() {
        rig.jump(counts.sign(), after: 1s)
        if model.move(counts.sign()) is some(speed) {
          expect rig.reading().speed.is_near(speed, 1e-9)
        }
      }
      :error => {
        rig.jump(2, after: 0s)
        model.error()
      }
      :index(_) => {
        rig.encoder.index_pulse()
        model.index_pulse(model.position)
      }
      :rehome => {
        rig.encoder.rehome()
        model.is_rehoming = true
      }
      :load(seed) => if model.settings.index_tolerance == 0 {
        rig.encoder.load_spacing(wheel.widths(seed))
        model.loaded = wheel.widths(seed)
      } else {
        expect rig.encoder.load_spacing(wheel.widths(seed)) fails :inexact_index
      }
      :retune(other) => {
        rig.retune(other)
        model.check(rig.reading(), rig.encoder.spacing(), rig.encoder.save_spacing())
        rig.retune(model.settings)  // The model's speeds need these values at the next count.
      }
    }

    model.check(rig.reading(), rig.encoder.spacing(), rig.encoder.save_spacing())
  }
}

test "a counter agrees with the model" (wheel: Wheel, steps: List<Step>) {
  var rig = CounterRig.new(wheel.settings()), model = Model { settings: wheel.settings() }
  for step in steps {
    match step {
      :move(counts) => if counts != 0 {
        rig.jump(counts, after: 1s)
        if model.move(counts) is some(speed) { expect rig.reading().speed.is_near(speed, 1e-9) }
      } else {
        rig.jump(0, after: 0s)
        model.positions_since_pulse.push(model.position)
      }
      :error => {
        rig.jump(half_range, after: 0s)
        model.error()
      }
      :index(offset) => {
        rig.index_pulse(offset)
        model.index_pulse(model.position + offset)
      }
      :rehome => {
        rig.encoder.rehome()
        model.is_rehoming = true
      }
      :load(seed) => if model.settings.index_tolerance == 0 {
        rig.encoder.load_spacing(wheel.widths(seed))
        model.loaded = wheel.widths(seed)
      } else {
        expect rig.encoder.load_spacing(wheel.widths(seed)) fails :inexact_index
      }
      :retune(other) => {
        rig.retune(other)
        model.check(rig.reading(), rig.encoder.spacing(), rig.encoder.save_spacing())
        rig.retune(model.settings)  // The model's speeds need these values at the next count.
      }
    }

    model.check(rig.reading(), rig.encoder.spacing(), rig.encoder.save_spacing())
  }
}
