// Contact bounce and vibration cross one mark over and over, which mustn't add to the speed.
import tachometer { Settings }
import ./draws { WindowMs }
import ./signals { CounterRig, Rig }

const settings = Settings { counts_per_turn: 96 }

// No test here goes far enough for this wheel's spacing to be learned.
const long_turn = Settings { counts_per_turn: 4096 }

test "contact bounce doesn't disturb the speed" {
  var rig = Rig.new(long_turn)
  rig.turn(2, 50ms)
  for _ in 0..20 {
    for (counts, after) in [(-1, 100us), (1, 200us), (-1, 300us), (1, 400us), (1, 49ms)] {
      rig.jump(counts, after)
      expect rig.reading().speed.is_near(20.0, 1e-9)
    }
  }
}

test "a step back is ridden out for a window, and no longer" {
  var rig = Rig.new(long_turn)
  rig.turn(2, 125ms)
  rig.turn(-1, 1ms)
  expect rig.reading(after: 9ms).speed == 8.0
  expect rig.reading(after: 9ms + 1us).speed == 0.0
}

test "a shaft that vibrates on a mark has stopped, and starts afresh when it moves on" {
  var rig = Rig.new(long_turn)
  rig.turn(5, 10ms)
  for _ in 0..500 {
    rig.turn(-1, 1ms)
    rig.turn(1, 1ms)
  }

  expect rig.reading().speed == 0.0
  rig.turn(1, 125ms)
  expect rig.reading().speed == 8.0
}

test "vibration doesn't keep the old speed alive for the next pulse" {
  var rig = Rig.new(long_turn)
  rig.turn(1000, 100us)
  for _ in 0..249 {
    rig.turn(-1, 1ms)
    rig.turn(1, 1ms)
  }

  rig.turn(1, 2ms)
  expect rig.reading().speed.is_near(2.0, 0.1)
}

// A step of one count either way, and when it comes.
type Step = (Duration, Int)

// Returns the speed just after each step.
fn speeds_on_lines(tuned: Settings, steps: [Step]) -> List<F64> {
  var rig = Rig.new(tuned)
  steps.map(((time, way)) => {
    rig.jump(way, after: time - rig.now)
    rig.reading().speed
  })
}

// The same, on a counter that's read every 100us.
fn speeds_on_counter(tuned: Settings, steps: [Step]) -> List<F64> {
  var rig = CounterRig.new(tuned)
  steps.map(((time, way)) => {
    while rig.now + 100us < time { rig.jump(0, after: 100us) }
    rig.jump(way, after: time - rig.now)
    rig.reading().speed
  })
}

fn steady(from: Duration, counts: Int) -> List<Step> {
  List.filled_by(counts.abs(), n => (from + n * 4ms, counts.sign()))
}

test "bounce as the shaft turns round doesn't change the speed" {
  tuned = Settings { ..settings, window: each(10ms, 100ms) }
  var steps = steady(from: 4ms, 10)
  if each(false, true) { steps.extend([(40_100us, -1), (40_200us, 1)]) }
  steps.extend([(240ms, -1), (241_500us, 1), (243ms, -1)])
  steps.append(steady(from: 244ms, -39))
  for speeds in [speeds_on_lines(tuned, steps), speeds_on_counter(tuned, steps)] {
    for speed in speeds.last_items(39) { expect speed.is_near(-250.0, 1e-6) }
  }
}

test "bounce as the shaft goes on after a step back doesn't change the speed" {
  var steps = steady(from: 4ms, 10)
  steps.extend([(500ms, -1), (1200ms, 1), (1_201_500us, -1), (1203ms, 1), (1204ms, 1)])
  expect speeds_on_lines(settings, steps).last() == 250.0
}

test "a snapshot that holds the end of the bounce and the next count adds no speed" {
  way = each(1, -1)
  var rig = CounterRig.new(settings)
  rig.jump(10 * way, after: 40ms)
  rig.jump(-way, after: 200ms)
  rig.jump(way, after: 2ms)
  rig.jump(-2 * way, after: 2ms)
  expect rig.reading().speed == F64(-250 * way)
}

test "a snapshot that turns round is timed from the count before it, and not from its bounce" {
  way = each(1, -1)
  var rig = CounterRig.new(settings)
  rig.jump(10 * way, after: 40ms)
  rig.jump(-way, after: 1ms)
  rig.jump(way, after: 1ms)
  rig.jump(-3 * way, after: 18ms)
  expect rig.reading().speed == F64(-100 * way)
}

// A true count, after which the contact opens and closes again some times. That's over within the
// window, and before the next count.
data Count {
  turns_round: Bool,
  wait_ms: Int where 1 <= it <= 30,
  is_after_rest: Bool,
  bounces: Int where 0 <= it <= 3,
  bounce_percent: Int where 1 <= it <= 100,
}

fn Count.wait(self) -> Duration {
  @wait_ms * 1ms + if @is_after_rest { 600ms } else { 0s }
}

// Makes the counts on two encoders, one with their bounce and one without, and compares the speeds
// at each. A count that turns round waits for `turn_wait` longer.
fn compare_with_bounce(
  counts: [Count],
  window: Duration,
  turn_wait: Duration,
  check: fn(F64, F64),
) {
  tuned = Settings { ..settings, window, learns_spacing: false }
  var clean = Rig.new(tuned), bouncy = Rig.new(tuned), way = 1
  for i, count in counts {
    if count.turns_round { way = -way }
    clean.jump(way, after: count.wait() + turn_wait * Int(count.turns_round))
    bouncy.jump(way, after: clean.now - bouncy.now)
    check(clean.reading().speed, bouncy.reading().speed)

    next = counts.get(i + 1) else return
    bounce_time = min(window, next.wait() - 1us) * count.bounce_percent / 100
    for _ in 0..count.bounces {
      for step in [-way, way] { bouncy.jump(step, after: bounce_time / (2 * count.bounces)) }
    }
  }
}

test "bounce changes no speed if the shaft rests for over a window before it turns round" (
  counts: List<Count>,
  window_ms: WindowMs,
) {
  window = window_ms * 1ms
  compare_with_bounce(counts, window, turn_wait: 2 * window, (clean, bouncy) => {
    expect bouncy == clean
  })
}

test "however soon the shaft turns round, bounce adds nothing to the speed that it leaves at" (
  lead_in: List<Count>,
  turn: Count,
  next: Count,
  window_ms: WindowMs,
) {
  counts = lead_in.map(count => Count { ..count, turns_round: false })
    + [Count { ..turn, turns_round: true }, Count { ..next, turns_round: false }]
  compare_with_bounce(counts, window_ms * 1ms, turn_wait: 0s, (clean, bouncy) => {
    expect bouncy.abs() <= clean.abs()
      and (bouncy > 0.0) == (clean > 0.0)
      and (bouncy < 0.0) == (clean < 0.0)
  })
}

// The speed of a shaft that steps back at 240ms, rocks over that mark for a time, and goes on back
// 10ms later.
fn speed_after_rocking(time: Duration, half_period: Duration) -> F64 {
  var rig = Rig.new(settings)
  rig.turn(10, 4ms)
  rig.turn(-1, 200ms)
  for _ in 0..time / (2 * half_period) {
    for way in [1, -1] { rig.turn(way, half_period) }
  }

  rig.turn(-1, 10ms)
  rig.reading().speed
}

test "rocking that lasts for over three windows is timed from its last crossing" {
  expect speed_after_rocking(30ms, half_period: 1ms) == -25.0
  expect speed_after_rocking(32ms, half_period: 1ms) == -100.0
}

test "a crossing that comes over a window after the last one that way isn't bounce" {
  expect speed_after_rocking(10ms, half_period: 5ms) == -50.0
  expect speed_after_rocking(10_002us, half_period: 5001us) == -100.0
}

test "a count within the timeout of the last bounce isn't zero, and is timed from before it" {
  var rig = Rig.new(settings)
  rig.turn(10, 4ms)
  for way in [-1, 1] { rig.turn(way, 2ms) }
  rig.turn(1, 996ms)
  expect rig.reading().speed == 1.0
}

test "a counter that has rocked on a mark past the timeout is timed from its last crossing" {
  var rig = CounterRig.new(long_turn)
  for counts in [10, -1, 1] { rig.jump(counts, after: 400ms) }
  rig.jump(1, after: 250ms)
  expect rig.reading().speed == 4.0
}

test "a glitch on the line that's next to change is taken for a count and a step back" {
  var rig = Rig.new(settings)
  rig.turn(10, 100ms)
  rig.jump(1, after: 1ms)
  rig.jump(-1, after: 2us)
  expect rig.encoder.reading(1004ms).speed.is_near(57.14, 0.005)
  expect rig.encoder.reading(1051ms).speed == 0.0

  for (time, speed) in [(1100ms, 20.20), (1200ms, 5.48), (1300ms, 9.96)] {
    rig.jump(1, after: time - rig.now)
    expect rig.reading().speed.is_near(speed, 0.005)
  }
}
