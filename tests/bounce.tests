// Contact bounce adds no speed, whichever way the shaft goes on.
import tachometer { Settings }
import ./signals { CounterRig, Rig }

const settings = Settings { counts_per_turn: 96 }

// A step of one count either way, and when it comes.
type Step = (Duration, Int)

// Returns the speed just after each step.
fn speeds_on_lines(tuned: Settings, steps: [Step]) -> List<F64> {
  var rig = Rig.new(tuned)
  steps.map(((time, way)) => {
    rig.jump(way, after: time - rig.now)
    rig.reading().speed
  })
}

// The same, on a counter that's read every 100us.
fn speeds_on_counter(tuned: Settings, steps: [Step]) -> List<F64> {
  var rig = CounterRig.new(tuned)
  steps.map(((time, way)) => {
    while rig.now + 100us < time { rig.jump(0, after: 100us) }
    rig.jump(way, after: time - rig.now)
    rig.reading().speed
  })
}

fn steady(from: Duration, counts: Int) -> List<Step> {
  List.filled_by(counts.abs(), n => (from + n * 4ms, counts.sign()))
}

test "bounce as the shaft turns round doesn't change the speed" {
  tuned = Settings { ..settings, window: each(10ms, 100ms) }
  var steps = steady(from: 4ms, 10)
  if each(false, true) { steps.extend([(40_100us, -1), (40_200us, 1)]) }
  steps.extend([(240ms, -1), (241_500us, 1), (243ms, -1)])
  steps.append(steady(from: 244ms, -39))
  for speeds in [speeds_on_lines(tuned, steps), speeds_on_counter(tuned, steps)] {
    for speed in speeds.last_items(39) { expect speed.is_near(-250.0, 1e-6) }
  }
}

test "bounce as the shaft goes on after a step back doesn't change the speed" {
  var steps = steady(from: 4ms, 10)
  steps.extend([(500ms, -1), (1200ms, 1), (1_201_500us, -1), (1203ms, 1), (1204ms, 1)])
  expect speeds_on_lines(settings, steps).last() == 250.0
}
