// The change between timing pulses and counting them, and how closely each follows the shaft.
import random
import tachometer { CounterEncoder, Method, Settings }
import ./signals { Rig }

const settings = Settings { counts_per_turn: 4096 }

// Moves a count at a time with each timestamp up to `jitter` late, and returns the speeds read.
fn jittered_speeds(edit rig: Rig, counts: Size, interval: Duration, jitter: Duration) -> List<F64> {
  var rng = random.new(1), speeds = List<F64>()
  start = rig.now
  for count in 1..=counts {
    time = start + interval * count + rng.below(jitter.micros() + 1) * 1us
    rig.jump(1, after: time - rig.now)
    speeds.push(rig.reading().speed)
  }

  speeds
}

test "the method follows the pace, and stays as it was between the thresholds" {
  var rig = Rig.new(settings)
  expect rig.reading().method is none

  paces: List<(Duration, Method)> = [
    (20ms, :timing),
    (1300us, :timing),
    (1200us, :counting),
    (2400us, :counting),
    (2600us, :timing),
  ]

  for (interval, method) in paces {
    rig.turn(400, interval)
    expect rig.reading().method == method
    expect rig.reading().speed.is_near(1.0 / interval.float_seconds(), 0.001)
  }

  expect rig.reading(after: 1s).method is none
}

test "counting gives one measurement for each window" {
  var rig = Rig.new(Settings { ..settings, smoothing: 0s })
  rig.turn(2, 100us)
  rig.turn(199, 50us)
  expect rig.reading().speed.is_near(10_000.0, 1e-6)

  rig.turn(1, 50us)
  expect rig.reading().speed.is_near(20_000.0, 1e-6)
}

test "pulses too fast to time are counted to a tenth of a percent" {
  var rig = Rig.new(settings)
  speeds = jittered_speeds(edit rig, 40_000, interval: 5us, jitter: 4us)
  expect speeds[4000..].all(speed => speed.is_near(200_000.0, 200.0))
}

test "smoothing takes a jitter of 10% in slow pulses down to 1%" {
  var rig = Rig.new(settings)
  speeds = jittered_speeds(edit rig, 1000, interval: 2ms, jitter: 200us)
  expect rig.reading().method == :timing
  expect speeds[50..].all(speed => speed.is_near(500.0, 5.0))
}

test "a counter that's read every millisecond is within 5% from a crawl to a sprint" {
  speed = each(3, 70, 450, 1500, 12_345, 5_000_000) * each(1, -1)
  var encoder = CounterEncoder.new(settings, 65_536, 0s, 0)
  for tick in 1..=2000 {
    encoder.update(tick * 1ms, (speed * tick).floor_div(1000).floor_mod(65_536))
    if tick < 1000 { continue }

    reading = encoder.reading(tick * 1ms + 500us)
    expect (reading.speed / F64(speed)).is_near(1.0, 0.05)
    expect reading.method == if speed.abs() < 800 { :timing } else { :counting }
  }
}

test "a slow counter that's seldom read is counted" {
  var encoder = CounterEncoder.new(settings, 256, 0s, 0)
  encoder.update(500ms, 20)
  expect encoder.reading(500ms).method == :counting
}
