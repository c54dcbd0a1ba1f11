// A knob with detents gives a wide gap and then a bunch of quick counts, over and over.
import random
import tachometer { Reading, Settings }
import ./signals { Rig }

const settings = Settings { counts_per_turn: 96, window: 100ms }

// Makes the counts that take these times, and returns a reading for each millisecond from 1s on.
fn readings_through(edit rig: Rig, times: [Duration], way: Int) -> List<Reading> {
  var readings = List<Reading>()
  for time in times {
    for ms in 0..time.ms() {
      if rig.now + ms * 1ms >= 1s { readings.push(rig.reading(after: ms * 1ms)) }
    }

    rig.jump(way, after: time)
  }

  readings
}

fn detents(count: Size, gap: Duration) -> List<Duration> {
  List.filled_by(4 * count, n => if n % 4 == 0 { gap } else { 4ms })
}

test "a knob whose gap is within the window reads its true speed, by one method" {
  way = each(1, -1)
  (gap, speed) = each((92ms, 38.46), (99ms, 36.04), (88ms, 40.0))
  var rig = Rig.new(Settings { ..settings, smoothing: each(20ms, 0s) })
  readings = readings_through(edit rig, detents(41, gap), way)[..=3000]
  for reading in readings {
    expect (F64(way) * reading.speed / speed).is_near(1.0, 0.05)
    expect reading.method == readings[0].method
  }
}

test "a knob that's turned by an unsteady hand reads its true speed on average" {
  var rig = Rig.new(Settings { ..settings, learns_spacing: false }), rng = random.new(1)
  var times = List<Duration>()
  for _ in 0..600 { times.append(detents(1, gap: 80ms + rng.below(20) * 1ms)) }

  readings = readings_through(edit rig, times, 1)
  average = readings.sum(reading => reading.speed) / F64(readings.size)
  expect (average * rig.now.float_seconds() / 2400.0).is_near(1.0, 0.1)
}
