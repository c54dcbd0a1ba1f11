// A steady shaft has to read as its true speed on uneven marks, even if their spacing isn't known.
import tachometer { Settings }
import ./draws { Gap }
import ./signals { Rig }

test "a crank with two teeth missing reads its true speed, however long the smoothing" {
  var rig = Rig.new(Settings { counts_per_turn: 58, smoothing: 1s, learns_spacing: false })
  for _ in 0..30 {
    rig.turn(1, 15ms)
    rig.turn(57, 5ms)
  }

  expect rig.reading().speed.is_near(58.0 / 0.3, 2.0)
}

// Some gaps in a row that are equally wide.
data Teeth { gap: Gap, count: Int where 1 <= it <= 10 }

test "however uneven the marks, the speed comes to the true average in every turn" (
  first: Teeth,
  rest: List<Teeth>,
  is_forward: Bool,
) {
  way = if is_forward { 1 } else { -1 }
  wheel = [first] + rest.first_items(4)
  gaps = wheel.flat_map(teeth => List.filled(teeth.count, teeth.gap.time()))
  var turn_time = 0s
  for gap in gaps { turn_time += gap }

  // A turn that's quicker than the window isn't measured on its own.
  turns = 20ms / turn_time + 1
  smoothing = 30 * turns * turn_time
  var rig = Rig.new(Settings { counts_per_turn: gaps.size, smoothing, learns_spacing: false })
  for round in 0..60 {
    var highest = 0.0
    for _ in 0..turns {
      for gap in gaps {
        rig.jump(way, after: gap)
        highest = max(highest, F64(way) * rig.reading().speed)
      }
    }

    if round >= 40 {
      expect (highest * turn_time.float_seconds() / F64(gaps.size)).is_near(1.0, 0.05)
    }
  }
}

test "the speed comes back after a dip even if the next gap cuts every window short" {
  var rig = Rig.new(Settings { counts_per_turn: 24, smoothing: 700ms, learns_spacing: false })
  for _ in 0..60 {
    for (counts, each_takes) in [(1, 16_384us), (1, 1024us), (22, 256us)] {
      rig.turn(counts, each_takes)
    }
  }

  expect (rig.reading().speed * 0.02304 / 24.0).is_near(1.0, 0.05)
}

test "pulses that are being counted when a pause comes still count toward the speed" {
  var rig = Rig.new(Settings { counts_per_turn: 4096, smoothing: 1s, learns_spacing: false })
  for _ in 0..200 {
    rig.turn(1, 12ms)
    rig.turn(79, 100us)
  }

  expect rig.reading().speed.is_near(80.0 / 0.0199, 100.0)
}
