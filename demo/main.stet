// Follows a simulated wheel with badly spaced marks as it creeps, races, slips, stops and backs up.
// To follow a real one, make the same calls on the encoder with your own pins and clock.
import tachometer { Lines, QuadratureEncoder, Reading, Settings }
import ./wheel { Wheel, counts_per_turn }

const poll_interval = 10us

// The wheel turns at this speed, in counts a second, for this long.
data Stage { name: Text, speed: F64, length: Duration, is_watched: Bool = true }

const stages: List<Stage> = [
  Stage { name: "creeping", speed: 40.0, length: 300ms },
  Stage { name: "", speed: 40.0, length: 330ms },
  Stage { name: "", speed: 40.0, length: 330ms },
  Stage { name: "spacing learned", speed: 40.0, length: 1s },
  Stage { name: "", speed: 40.0, length: 330ms },
  Stage { name: "racing", speed: 8000.0, length: 500ms },
  Stage { name: "polls missed", speed: 8000.0, length: 500us, is_watched: false },
  Stage { name: "loss found", speed: 8000.0, length: 500ms },
  Stage { name: "halted", speed: 0.0, length: 50ms },
  Stage { name: "", speed: 0.0, length: 200ms },
  Stage { name: "", speed: 0.0, length: 250ms },
  Stage { name: "backing up", speed: -200.0, length: 1s },
]

fn print_row(name: Str, true_speed: Str, speed: Str, method: Str, position: Str, lost: Str) {
  cells = [true_speed, speed, method, position, lost].map(cell => cell.pad_start(11))
  Console.print(name.pad_end(15) + cells.join(""))
}

fn print_reading(stage: Stage, reading: Reading) {
  print_row(
    stage.name,
    stage.speed.to_fixed(1),
    reading.speed.to_fixed(1),
    reading.method?.name else "stopped",
    "{reading.position}",
    "{reading.lost_counts}",
  )
}

fn main() {
  settings = Settings { counts_per_turn, stop_timeout: 500ms, resolution: poll_interval }
  var shaft = Wheel.new(), now = 0s
  var encoder = QuadratureEncoder.new(settings, now, Lines { a: shaft.a(), b: shaft.b() })

  print_row("", "true speed", "measured", "method", "position", "lost")
  for stage in stages {
    for _ in 0..stage.length / poll_interval {
      now += poll_interval
      shaft.turn(stage.speed * poll_interval.float_seconds())
      if not stage.is_watched { continue }

      encoder.update(now, Lines { a: shaft.a(), b: shaft.b() })
      if shaft.index() { encoder.index_pulse() }
    }

    print_reading(stage, encoder.reading(now))
  }
}
