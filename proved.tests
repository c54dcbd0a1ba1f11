// A claim that begins with an `if` would hold of a function that always failed or returned none.
// These show that each history really is followed to its end.

const options = Settings { counts_per_turn: 8 }

test "a wait on either encoder ends in a reading" {
  var lines = QuadratureEncoder.new(options, 0s, lines_at(0))
  expect wait_on_lines(edit lines, [:sample(1s, lines_at(2)), :index], 0s, 2s)?.reading.errors == 1

  var counter = CounterEncoder.new(options, 256, 0s, 0)
  expect wait_on_counter(edit counter, [:sample(1s, 128), :index(-1)], 0s, 2s)?.reading.errors == 1
}

test "a wait on either encoder can be retuned, and notes the shortest values" {
  cut = Tuning { stop_timeout: 300ms, window: 1s, smoothing: 0s }
  shortest = Tuning { ..cut, window: 10ms }
  var lines = QuadratureEncoder.new(options, 0s, lines_at(0))
  expect wait_on_lines(edit lines, [:retune(cut)], 0s, 2s)?.shortest == shortest

  var counter = CounterEncoder.new(options, 256, 0s, 0)
  expect wait_on_counter(edit counter, [:retune(cut)], 0s, 2s)?.shortest == shortest
}

test "two moves on either encoder end in a speed" {
  var lines = QuadratureEncoder.new(options, 0s, lines_at(0))
  on_lines = move_on_lines(edit lines, (0s, lines_at(-1)), [:index], (250ms, lines_at(-2)), [], 0s)
  expect on_lines is some(moves) and moves.second.counts == -1 and moves.reading.speed == -4.0

  var counter = CounterEncoder.new(options, 256, 0s, 0)
  on_counter = move_on_counter(edit counter, (0s, 1), [], (250ms, 6), [:sample(500ms, 6)], 0s)
  expect on_counter is some(moves) and moves.second.counts == 5 and moves.reading.speed == 8.0
}

test "two index pulses on either encoder end in a loss" {
  steps = List.filled_by(5, step => LinesInput.sample(0s, lines_at(step + 2)))
  (_, on_lines) = index_on_lines(options, 0s, lines_at(0), [(0s, lines_at(1))], steps, 1, 0s)
  expect on_lines.before.position == 6 and on_lines.reported == 3

  (_, on_counter) =
    index_on_counter(options, 256, 0s, 0, [(0s, 3)], 2, [:sample(0s, 20)], 19, 2, 0s)
  expect on_counter.offset == -1 and on_counter.reported == -1
}

test "a history on either encoder can end in an angle" {
  steps = List.filled_by(3, step => LinesInput.sample(0s, lines_at(step + 1)))
  (_, on_lines) = home_on_lines(options, 0s, lines_at(0), [LinesInput.index] + steps, 0s)
  expect on_lines.angle == 3 and on_lines.turns == 0

  (log, on_counter) = home_on_counter(options, 256, 0s, 0, [:index(2), :sample(0s, 20)], 0s)
  expect log.home == 2 and on_counter.angle == 2 and on_counter.turns == 2
  expect on_counter.index_overdue
}

test "a load on either encoder can end in a spacing that's lined up" {
  widths = [4.5, 0.5, 0.5, 0.5, 0.5, 0.5, 0.5, 0.5]
  var lines = QuadratureEncoder.new(options, 0s, lines_at(0))
  on_lines = load_on_lines(edit lines, widths, [:index, :load([]), :rehome], 0s)
  expect on_lines is some(seen) and seen.saved is some(saved) and saved == widths

  var counter = CounterEncoder.new(options, 256, 0s, 0)
  on_counter = load_on_counter(edit counter, widths, [:sample(0s, 128), :index(130)], 0s)
  expect on_counter is some(seen) and seen.spacing is some(gaps) and gaps[2] == 4.5
}
