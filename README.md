# tachometer

A Stet package that turns the pulses of a knob, a wheel or a flow meter into exact travel and smooth
speed. It times pulses when they're slow and counts them when they're fast, learns how unevenly the
marks are spaced, and uses a once-per-turn pulse to expose lost counts and give the shaft's angle.

It reads no clock and no pins. You pass in each sample with its time, as a Duration since any
origin, such as `Clock.monotonic() - started`.

    stet add PATH/TO/THIS/FOLDER local/tachometer

## Two signal lines

```stet
import local/tachometer { Lines, QuadratureEncoder, Settings }

fn main() {
  settings = Settings { counts_per_turn: 96 }
  var knob = QuadratureEncoder.new(settings, 0s, Lines { a: false, b: false })

  // Pass in the lines whenever one changes, or poll them. Forward is `a` rising before `b`.
  knob.update(100ms, Lines { a: true, b: false })
  knob.update(150ms, Lines { a: true, b: true })
  knob.update(200ms, Lines { a: false, b: true })

  reading = knob.reading(210ms)
  Console.print("at {reading.position}, {reading.errors} errors")  // at 3, 0 errors
  Console.print("{reading.speed.to_fixed(1)} counts a second")  // 20.0 counts a second
  Console.print("{knob.reading(2s).speed} later on")  // 0 later on
}
```

If there's a once-per-turn (index) line, call `knob.index_pulse()` when it rises, after passing in any
count that it rises with. It doesn't correct the position: a loss is reported beside it, in
`lost_counts`. An index pulse that doesn't come shows in `index_overdue`. If the index is over one
count wide, or you can't keep to that order, see "The index's tolerance".

## A wrapping counter

```stet
import local/tachometer { CounterEncoder, Settings }

fn main() {
  settings = Settings { counts_per_turn: 1000 }
  var motor = CounterEncoder.new(settings, modulus: 65_536, time: 0s, count: 65_000)

  motor.update(10ms, 65_500)
  motor.index_pulse(65_100)  // This is the count that the hardware latched at the index.
  motor.update(20ms, 464)
  motor.update(30ms, 964)
  motor.index_pulse(561)

  reading = motor.reading(30ms)
  rpm = reading.speed * 60.0 / F64(settings.counts_per_turn)
  Console.print("at {reading.position}, {rpm.to_fixed(0)} rpm")  // at 1500, 3000 rpm
  Console.print("{reading.lost_counts} counts lost")  // 3 counts lost
}
```

Take snapshots often enough that the counter moves by less than half its range between them. A
longer move looks like a shorter one the other way. Counts run from 0 to `modulus - 1`, so pass
`count.floor_mod(modulus)` for a signed counter, and the low 32 bits of a 64-bit one.

Keep `stop_timeout` at least as long as the time between snapshots plus the time that one count takes
at the slowest speed that you need. Otherwise the speed can drop to zero between two snapshots, and
the smoothing then starts afresh. With the default of 1s, a counter that starts at 0 and is read once
a second as 2, 3, 5, 7, 8, 10 has speeds of 2, 1, 2, 2, 1, 2, whatever the `smoothing`. With
`stop_timeout: 2s`, a longer `smoothing` evens those out.

demo/main.stet follows a simulated wheel as it creeps, races, slips, stops and backs up. Build it
with `stet build demo/main.stet -o tmp/demo`, and run `tmp/demo`.

## Retuning while it runs

Either kind of encoder can be given a new `stop_timeout`, `window` and `smoothing` at any moment.
They have the same ranges as at the start, and the call can't fail. The other settings stay fixed.

```stet
import local/tachometer { Lines, QuadratureEncoder, Settings }

fn main() {
  settings = Settings { counts_per_turn: 96 }
  var axis = QuadratureEncoder.new(settings, 0s, Lines { a: false, b: false })
  axis.update(100ms, Lines { a: true, b: false })

  // To creep, wait longer for each count and smooth heavily.
  axis.retune(stop_timeout: 5s, window: 10ms, smoothing: 2s)
  axis.update(2100ms, Lines { a: true, b: true })
  Console.print("{axis.reading(2500ms).speed} counts a second")  // 0.5 counts a second

  // To jog, follow quickly. The shaft has already stood for longer than this timeout.
  axis.retune(stop_timeout: 300ms, window: 4ms, smoothing: 0s)
  reading = axis.reading(2500ms)
  Console.print("{reading.speed}, at {reading.position}")  // 0, at 2
}
```

- The position, the totals, home and the spacing are kept. The speed goes on, and the next count is
  timed, counted and smoothed by the new values.
- A shorter `smoothing` applies in full to the next measurement. A longer one builds up, as it does
  after a start.
- A shorter `stop_timeout` or `window` shows in a reading at once. A longer one only shows from the
  next count that isn't bounce, since the speed never rises without a pulse. Until then the speed
  fades and ends as it would have. That count can still be timed across the whole of the new timeout.
- What a silence has taken off the speed stays off. The next count goes on from what was left, or from
  its own time if the speed had ended.

## The index's tolerance

An index rises at one end going forward and at the other going back, and a pulse that's passed in
before its count is one position further out. `index_tolerance` has to cover that, or a sound index
reports a loss. The index's *width* is the number of positions at which it can be high.

| Each pulse is passed in | `index_tolerance` | High at 10 alone | High from 10 to 13 |
|-|-|-|-|
| just after the count that it rises with | the width less 1 | 0 | 3 |
| just before that count, or either way, as in a race | the width plus 1 | 2 | 5 |

So for a tolerance of 0, use an index that's one count wide, and call `update` first and then
`index_pulse`. On a counter, the first row applies if the latched count always includes that count.

A tolerance hides losses. One pulse can come as far from another as the table gives, so a loss can
go unreported up to that plus the tolerance, which is twice the table's value if you use it. With 5,
a loss of 10 can hide, and a loss that's reported can be out by 5. Small losses add up until they show.

## Angle and turns

Home is where the first index pulse came, which on a counter is its latched count. `angle` and `turns`
give the travel from there, which is the change in `position + lost_counts`. So one count behind home
is the last angle of turn -1. After an impossible transition both are none until the next index
pulse, and then go on from the same home.

Call `rehome()` to count the turns afresh, as at a limit switch. `turns` is none until the next index
pulse, and home then moves by whole turns to be nearest that pulse. The angle isn't changed.

A stray index pulse can't be told from lost counts, so it shifts the angle and a loaded spacing until
the next true one. A loss is only known up to whole turns. So after a loss of half a turn or more, or
stray pulses that look like one, `turns` can be out until you rehome.

## Measuring a wheel once

Learned spacing is lost at each power-up and each error, and a wheel that never runs steadily can't
learn it. So measure the wheel on a steady drive, save its spacing, and load that from then on.

```stet
import local/tachometer { Lines, QuadratureEncoder, Settings }

const settings = Settings { counts_per_turn: 8, smoothing: 0s }

// How long each gap takes at 100 counts a second, starting from the index.
const gap_times = [4ms, 25ms, 6ms, 9ms, 6ms, 13ms, 7ms, 10ms]

fn lines_at(shaft: Int) -> Lines { Lines { a: shaft % 4 is 1 | 2, b: shaft % 4 is 2 | 3 } }

// Stands in for the hardware, which is `from` counts past the index at time 0.
fn spin(edit encoder: QuadratureEncoder, from: Int, to: Int) -> F64 {
  var now = 0s
  for shaft in from..to {
    now += gap_times[shaft % 8]
    encoder.update(now, lines_at(shaft + 1))
    if (shaft + 1) % 8 == 0 { encoder.index_pulse() }
  }

  encoder.reading(now).speed
}

fn main() {
  // Measure the wheel over a few steady turns, and store the list wherever you like.
  var on_bench = QuadratureEncoder.new(settings, 0s, lines_at(0))
  _ = spin(edit on_bench, from: 0, to: 24)
  widths = on_bench.save_spacing() else return
  Console.print("{widths[0].to_fixed(1)}, {widths[1].to_fixed(1)} and so on")  // 0.4, 2.5 and so on

  // After a power-up the shaft may be anywhere. The first index pulse lines the spacing up.
  var in_use = QuadratureEncoder.new(settings, 0s, lines_at(5))
  in_use.load_spacing(widths)
  speed = spin(edit in_use, from: 5, to: 9)
  Console.print("{speed.to_fixed(1)} counts a second")  // 100.0 counts a second, not 250.0
}
```

- Item n of the list is the width of the gap at angle n, in counts. `save_spacing()` gives none if the
  angle is unknown or there's no spacing.
- You can load a list at any time, and write one by hand. It needs `counts_per_turn` finite widths
  above 0, whose sum is within 0.1% of `counts_per_turn`, and it's scaled to add up to a turn. A gap
  may be wider than four counts. Any other list fails with `:invalid_spacing`.
- While the angle is known, the loaded spacing corrects the speed from the next count on, even with
  `learns_spacing` off, and nothing is learned. While it's unknown, the encoder learns as usual. Only
  loading again discards the list.
- With an `index_tolerance` above 0, the index doesn't pick out one mark. Saving then gives none, and
  loading fails with `:inexact_index`.

## What you read

| `reading(now)` | |
|-|-|
| `position` | Counts forward since the start, less counts backward. |
| `direction` | The way that the latest count went. |
| `speed` | Counts a second, negative when moving backward. |
| `method` | `:timing` or `:counting`, or none when stopped. |
| `errors` | Impossible transitions: both lines changed at once, or a counter moved by exactly half its range. |
| `lost_counts` | What the index shows `position` to be off by. Add it for the true position, if under half a turn is lost between two index pulses, give or take what a tolerance hides. It stays 0 if they never come. |
| `index_mismatches` | Index pulses that came at the wrong place. |
| `index_overdue` | Whether a sample since the latest index pulse has left `position` over one and a half turns from it, or from the start before the first. An accepted pulse always clears it, wherever it was latched. |
| `angle` | Counts forward of home, from 0 to `counts_per_turn - 1`. It's none before the first index pulse, and from an error until the next. |
| `turns` | Whole turns from home, rounded down. It's none if `angle` is, while rehoming, or if it would overflow. |

`spacing()` returns the width of each gap between marks, whether learned or loaded, numbered by
position. A sample or an index pulse fails with a `Problem` if its time is before the last sample's,
its count is out of range, a latched index is exactly half the range away, or a total would overflow.

| Setting | Default | |
|-|-|-|
| `counts_per_turn` | | With two lines, four times the pulses that one line gives in a turn. |
| `stop_timeout` | `1s` | The speed is zero after this long with no pulse. For a counter, allow for the time between snapshots too. |
| `window` | `10ms` | How long fast pulses are counted for, and how long bounce is ridden out. For a knob, make it longer than the gap between detents takes. |
| `smoothing` | `20ms` | The speed filter's time constant, or `0s` for none. For a counter, use several times the time between snapshots. |
| `index_tolerance` | `0` | How many counts apart two index pulses can be with nothing lost. Use the index's width plus 1 if it can race with a count, or less 1 if each pulse comes after its count. Saving and loading need 0. |
| `learns_spacing` | `true` | Turn it off if the speed really varies alike in every turn, as a crank's does, or the shaft hesitates at the same place in each, too briefly to count as a pause (see below). |
| `resolution` | `1us` | How far off a timestamp can be, such as the clock's tick. If you poll the lines, give the time between polls. |

## How the speed is found

- Slow pulses are each timed. At 8 counts in a window it changes to counting, and below 4 it changes
  back. A window starts and ends on a pulse, so no fraction of a count is lost.
- A measurement lasts at least one `resolution`, and a window is rounded up to whole ones. So equal
  bursts of pulses, one in each `resolution`, settle at their true speed. The first speed after a start
  or a turn round is taken from the first two counts, and can be far too high.
- Once a pulse is overdue, the speed is at most two gaps in the time since the last one, so it fades
  until the timeout.
- So until it's learned, a gap of over twice the average makes the speed dip, as with missing teeth
  or a knob's detents. It comes back with the quicker pulses after the gap. For no dip, make `window`
  longer than such a gap takes.
- After a gap that's within the `window`, counts that are over four times as quick are a *bunch*.
  Neither method ends a measurement in a bunch, so a knob is measured over whole detents. A bunch
  lasts no longer than the gap before it did, so a real leap in speed shows up to that much later.
- That's the limit for a knob. It reads true if its gap is within the `window`, and each quick count
  takes under a quarter as long as the gap, and less in all. A counter has to be read often enough to
  show that. Softer detents look like changes of pace: 60, 15, 15 and 15ms average 52, for a true 38.
- Once a knob's gap outlasts the `window`, its quick counts are measured on their own. Their speed is
  held for a `window` and then fades, so it reads too fast, and the method can change at each detent.
  With a 100ms `window`, counts of 120, 4, 4 and 4ms read from 9 to 93 and average 79, for a true 30.
  So choose the `window` for the slowest turning. A learned or loaded spacing also mends this, and a
  `smoothing` of many detents mends the average.
- Contact bounce that's over within a `window` adds no speed, whichever way the shaft goes on, since
  the next count is timed from before it. If the shaft turns round within a `window` of earlier bounce,
  that's taken for part of it, and the first speed back reads low.
- Rocking over one mark gives no speed of its own. If it goes on for over three windows and the shaft
  then leaves the other way, or after the timeout, that's timed from the very last crossing.
- Spacing is learned from two steady turns in a row, and from then on corrects the speed at any pace
  and in both directions. It's learned afresh after an error or a misplaced index.
- A turn has a pause if one of its gaps takes more than four times that turn's average gap, the
  average including it. If either of the two turns has one, they teach nothing, and what was learned
  before still corrects the speed. Detents of four counts and two missing teeth are within the limit.
- Times alone can't tell a pause from a wide gap, so the limit cuts both ways. A real gap wider than
  four counts is never learned, and nor is the rest of that wheel. A shorter pause at the same place
  in every turn still is learned as a gap, unless `learns_spacing` is off. The limit is on the times
  as they came, so a changing pace can move it by up to about 3% of the gap's width.

A sample takes about 25 to 50 ns on average (bench/main.stet). Learning keeps a few numbers for each
count in a turn, and goes through them in the call that completes a turn. A loaded spacing keeps two
more, which only loading, saving and `spacing()` go through.

## What's proved

These hold for both kinds of encoder, with any settings. A *move* is a sample that changes the
position, even by bounce. A counter only sees that the shaft has stood still from a later snapshot.

- If each sample is within one count of the last, or under half the range on a counter, the position
  is exactly how far the shaft is from where it began, with no errors. So steps forward and back
  cancel, and neither a wrap nor learning changes the position. A longer jump can go unnoticed.
- An impossible transition adds one error, and leaves the position and the direction alone.
- Between moves, the speed never rises or changes sign, whatever else is passed in and however it's
  retuned. It's zero once the stopping timeout has gone by. That's the shortest timeout that's been in
  use since the last move, so retuning to a longer one doesn't put it off.
- From the second move on, the speed is never against the latest one. The exception is one count back
  over the mark just crossed, which may be bounce. The speed can then keep its old sign, until the
  shaft is seen to stand for over a `window`.
- A move that goes the same way as the one before, and is later than it, gives a speed in that
  direction, unless the shaft was seen to stand between them for the whole of the present timeout. A
  snapshot of several counts always gives one, if it's later than the snapshot before. That speed
  can't reach zero before the next move or the stopping timeout.
- A new encoder's first speed is exactly its counts over their time, with nothing loaded. That's for
  its first two counts on the lines, if they go the same way within the timeout, or a first snapshot
  of several counts.
- `index_pulse` returns exactly how far `position + lost_counts` has drifted from the shaft since the
  first index pulse, or 0 if that's within the tolerance. This needs the drift to be under half a
  turn, and those two pulses to come at exactly the same place on the wheel. A wide index or a stray
  pulse can hide a loss, or show a false one.
- What `index_pulse` returns is added to `lost_counts`, and counted in `index_mismatches` unless it's 0.
- Whatever is passed in, `angle` and `index_overdue` follow the rules under "Angle and turns" and
  "What you read". So does `turns`, until an index pulse follows a rehoming. That pulse leaves home
  nearest it, or behind it on a tie.
- The angle at which an accepted index pulse came is then within `index_tolerance` of a whole turn.
- Once a list is loaded, and until another is, saving gives that list, scaled, whenever the angle is
  known. `spacing()` then gives its item for the angle at the shaft's position. While the angle is
  unknown, loading makes no difference to how the next sample is measured or learned from.
- Rehoming, saving and loading never change the position or the totals.
- Retuning keeps the spacing, and everything in a reading except `speed` and `method`. Giving the
  values that are in use changes nothing at all.
- A turn that's been timed and has a pause never changes the learned spacing, and nor does the turn
  after it. The limit is exact, to the microsecond. Timing the gaps is only tested.
- A sample is only refused for the reasons under "What you read". So is an index pulse, except that
  the proof allows for a refusal once `lost_counts` is within half a turn of overflowing. A call
  that's refused changes nothing.
- No call panics, short of running out of memory, and the speed is never NaN. But a setting or a
  modulus that's out of range panics in your own code, before the call. That includes a `window` of
  `0s` for `retune`, so check any value that comes from outside.

These are only tested, on simulated signals and no real hardware:

- The value of the speed after the first, that it's finite, its smoothness, how fast it fades, and
  the choice of method. That includes knobs within the limit above, and equal bursts. Other uneven
  pulses are mostly tested with a long `smoothing`, and can read too high without it.
- That bounce adds no speed, and doesn't put off the timeout. NOTES.md has the edge cases.
- How a new `window` and `smoothing` change the speed's value and the method, and that one count
  doesn't bring back a speed that had faded or ended.
- The learned spacing: which of the turns with no pause it comes from, how they're averaged, how
  it corrects the speed, and when it's forgotten.
- Which lists can be loaded, how a loaded spacing corrects the speed, and saving what was learned.
- That `turns` goes on from the new home after a rehoming.
- A loss of exactly half a turn, the advice on `index_tolerance`, and how much a wide index hides.
- That a counter's speed is unbroken if `stop_timeout` is as long as this page asks.
