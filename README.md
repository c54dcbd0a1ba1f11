# tachometer

Knobs, wheels and flow meters report movement as pulses, which come too rarely to count when they're
slow and too quickly to time when they're fast. This Stet package turns those pulses into an exact
position and a smooth speed, and changes between timing and counting by itself. It also learns how
unevenly the marks are spaced, and uses a once-per-turn pulse to expose lost counts and give the
shaft's angle.

Add it to your program with this command:

    stet add PATH/TO/THIS/FOLDER local/tachometer

The next section is all that most programs need. Before you rely on the speed, look through
[Limits](#limits). The page ends with [what's proved](#whats-proved) and
[what's only tested](#whats-only-tested).

## Following an encoder

Make an encoder, call `update` with each sample, and call `reading` whenever you want the position
and the speed. The package reads no clock and no pins, so you give each call its time. That's a
Duration since any origin, such as `Clock.monotonic() - started`.

### By its two signal lines

A `QuadratureEncoder` takes the levels of the two lines. Every change of a line is one *count*, and
the place where it happens is a *mark*. A *gap* is the stretch from one mark to the next.

```stet
import local/tachometer { Lines, QuadratureEncoder, Settings }

fn main() {
  settings = Settings { counts_per_turn: 96 }
  var knob = QuadratureEncoder.new(settings, 0s, Lines { a: false, b: false })

  // Pass in the lines whenever one changes, or poll them. Forward is `a` rising before `b`.
  knob.update(100ms, Lines { a: true, b: false })
  knob.update(150ms, Lines { a: true, b: true })
  knob.update(200ms, Lines { a: false, b: true })

  reading = knob.reading(210ms)
  Console.print("at {reading.position}, {reading.errors} errors")  // at 3, 0 errors
  Console.print("{reading.speed.to_fixed(1)} counts a second")  // 20.0 counts a second
  Console.print("{knob.reading(2s).speed} later on")  // 0 later on
}
```

If there's a once-per-turn line, called the *index*, call `knob.index_pulse()` when it rises, after
passing in any count that it rises with. "Using the index" says what that gives you.

### By a wrapping counter

If the hardware does the counting, give a `CounterEncoder` snapshots of its counter.

```stet
import local/tachometer { CounterEncoder, Settings }

fn main() {
  settings = Settings { counts_per_turn: 1000 }
  var motor = CounterEncoder.new(settings, modulus: 65_536, time: 0s, count: 65_000)

  motor.update(10ms, 65_500)
  motor.index_pulse(65_100)  // This is the count that the hardware latched at the index.
  motor.update(20ms, 464)
  motor.update(30ms, 964)
  motor.index_pulse(561)

  reading = motor.reading(30ms)
  rpm = reading.speed * 60.0 / F64(settings.counts_per_turn)
  Console.print("at {reading.position}, {rpm.to_fixed(0)} rpm")  // at 1500, 3000 rpm
  Console.print("{reading.lost_counts} counts lost")  // 3 counts lost
}
```

Take snapshots often enough that the counter moves by less than half its range between them. Counts
run from 0 to `modulus - 1`, so pass `count.floor_mod(modulus)` for a signed counter, and the low 32
bits of a 64-bit one.

For a longer example, demo/main.stet follows a simulated wheel as it creeps, races, slips, stops and
backs up. Build it with `stet build demo/main.stet -o tmp/demo`, and run `tmp/demo`.

### What you read

| In `reading(now)` | What it is |
|-|-|
| `position` | Counts forward since the start, less counts backward. |
| `direction` | The way that the latest count went. |
| `speed` | Counts a second, negative when moving backward. |
| `method` | `:timing` or `:counting`, or none when stopped. |
| `errors` | Impossible transitions: both lines changed at once, or a counter moved by exactly half its range. |
| `lost_counts` | What the index shows `position` to be off by. Add it for the true position, if under half a turn is lost between two index pulses, give or take what a tolerance hides. It stays 0 if they never come. |
| `index_mismatches` | Index pulses that came at the wrong place. |
| `index_overdue` | Whether a sample since the latest index pulse has left `position` over one and a half turns from it, or from the start before the first. An accepted pulse always clears it, wherever it was latched. |
| `angle` | Counts forward of home, from 0 to `counts_per_turn - 1`. It's none before the first index pulse, and from an error until the next. |
| `turns` | Whole turns from home, rounded down. It's none if `angle` is, while rehoming, or if it would overflow. |

A sample or an index pulse fails with a `Problem` if its time is before the last sample's, its count
is out of range, a latched index is exactly half the range away, or a total would overflow. A call
that fails changes nothing. Samples may share a timestamp.

### Settings

Only `counts_per_turn` has to be given.

| Setting | Default | What it does |
|-|-|-|
| `counts_per_turn` | | With two lines, this is four times the pulses that one line gives in a turn. |
| `stop_timeout` | `1s` | The speed is zero after this long with no pulse. For a counter, allow for the time between snapshots too. |
| `window` | `10ms` | How long fast pulses are counted for, and how long bounce is ridden out. For a knob, make it longer than the gap between detents takes. |
| `smoothing` | `20ms` | The speed filter's time constant, or `0s` for none. For a counter, use several times the time between snapshots. |
| `index_tolerance` | `0` | How many counts apart two index pulses can be with nothing lost. "Using the index" says how to choose it. Saving and loading a spacing need 0. |
| `learns_spacing` | `true` | Whether to learn how unevenly the marks are spaced. "Limits" says when to turn it off. |
| `resolution` | `1us` | How far off a timestamp can be, such as the clock's tick. If you poll the lines, give the time between polls. |

## Retuning while it runs

Either kind of encoder can be given a new `stop_timeout`, `window` and `smoothing` at any moment.
They have the same ranges as at the start, and the call can't fail. The other settings stay fixed.

```stet
import local/tachometer { Lines, QuadratureEncoder, Settings }

fn main() {
  settings = Settings { counts_per_turn: 96 }
  var axis = QuadratureEncoder.new(settings, 0s, Lines { a: false, b: false })
  axis.update(100ms, Lines { a: true, b: false })

  // To creep, wait longer for each count and smooth heavily.
  axis.retune(stop_timeout: 5s, window: 10ms, smoothing: 2s)
  axis.update(2100ms, Lines { a: true, b: true })
  Console.print("{axis.reading(2500ms).speed} counts a second")  // 0.5 counts a second

  // To jog, follow quickly. The shaft has already stood for longer than this timeout.
  axis.retune(stop_timeout: 300ms, window: 4ms, smoothing: 0s)
  reading = axis.reading(2500ms)
  Console.print("{reading.speed}, at {reading.position}")  // 0, at 2
}
```

- The position, the totals, home and the spacing are kept. The speed goes on, and the next count is
  timed, counted and smoothed by the new values.
- A shorter `smoothing` applies in full to the next measurement. A longer one builds up, as it does
  after a start.
- A shorter `stop_timeout` or `window` shows in a reading at once. A longer one only shows from the
  next count that isn't bounce, since the speed never rises without a pulse. Until then the speed
  fades and ends as it would have. That count can still be timed across the whole of the new
  timeout.
- What a silence has taken off the speed stays off. The next count goes on from what was left, or
  from its own time if the speed had ended.

## Using the index

The index comes at the same place in every turn, so a pulse that comes anywhere else shows that
counts were lost. It doesn't correct the position. The loss is reported beside that, in
`lost_counts`. A pulse that doesn't come shows in `index_overdue`.

### Its tolerance

An index rises at one end going forward and at the other going back, and a pulse that's passed in
before its count is one position further out. `index_tolerance` has to cover that, or a sound index
reports a loss. The index's *width* is the number of positions at which it can be high.

| Each pulse is passed in | `index_tolerance` | High at 10 alone | High from 10 to 13 |
|-|-|-|-|
| just after the count that it rises with | the width less 1 | 0 | 3 |
| just before that count, or either way, as in a race | the width plus 1 | 2 | 5 |

On a counter, the first row applies if the latched count always includes that count.

### Angle and turns

Home is where the first index pulse came, which on a counter is its latched count. `angle` and
`turns` give the travel from there, which is the change in `position + lost_counts`. So one count
behind home is the last angle of turn -1. After an impossible transition both are none until the
next index pulse, and then go on from the same home.

Call `rehome()` to count the turns afresh, as at a limit switch. `turns` is none until the next
index pulse, and home then moves by whole turns to be nearest that pulse. The angle isn't changed.

## Uneven marks

No wheel's marks are quite evenly spaced, which would show as a ripple in the speed. So the encoder
learns their spacing from two steady turns in a row, and from then on corrects the speed at any pace
and in both directions. It learns afresh after an error or a misplaced index. `spacing()` returns
the width of each gap in counts, whether learned or loaded, numbered by position.

A turn has a *pause* if one of its gaps takes more than four times that turn's average gap, the
average including it. If either of the two turns has one, they teach nothing, and what was learned
before still corrects the speed. Detents of four counts are within that limit.

### Measuring a wheel once

Learned spacing is lost at each power-up and each error, and a wheel that never runs steadily can't
learn it. So measure the wheel on a steady drive, save its spacing, and load that from then on.

```stet
import local/tachometer { Lines, QuadratureEncoder, Settings }

const settings = Settings { counts_per_turn: 8, smoothing: 0s }

// How long each gap takes at 100 counts a second, starting from the index.
const gap_times = [4ms, 25ms, 6ms, 9ms, 6ms, 13ms, 7ms, 10ms]

fn lines_at(shaft: Int) -> Lines { Lines { a: shaft % 4 is 1 | 2, b: shaft % 4 is 2 | 3 } }

// Stands in for the hardware, which is `from` counts past the index at time 0.
fn spin(edit encoder: QuadratureEncoder, from: Int, to: Int) -> F64 {
  var now = 0s
  for shaft in from..to {
    now += gap_times[shaft % 8]
    encoder.update(now, lines_at(shaft + 1))
    if (shaft + 1) % 8 == 0 { encoder.index_pulse() }
  }

  encoder.reading(now).speed
}

fn main() {
  // Measure the wheel over a few steady turns, and store the list wherever you like.
  var on_bench = QuadratureEncoder.new(settings, 0s, lines_at(0))
  _ = spin(edit on_bench, from: 0, to: 24)
  widths = on_bench.save_spacing() else return
  Console.print("{widths[0].to_fixed(1)}, {widths[1].to_fixed(1)} and so on")  // 0.4, 2.5 and so on

  // After a power-up the shaft may be anywhere. The first index pulse lines the spacing up.
  var in_use = QuadratureEncoder.new(settings, 0s, lines_at(5))
  in_use.load_spacing(widths)
  speed = spin(edit in_use, from: 5, to: 9)
  Console.print("{speed.to_fixed(1)} counts a second")  // 100.0 counts a second, not 250.0
}
```

- Item n of the list is the width of the gap at angle n, in counts. `save_spacing()` gives none if
  the angle is unknown or there's no spacing.
- You can load a list at any time, and write one by hand. It needs `counts_per_turn` finite widths
  above 0, whose sum is within 0.1% of `counts_per_turn`, and it's scaled to add up to a turn. A gap
  may be wider than four counts. Any other list fails with `:invalid_spacing`.
- While the angle is known, the loaded spacing corrects the speed from the next count on, even with
  `learns_spacing` off, and nothing is learned. While it's unknown, the encoder learns as usual.
  Only loading again discards the list.
- With an `index_tolerance` above 0, the index doesn't pick out one mark. Saving then gives none,
  and loading fails with `:inexact_index`.

## How the speed is found

- Slow pulses are each timed. At 8 counts in a `window` the encoder changes to counting, and below 4
  it changes back. A window starts and ends on a pulse, so no fraction of a count is lost.
- A measurement lasts at least one `resolution`, and a window is rounded up to whole ones. So equal
  bursts of pulses, one in each `resolution`, settle at their true speed.
- The measurements are averaged over about the `smoothing` time. That starts afresh after a stop or
  a turn round.
- Once a pulse is overdue, the speed is at most two gaps in the time since the last one. So it
  fades, and it's zero at the `stop_timeout`.
- After a gap that's within the `window`, counts that are over four times as quick are a *bunch*. No
  measurement ends in a bunch, so a knob is measured over whole detents. A bunch lasts no longer
  than the gap before it did.
- Crossing one mark back and forth gives no speed of its own. Contact bounce that's over within a
  `window` adds none either, since the next count is timed from before it.

A sample takes about 15 to 50 ns on average, as bench/main.stet shows. Learning keeps a few numbers
for each count in a turn, and goes through them in the call that completes a turn. A loaded spacing
keeps two more, which only loading, saving and `spacing()` go through.

## Limits

### Starting and stopping

- **The first speed after a start or a turn round can be far too high,** since it's taken from just
  the first two counts. If your pulses come in bursts or detents, wait for a few of those before you
  use it.
- **A real leap in speed can show late.** If it's over fourfold, it looks like a bunch, and shows up
  to one gap later. A `window` that's shorter than that gap avoids this.
- **One count after a halt can raise a faded speed, if the last counts before it shared a
  timestamp.** Those have no time of their own, so they're measured with the next count. After
  bursts of 30 and 400ms at rest, a speed that had faded from 1500 to 5 reads 75. To avoid it, give
  each count its own time.

### Noise and bounce

- **Noise of one count either way defeats any `smoothing`,** since each turn round starts the speed
  afresh. On a counter that's read every 1ms, it makes a true 100 read from -1000 to 1000, and a
  shaft at rest can read the same. Filter the count before you pass it in, or take snapshots far
  enough apart that the shaft moves by more than the noise.
- **A glitch on the line that's next to change makes a moving shaft read as still.** It looks like
  an early count and then a step back. One of 2us can make a true 10 read 57 and then 0, and 20 and
  5 at the next two counts. The position stays right. Filter out such glitches before you pass the
  lines in.
- **Rocking for over three windows is timed from its last crossing,** if the shaft then turns round
  or moves on after the timeout. Bounce at the end of that can't be told from the rocking, and can
  add speed. A `window` of at least a third of the rocking's length avoids this.
- **A turn round within a `window` of earlier bounce reads low at first,** since it's taken for part
  of the bounce. Keep the `window` no longer than you need.
- **Bounce can give a speed to a count that comes just after the timeout.** If the count is within
  the timeout of the last bounce, it reads as at most one gap in a timeout, and not as zero. No
  setting changes that, but you can take so low a speed for a stop.

### Knobs and wide gaps

- **Until it's learned, a gap of over twice the average makes the speed dip,** as with missing teeth
  or a knob's detents. It comes back with the quicker pulses after the gap. For no dip, make
  `window` longer than such a gap takes.
- **A knob reads too fast once its gap outlasts the `window`,** and the method can change at each
  detent. Its quick counts are then measured on their own. With a 100ms `window`, counts of 120, 4,
  4 and 4ms read from 9 to 93 and average 79, for a true 30. So choose the `window` for the slowest
  turning. A learned or loaded spacing also mends this, and a `smoothing` of many detents mends the
  average.
- **Soft detents look like changes of pace.** To make a bunch, each quick count has to take under a
  quarter as long as the gap, and all of them together less than it, and a counter has to be read
  often enough to show that. Counts of 60, 15, 15 and 15ms average 52, for a true 38. Use a learned
  or loaded spacing, or a long `smoothing`.

### Learning the spacing

- **A real gap that's wider than four counts is never learned,** and nor is the rest of that wheel,
  since times alone can't tell it from a pause. A changing pace can move that limit by up to about
  3% of the gap's width. Write the spacing by hand, and load it.
- **Two missing teeth are only within the pause limit at one count a tooth.** On the two lines a
  tooth is four counts, so one missing tooth leaves a gap of five, and two leave a gap of nine. Load
  the spacing. For 60 teeth with two missing, that's one width of 8.7 and 231 of 29/30.
- **A wait that's too short to be a pause is learned as a gap,** if it comes at the same place in
  every turn. So is a speed that varies alike in every turn, as a crank's does. Turn
  `learns_spacing` off.
- **With four counts in a turn or fewer, nothing is a pause,** since no gap can take over four times
  the average. A pump whose counts take 900, 25, 25 and 25ms comes to read 4.1, even while it moves
  at 40. Turn `learns_spacing` off.
- **One slow patch can be learned as spacing.** On an even wheel of 1000 counts, 100 that took 45%
  longer in one turn can make a steady 1000 read from 943 to 1352. More steady turns average that
  out. To rule it out, load a spacing or turn `learns_spacing` off.
- **A huge `counts_per_turn` takes about 8 bytes for each count of a steady run,** since the turn
  that's being timed never ends. That's 660 MB for a day at 1000 counts a second. Turn
  `learns_spacing` off for a scale or a meter that has no turn.

### Counters

- **A move of over half the range looks like a shorter one the other way.** Take snapshots more
  often.
- **The speed can drop to zero between two snapshots,** and the smoothing then starts afresh. With
  the default timeout, a counter that starts at 0 and is read once a second as 2, 3, 5, 7, 8, 10 has
  speeds of 2, 1, 2, 2, 1, 2, whatever the `smoothing`. Keep `stop_timeout` at least as long as the
  time between snapshots plus the time that one count takes at the slowest speed that you need.
- **If the snapshots stop, the speed is held until the timeout.** Go on taking them at rest.
- **A snapshot of several counts is averaged over any standstill before it** that's shorter than the
  timeout. So 100 counts in 10ms after 890ms at rest read 111 and not 10,000, for one snapshot. A
  shorter `stop_timeout` makes that rarer.

### The index

- **A tolerance hides losses.** One pulse can come as far from another as the table under "Its
  tolerance" gives, so a loss can go unreported up to that plus the tolerance. With 5, a loss of 10
  can hide, and a loss that's reported can be out by 5. Small losses add up until they show. For a
  tolerance of 0, use an index that's one count wide, and pass each pulse in after its count.
- **A stray index pulse can't be told from lost counts,** so it shifts the angle and a loaded
  spacing until the next true one. Filter the index line, and watch `index_mismatches`.
- **A loss is only known up to whole turns.** After a loss of half a turn or more, or stray pulses
  that look like one, `lost_counts` and `turns` can be out by whole turns. Rehome to count the turns
  afresh.

## What's proved

These hold for both kinds of encoder, with any settings. A *move* is a sample that changes the
position, even by bounce. A counter only sees that the shaft has stood still from a later snapshot.

- If each sample is within one count of the last, or under half the range on a counter, the position
  is exactly how far the shaft is from where it began, with no errors. So steps forward and back
  cancel, and neither a wrap nor learning changes the position. A longer jump can go unnoticed.
- An impossible transition adds one error, and leaves the position and the direction alone.
- Between moves, the speed never rises or changes sign, whatever else is passed in and however it's
  retuned. It's zero once the stopping timeout has gone by. That's the shortest timeout that's been
  in use since the last move, so retuning to a longer one doesn't put it off.
- From the second move on, the speed is never against the latest one. The exception is one count
  back over the mark just crossed, which may be bounce. The speed can then keep its old sign, until
  the shaft is seen to stand for over a `window`.
- A move that goes the same way as the one before, and is later than it, gives a speed in that
  direction, unless the shaft was seen to stand between them for the whole of the present timeout. A
  snapshot of several counts always gives one, if it's later than the snapshot before. That speed
  can't reach zero before the next move or the stopping timeout.
- A new encoder's first speed is exactly its counts over their time, with nothing loaded. That's for
  its first two counts on the lines, if they go the same way within the timeout, or a first snapshot
  of several counts.
- `index_pulse` returns exactly how far `position + lost_counts` has drifted from the shaft since
  the first index pulse, or 0 if that's within the tolerance. This needs the drift to be under half
  a turn, and those two pulses to come at exactly the same place on the wheel. A wide index or a
  stray pulse can hide a loss, or show a false one.
- What `index_pulse` returns is added to `lost_counts`, and counted in `index_mismatches` unless
  it's 0.
- Whatever is passed in, `angle` and `index_overdue` follow the rules under "Angle and turns" and
  "What you read". So does `turns`, until an index pulse follows a rehoming. That pulse leaves home
  nearest it, or behind it on a tie.
- The angle at which an accepted index pulse came is then within `index_tolerance` of a whole turn.
- Once a list is loaded, and until another is, saving gives that list, scaled, whenever the angle is
  known. `spacing()` then gives its item for the angle at the shaft's position. While the angle is
  unknown, loading makes no difference to how the next sample is measured or learned from.
- Rehoming, saving and loading never change the position or the totals.
- Retuning keeps the spacing, and everything in a reading except `speed` and `method`. Giving the
  values that are in use changes nothing at all.
- A turn that's been timed and has a pause never changes the learned spacing, and nor does the turn
  after it. The limit is exact, to the microsecond. Timing the gaps is only tested.
- A sample is only refused for the reasons under "What you read". So is an index pulse, except that
  the proof allows for a refusal once `lost_counts` is within half a turn of overflowing. A call
  that's refused changes nothing.
- No call panics, short of running out of memory, and the speed is never NaN. But a setting or a
  modulus that's out of range panics in your own code, before the call. That includes a `window` of
  `0s` for `retune`, so check any value that comes from outside.

## What's only tested

The rest is tested on simulated signals, and on no real hardware.

- The tests check the value of the speed after the first, that it's finite, its smoothness, how fast
  it fades, and the choice of method. That includes knobs whose quick counts make a bunch, and equal
  bursts. Other uneven pulses are mostly tested with a long `smoothing`, and can read too high
  without it.
- They check that bounce adds no speed, within the limits above, and doesn't put off the timeout.
- They check how a new `window` and `smoothing` change the speed's value and the method, and that
  one count doesn't bring back a speed that had faded or ended, apart from the limit on shared
  timestamps.
- They check which of the turns with no pause a spacing is learned from, how those are averaged, how
  it corrects the speed, and when it's forgotten.
- They check which lists can be loaded, how a loaded spacing corrects the speed, and saving what was
  learned.
- They check that `turns` goes on from the new home after a rehoming.
- They check a loss of exactly half a turn, the advice on `index_tolerance`, and how much a wide
  index hides.
- They check that a counter's speed is unbroken if `stop_timeout` is as long as this page asks.

The figures for time and memory were measured by hand.
