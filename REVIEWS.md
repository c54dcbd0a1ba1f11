# Reviews

## 2027-01-08, at e43c669

Tried, through a caller that isn't committed:
- README.md's four programs, which print what they say.
- 1.2 million random calls on both encoders, against a separate model of the position, the totals,
  home and the overdue index. They had shared timestamps, moduli from 3 to 2^63 - 1 and extreme
  retunings. All agreed, and the speed was finite, never rose without a pulse and ended at the timeout.
- 400 known wheels, learned, reversed, retuned, saved and loaded. Widths and speeds were right to 1e-13.
- 15 million samples on each encoder, each with a retuning and a reading. That took about a second,
  with 96 counts in a turn or 4 million.
- Steady shafts from 1.1 to 90,000 counts a second, and slower ones with coarse clocks, bursts and
  detents. That found the two bugs below, which are both in the speed's value.

Each input below uses the two lines, 96 counts in a turn and otherwise the default settings, unless it
says otherwise. It starts at time 0, and its counts go forward.

### Bugs

**1. A steady shaft whose pulses are stamped in small bursts reads far too fast.**
- Input: `resolution` is 20ms. A burst of 5 counts, 100us apart, begins at every multiple of 20ms from
  20ms to 1s. That's the burst test in tests/steady.tests, with 5 counts in place of 30. Read at 990ms.
- Right answer: about 250. The marks are even, the shaft does a steady 250 counts a second, and every
  timestamp is within the `resolution`. Bursts of 10 or 30 read their true speed, and so do these if
  a burst's counts share one timestamp.
- What it did: it read 440.2, and with `smoothing: 0s` it read 10,000. It doesn't settle. Run for
  longer, readings every 500us from 5s to 10s averaged 435 and 9,755. With no smoothing, the method also
  changed twice in each burst. Bursts of 2 (a true 100) read 149 and 10,000.

**2. A knob with the `window` that README.md advises reads far too fast, and its method flips.**
- Input: `window` is 100ms, which is longer than the widest gap takes. The counts take 92, 4, 4 and 4ms,
  over and over. Read at 1036ms and 1132ms.
- Right answer: about 38.5, which is 4 counts in 104ms, by one method. README.md says that it changes
  to counting "at 8 counts in a window", and no 100ms here holds more than 4. With 88ms in place of
  92ms it reads exactly 40, so turning the knob 4% slower shouldn't read over twice as fast.
- What it did: it read 98.5 at both times, by `:counting`. From 1s to 4s the readings averaged 69, and
  the method changed 30 times. With `smoothing: 0s` they averaged 241, and were mostly 250.
- It lasts until the spacing is learned, or for good with `learns_spacing` off or an unsteady hand.
  With the long gap drawn from 80 to 99ms, a true 39 averaged 76 over a minute, with learning on.

### For the owner to decide

README.md or NOTES.md gives the rule behind each of these, but they could hurt a user.

- **After a longer `window`, one count brings an old speed back.** Go 40 counts of 1ms, and stand for
  400ms, by when the speed has faded to 5. Retune to a timeout of 5s, a window of 500ms and a smoothing
  of 2s, and go one count. The speed is 1000, and still is 500ms later. With a window of 3s, that
  happens even after 2s at rest, when it has already read as stopped.
- **A longer timeout waits for the next count** (the open question in NOTES.md). In the ticket's case 2,
  the shaft reads as stopped 1s after its last count, though the timeout is by then 3s.
- **One slow patch can be learned as spacing.** An even wheel has 1000 counts in a turn. Go 1881 counts
  of 1ms, 100 of 1.45ms and 20 of 1ms, and stop. A later turn at a steady 1000 reads from 943 to 1352.
- **A wide index can hide a loss of more than the tolerance,** which rule 5 in NOTES.md doesn't allow
  for. A counter has 100 counts in a turn and an `index_tolerance` of 3. The first pulse is latched at 0.
  Then 4 counts are lost, and the next pulse comes 2 counts further on, at 98. No loss is reported.
- **One stray index pulse at half a turn adds a whole turn.** On that counter with no tolerance, pulses
  at 0, 50 (the stray) and 100 leave `lost_counts` at 100 and `turns` at 2, after one turn with no loss.
- **A counter whose snapshots stop keeps its full speed until the timeout.** After snapshots of 500 and
  1000, at 10 and 20ms, it still reads 50,000 at 1019ms.

## 2027-01-09, at c4c2515

This looked where the review above didn't. No code has changed since then, so its bugs still stand.

Tried, through a program that adds the package and isn't committed:
- 2 million counts of random movement, each compared with and without contact bounce. The speeds were
  the same if the shaft only turned round after a stop. Turning round sooner found bug 1.
- An index line that races with a count, in both directions. That found bug 2.
- 3,000 counters with a loaded spacing, through wraps, turns round, errors, slips, and pulses latched
  ahead of the snapshot or behind it. The speeds, angles and saved lists were all right.
- Steady shafts polled every 100us to 250ms, evenly or not, with a smoothing of five polls or more.
  The mean speed was within about 3%, and each reading within about 16%.
- Noise, missing teeth, very small and very large turns, and a day's running. See the last list.
- The package's own tests as JavaScript and as Wasm, which pass.

Each input below uses the two lines, 96 counts in a turn and otherwise the default settings, unless it
says otherwise. It starts at time 0.

### Bugs

**1. Contact bounce as the shaft turns round multiplies the speed.**
- Input: go forward 10 counts of 4ms each. Step back to position 9 at 240ms. The contact bounces, to 10
  at 241.5ms and to 9 at 243ms. Step back to 8 at 244ms, and go on back at 4ms a count. Read at 244ms.
- Right answer: -250, by `:timing`. README.md says that "bounce or vibration over one mark adds no
  speed", and this bounce is well within the `window`. It does read -250 without the two bounce
  samples, or with them if the shaft first rests for 2s.
- What it did: it read -1000, by `:counting`, until 256ms. With a `window` of 100ms, as README.md
  advises for a knob with detents, it read -1000 until 344ms, which is for 25 counts. A counter that's
  read every 100us reads -1000 too. In the random runs, bounce made the speed up to 7 times as high.

**2. With the `index_tolerance` that README.md advises, a sound index reports lost counts.**
- Input: the index is high at position 10 alone, so it rises together with a count, and its pulse is
  passed in just before that count. README.md asks for "at least 1 if it can race with a count", so
  `index_tolerance` is 1. At 10ms a count, go forward 9, give the pulse, and go forward 2. Then turn
  round, give the pulse, and go back 1.
- Right answer: the second pulse returns 0, since no count was lost (rule 5 in NOTES.md).
- What it did: it returned -2, and left `lost_counts` at -2 and `index_mismatches` at 1. In a longer
  run, the first pulse after each turn round was a mismatch, and the learned spacing was thrown away.
  An index 4 counts wide, with the advised tolerance of 4, reports -5. The encoder keeps to the
  tolerance that it's given, and with 2 and 5 it reports nothing, so it's the advice that falls short.

### For the owner to decide

README.md or NOTES.md gives the rule behind each of these, but they could hurt a user.

- **Noise of one count either way defeats any `smoothing`,** since the speed takes the sign of each turn
  round (rule 8). A counter is read every 1ms, and moves one count in every ten snapshots, a true 100.
  Add 0, 1, 0 and -1 to its snapshots in turn. Even with a smoothing of 2s it reads from -1000 to 1000,
  and the readings average 300. At rest, the same noise also reads from -1000 to 1000.
- **Missing teeth aren't learned on the two lines,** though README.md says that two are within the limit.
  That holds at one count a tooth, as in the tests. With two sensors a tooth is four counts, so one
  missing tooth leaves a gap of five, and two a gap of nine. A 60-2 wheel (232 counts in a turn) at
  1.2s a turn had learned nothing after 20 turns, and a true 193 read from 29 to 200.
- **With four counts in a turn or fewer, nothing is ever a pause,** since no gap can take over four times
  the average. A dosing pump has 4, which take 900, 25, 25 and 25ms. After five turns it reads 4.1 both
  while it moves at 40 and while it waits. A steady turn at 40 then reads 84, 5.9, 4.9 and 4.5.
- **One glitch on a line makes a moving shaft read as still.** Go forward 10 counts of 100ms. At 1001ms
  the line that's next to change flips for 2us. A true 10 reads 57 at 1004ms and 0 at 1051ms, and then
  20 and 5.5 at the next two counts.
- **A huge `counts_per_turn` takes memory for as long as the shaft runs,** as a user might give for a
  flow meter or a scale that has no turn. With `Int.max_value()`, a day at 1000 counts a second took
  660 MB, against 13 MB with 96.
