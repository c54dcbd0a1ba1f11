# Reviews

## 2027-01-08, at e43c669

Tried, through a caller that isn't committed:
- README.md's four programs, which print what they say.
- 1.2 million random calls on both encoders, against a separate model of the position, the totals,
  home and the overdue index. They had shared timestamps, moduli from 3 to 2^63 - 1 and extreme
  retunings. All agreed, and the speed was finite, never rose without a pulse and ended at the timeout.
- 400 known wheels, learned, reversed, retuned, saved and loaded. Widths and speeds were right to 1e-13.
- 15 million samples on each encoder, each with a retuning and a reading. That took about a second,
  with 96 counts in a turn or 4 million.
- Steady shafts from 1.1 to 90,000 counts a second, and slower ones with coarse clocks, bursts and
  detents. That found the two bugs below, which are both in the speed's value.

Each input below uses the two lines, 96 counts in a turn and otherwise the default settings, unless it
says otherwise. It starts at time 0, and its counts go forward.

### Bugs

**1. A steady shaft whose pulses are stamped in small bursts reads far too fast.**
- Input: `resolution` is 20ms. A burst of 5 counts, 100us apart, begins at every multiple of 20ms from
  20ms to 1s. That's the burst test in tests/steady.tests, with 5 counts in place of 30. Read at 990ms.
- Right answer: about 250. The marks are even, the shaft does a steady 250 counts a second, and every
  timestamp is within the `resolution`. Bursts of 10 or 30 read their true speed, and so do these if
  a burst's counts share one timestamp.
- What it did: it read 440.2, and with `smoothing: 0s` it read 10,000. It doesn't settle. Run for
  longer, readings every 500us from 5s to 10s averaged 435 and 9,755. With no smoothing, the method also
  changed twice in each burst. Bursts of 2 (a true 100) read 149 and 10,000.

**2. A knob with the `window` that README.md advises reads far too fast, and its method flips.**
- Input: `window` is 100ms, which is longer than the widest gap takes. The counts take 92, 4, 4 and 4ms,
  over and over. Read at 1036ms and 1132ms.
- Right answer: about 38.5, which is 4 counts in 104ms, by one method. README.md says that it changes
  to counting "at 8 counts in a window", and no 100ms here holds more than 4. With 88ms in place of
  92ms it reads exactly 40, so turning the knob 4% slower shouldn't read over twice as fast.
- What it did: it read 98.5 at both times, by `:counting`. From 1s to 4s the readings averaged 69, and
  the method changed 30 times. With `smoothing: 0s` they averaged 241, and were mostly 250.
- It lasts until the spacing is learned, or for good with `learns_spacing` off or an unsteady hand.
  With the long gap drawn from 80 to 99ms, a true 39 averaged 76 over a minute, with learning on.

### For the owner to decide

README.md or NOTES.md gives the rule behind each of these, but they could hurt a user.

- **After a longer `window`, one count brings an old speed back.** Go 40 counts of 1ms, and stand for
  400ms, by when the speed has faded to 5. Retune to a timeout of 5s, a window of 500ms and a smoothing
  of 2s, and go one count. The speed is 1000, and still is 500ms later. With a window of 3s, that
  happens even after 2s at rest, when it has already read as stopped.
- **A longer timeout waits for the next count** (the open question in NOTES.md). In the ticket's case 2,
  the shaft reads as stopped 1s after its last count, though the timeout is by then 3s.
- **One slow patch can be learned as spacing.** An even wheel has 1000 counts in a turn. Go 1881 counts
  of 1ms, 100 of 1.45ms and 20 of 1ms, and stop. A later turn at a steady 1000 reads from 943 to 1352.
- **A wide index can hide a loss of more than the tolerance,** which rule 5 in NOTES.md doesn't allow
  for. A counter has 100 counts in a turn and an `index_tolerance` of 3. The first pulse is latched at 0.
  Then 4 counts are lost, and the next pulse comes 2 counts further on, at 98. No loss is reported.
- **One stray index pulse at half a turn adds a whole turn.** On that counter with no tolerance, pulses
  at 0, 50 (the stray) and 100 leave `lost_counts` at 100 and `turns` at 2, after one turn with no loss.
- **A counter whose snapshots stop keeps its full speed until the timeout.** After snapshots of 500 and
  1000, at 10 and 20ms, it still reads 50,000 at 1019ms.
