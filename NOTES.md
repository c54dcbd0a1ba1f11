# Notes

## Rules that must always hold
1. Valid steps forward and back cancel exactly, however often a counter wraps.
2. An impossible transition is counted as an error, and is never guessed into a direction.
3. While no pulse arrives, the reported speed never rises.
4. The reported speed is zero once no pulse has arrived for the stopping timeout.
5. Lost counts show at the next once-per-turn pulse, unless they're within `index_tolerance` plus the
   index's spread of whole turns. The spread is how far apart its pulses can come with nothing lost.
   None are reported if none were lost, as long as the tolerance covers the spread. So with a
   tolerance that just covers it, a loss of up to twice the tolerance can hide.
6. Learning the spacing of the marks never changes the position.
7. Input that's refused changes nothing.
8. The speed is never against the way that the shaft is going, apart from bounce within a `window`.
   It isn't zero after a count that goes on the same way, unless the shaft was seen to stop first.
9. No input causes a panic. Settings and a modulus are kept in range by their types.
10. A turn with a pause in it never changes the learned spacing. A pause is a gap that takes more
    than four times that turn's average gap, the average including it.
11. The angle at which an accepted index pulse came is then within `index_tolerance` of a whole turn.
12. A loaded spacing is only used while the angle is known, and its item n is only used for angle n.
13. Rehoming, saving and loading never change the position or the totals.
14. Retuning never changes the position, the totals, the angle, the turns or the spacing.
15. Retuning to the values that are in use changes no answer.
16. Contact bounce that's over within a `window` adds no speed, whichever way the shaft goes on, with
    two limits. Rule 8 outranks this one, so a count that's within the timeout of the last bounce,
    but not of the count that bounced, has a speed of at most one gap in a timeout. And rocking for
    over three windows is timed from its last crossing, even if that was bounce.
17. One count never brings back a speed that had faded or ended, however the encoder was retuned, with
    one limit. Counts that share a timestamp just before a halt are measured with the next count, so
    together they can read higher than what the silence had left.

## Other rules
- Samples may share a timestamp. One that's older than the sample before it is refused.
- A reading for a time before the latest sample is the reading as of that sample.
- The first count after a stop gives no speed, since there's nothing to time it from. A counter has
  only been seen to stop once a snapshot shows no change a whole timeout after its last count.
- A snapshot of several counts after a pause that's shorter than the timeout is averaged over that
  pause. So 100 counts in 10ms after 890ms at rest read 111 and not 10,000, for one snapshot.
- Crossing one mark back and forth isn't progress, and doesn't put off the stopping timeout. If the
  shaft is still behind that mark a `window` after reaching it, the speed is zero. Crossing it again
  shows what the silence has left, as if the shaft had never stepped back. Rule 17 allows for that.
- Crossings of a mark that go the same way, each within a `window` of the last, are one spell. A count
  after a turn round or a stop is timed from the first crossing of the latest spell. But a spell of
  over three windows is vibration and not bounce, and then it's timed from the last.
- No pulse is overdue until a `window` after the last one, or twice the `resolution` if that's longer.
- A bunch can follow a gap of up to that long too. Its counts are compared with that gap by their time
  for each count of width, so gaps whose spacing is learned or loaded don't make one.
- A count that doesn't end a measurement still gives back what a silence took off, as far as the
  counts since the last measurement bear that out.
- An impossible transition isn't a pulse. The speed is that of the counted travel, so it reads low
  while counts are being lost.
- A loss is only known up to whole turns, so the smallest that fits is reported, and exactly half a
  turn is reported as positive.
- Spacing is learned from two turns in a row whose gaps' times differ by at most 5% of a turn in
  all, with no gap taking over 1.5 times as long in one as in the other. It's an average over about
  the last eight such turns.
- For learning, turns are counted off from the first count that can be timed, and not from position 0
  or the index. They start again after a stop, a turn round or a gap that can't be timed.
- Home is where the first index pulse came, which on a counter is its latched count. `angle` and
  `turns` split the change in `position + lost_counts` since then, rounding down. They're none before
  that pulse, and from an impossible transition until the next. `turns` is none if it would overflow.
- After rehoming, `turns` is none until the next index pulse. That's checked as usual, and home then
  moves by whole turns to be nearest it, or behind it on a tie.
- The index is overdue once an accepted sample leaves `position` over one and a half turns from the
  latest pulse, or from the start before the first. That sample needn't move, and may be an error.
  Only an accepted index pulse clears it, and one always does, wherever it was latched.
- A spacing is saved and loaded by angle, and only with an `index_tolerance` of 0. That problem is
  reported before any in the list.
- A list is loaded if it has `counts_per_turn` finite widths above 0, whose sum is within 0.1% of a
  turn. Rounding never refuses one that's just at that limit. It's scaled to add up to a turn.
- While the angle is known, a loaded spacing takes the place of learning. While it's unknown, loading
  leaves what's been learned in use. Only loading again discards a loaded spacing.
- Loading a spacing, lining it up or setting it aside doesn't change the speed until the next count,
  or rule 3 could break. Until then it fades by the gap that was expected at the last count.
- A reading goes by the shortest `stop_timeout` and `window` that have been in use since a new mark
  was last reached, on both kinds of encoder. So neither undoing a cut nor bounce brings a speed back.
- The gap before the count that follows a retuning is learned from by the new timeout. If a shorter
  one had ended the speed in that gap, the smoothing starts afresh.
- A shorter `smoothing` forgets at once. Undoing it builds up again, even with no count in between.
