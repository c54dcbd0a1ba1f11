# Notes

## Rules that must always hold
1. Valid steps forward and back cancel exactly, however often a counter wraps.
2. An impossible transition is counted as an error, and is never guessed into a direction.
3. While no pulse arrives, the reported speed never rises.
4. The reported speed is zero once no pulse has arrived for the stopping timeout.
5. Lost counts show at the next once-per-turn pulse, unless they're within `index_tolerance` plus the
   index's spread of whole turns. The spread is how far apart its pulses can come with nothing lost.
   None are reported if none were lost, as long as the tolerance covers the spread.
6. Learning, rehoming, saving, loading and retuning never change the position or the totals.
7. Input that's refused changes nothing.
8. The speed is never against the way that the shaft is going, apart from bounce within a `window`.
   It isn't zero after a count that goes on the same way, unless the shaft was seen to stop first.
9. No input causes a panic. Settings and a modulus are kept in range by their types.
10. A turn with a pause in it never changes the learned spacing. A pause is a gap that takes more
    than four times that turn's average gap, the average including it.
11. The angle at which an accepted index pulse came is then within `index_tolerance` of a whole turn.
12. A loaded spacing is only used while the angle is known, and its item n is only used for angle n.
13. Retuning never changes the angle, the turns or the spacing, and retuning to the values that are
    in use changes no answer at all.
14. Contact bounce that's over within a `window` adds no speed, whichever way the shaft goes on, with
    two limits. Rule 8 outranks this one, so a count that's within the timeout of the last bounce,
    but not of the count that bounced, has a speed of at most one gap in a timeout. And rocking for
    over three windows is timed from its last crossing, even if that was bounce.
15. One count that reaches a new mark never brings back a speed that had faded or ended, however the
    encoder was retuned, with one limit. Counts that share a timestamp just before a halt are
    measured with the next count, so together they can read higher than what the silence had left.

## Other rules

### The speed
- A reading for a time before the latest sample is the reading as of that sample.
- The first count after a stop gives no speed, since there's nothing to time it from. A counter has
  only been seen to stop once a snapshot shows no change a whole timeout after its last count.
- Crossing one mark back and forth doesn't put off the stopping timeout. If the shaft is still behind
  that mark a `window` after reaching it, the speed is zero. Crossing it again shows what the silence
  has left and no more, as if the shaft had never stepped back.
- Crossings of a mark that go the same way, each within a `window` of the last, are one spell. A count
  after a turn round or a stop is timed from the first crossing of the latest spell, unless that spell
  is the long rocking of rule 14.
- No pulse is overdue until a `window` after the last one, or twice the `resolution` if that's longer,
  and a bunch can follow a gap of up to that long.
- A bunch's counts are compared with the gap before them by their time for each count of width, so
  gaps whose spacing is learned or loaded don't make one.
- A count that doesn't end a measurement still gives back what a silence took off, as far as the
  counts since the last measurement bear that out.
- An impossible transition isn't a pulse. The speed is that of the counted travel, so it reads low
  while counts are being lost.

### The index
- Of the losses that fit an index pulse, the smallest is reported, and exactly half a turn is
  reported as positive.
- The index pulse that follows a rehoming is checked for lost counts as usual, before home moves.
- The sample that makes the index overdue needn't move, and may be an error.

### The spacing
- Two turns are steady if their gaps' times differ by at most 5% of a turn in all, with no gap taking
  over 1.5 times as long in one as in the other. What's learned is an average over about the last
  eight such turns.
- For learning, turns are counted off from the first count that can be timed, and not from position 0
  or the index. They start again after a stop, a turn round or a gap that can't be timed.
- Loading reports `:inexact_index` before any problem in the list. Rounding never refuses a list whose
  sum is just at the limit of 0.1%.
- Loading a spacing, lining it up or setting it aside doesn't change the speed until the next count,
  or rule 3 could break. Until then it fades by the gap that was expected at the last count.

### Retuning
- A reading goes by the shortest `stop_timeout` and `window` that have been in use since a new mark
  was last reached, so undoing a cut doesn't bring a speed back. Which crossings make a spell goes by
  the present `window`.
- The gap before the count that follows a retuning is learned from by the new timeout.
- Undoing a cut in `smoothing` doesn't bring back what it forgot, even with no count in between.
