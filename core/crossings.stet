// Tells when the shaft crossed a mark, from crossings that may include contact bounce.

import ./settings { Interval }

// A count's bounce, a rest and then a turn round's bounce can each take a window, and still make
// one spell. A spell that's longer is vibration.
const max_bounce_windows = 3

// Crossings that go the same way, each within a window of the one before.
data Spell { first_at: Duration, last_at: Duration } where first_at <= last_at

// The latest spell in each direction over one mark.
pub type Crossings { latest: Spell, other_way: Spell? = none }

pub fn Crossings.new(time: Duration) -> Crossings {
  Crossings { latest: Spell { first_at: time, last_at: time } }
}

pub fn Crossings.last_at(self) -> Duration { @latest.last_at }

// Takes a crossing that goes the other way from the latest.
pub fn Crossings.cross_back(edit self, time: Duration, window: Interval) {
  first_at = if @other_way is some(spell) and spell.last_at <= time <= spell.last_at + window {
    spell.first_at
  } else {
    time
  }

  @other_way = @latest
  @latest = Spell { first_at, last_at: time }
}

// When the shaft itself last crossed. Any crossing of a short spell may be the true one, and only
// the first can't make the next count seem too quick.
pub fn Crossings.true_time(self, window: Interval) -> Duration {
  claim result <= @last_at()

  is_bounce = @latest.last_at - @latest.first_at <= max_bounce_windows * window
  if is_bounce { @latest.first_at } else { @latest.last_at }
}
