// Finds lost counts by the index pulse, which comes at the same place in every turn.

import ./settings { Settings }

pub type Index {
  // The place in the turn at which the next pulse should come, or none before the first.
  pub readonly expected: Size? = none,
  pub readonly lost_counts: Int = 0,
  pub readonly mismatches: Int = 0,
}

pub fn Index.new() -> Index { Index {} }

// Takes a pulse that came at a counted position, and returns the counts that it shows to be newly
// lost. Returns none, and changes nothing, if a total would overflow.
pub fn Index.update(edit self, position: Int, settings: Settings) -> Int? {
  place = position.floor_mod(settings.counts_per_turn)
  expected = @expected else {
    @expected = place
    return 0
  }

  lost = shortfall(place, expected, settings.counts_per_turn)
  if lost.abs() <= settings.index_tolerance { return 0 }

  self = Index {
    expected: place,
    lost_counts: try @lost_counts.checked_add(lost),
    mismatches: try @mismatches.checked_add(1),
  }

  lost
}

// The smallest number of counts that takes one place in the turn to another. Half a turn is given
// as positive, since it's a loss either way and has to be reported.
fn shortfall(place: Size, expected: Size, counts_per_turn: Int) -> Int {
  forward = (expected - place).floor_mod(counts_per_turn)
  if forward <= counts_per_turn / 2 { forward } else { forward - counts_per_turn }
}
