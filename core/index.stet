// Finds lost counts by the index pulse, which comes at the same place in every turn.

import ./settings { Settings }

// A position, less its whole turns.
pub type PlaceInTurn = Int where it >= 0

// A counted position plus the lost counts, which may not fit in an Int.
pub type TruePosition = i128 where -(1 << 64) <= it <= 1 << 64

pub type Index {
  // The place in the turn at which the next pulse should come, or none before the first.
  pub readonly expected: PlaceInTurn? = none,
  pub readonly lost_counts: Int = 0,
  pub readonly mismatches: Int = 0,
}

pub fn Index.new() -> Index { Index {} }

// Takes a pulse that came at a counted position, and returns the counts that it shows to be newly
// lost. Returns none, and changes nothing, if a total would overflow.
pub fn Index.update(edit self, position: Int, settings: Settings) -> Int? {
  claim if (old self).is_within_turn(settings) and (old self).has_room(settings) {
    result is not none
  }

  claim if result is some(lost) {
    @has_checked(old self, position, lost, settings)
  } else {
    self == old self
  }

  place = position.floor_mod(settings.counts_per_turn)
  expected = @expected else {
    @expected = place
    return 0
  }

  lost = shortfall(place, expected, settings.counts_per_turn)
  if lost.abs() <= settings.index_tolerance { return 0 }

  self = Index {
    expected: place,
    lost_counts: try @lost_counts.checked_add(lost),
    mismatches: try @mismatches.checked_add(1),
  }

  lost
}

pub fn Index.corrected(self, position: Int) -> TruePosition { i128(position) + @lost_counts }

// The smallest number of counts that takes one place in the turn to another. Half a turn is given
// as positive, since it's a loss either way and has to be reported.
fn shortfall(place: PlaceInTurn, expected: PlaceInTurn, counts_per_turn: Int) -> Int {
  require counts_per_turn > 0

  forward = if expected >= place { expected - place } else { expected - place + counts_per_turn }
  if forward <= counts_per_turn / 2 { forward } else { forward - counts_per_turn }
}

pub spec fn Index.is_within_turn(self, settings: Settings) -> Bool {
  if @expected is some(place) { place < settings.counts_per_turn } else { true }
}

// Whether the totals have room for whatever one more pulse reports.
pub spec fn Index.has_room(self, settings: Settings) -> Bool {
  @lost_counts.abs() + settings.counts_per_turn / 2 <= Int.max_value()
    and @mismatches < Int.max_value()
}

// Whether this is `before`, after a pulse at a counted position that reported `lost`.
pub spec fn Index.has_checked(
  self,
  before: Index,
  position: Int,
  lost: Int,
  settings: Settings,
) -> Bool {
  place = position.floor_mod(settings.counts_per_turn)
  found = if before.expected is some(expected) {
    shortfall(place, expected, settings.counts_per_turn)
  } else {
    0
  }

  lost == (if found.abs() > settings.index_tolerance { found } else { 0 })
    and @lost_counts == before.lost_counts + lost
    and @mismatches == before.mismatches + Int(lost != 0)
    and if lost != 0 or before.expected is none {
      @expected is some(next) and next == place
    } else {
      @expected == before.expected
    }
}

// Whether the index is taken to be at this true position, which is a counted position plus the lost
// counts.
pub spec fn Index.is_anchored_at(self, true_position: Int, settings: Settings) -> Bool {
  @expected is some(place)
    and place == (true_position - @lost_counts).floor_mod(settings.counts_per_turn)
}

pub proof fn pulse_keeps_anchor(
  before: Index,
  after: Index,
  position: Int,
  lost: Int,
  anchor: Int,
  settings: Settings,
) {
  require after.has_checked(before, position, lost, settings)

  claim if before.is_anchored_at(anchor, settings) { after.is_anchored_at(anchor, settings) }
}

pub proof fn whole_turns_keep_anchor(index: Index, anchor: Int, moved: Int, settings: Settings) {
  require anchor.floor_mod(settings.counts_per_turn) == moved.floor_mod(settings.counts_per_turn)

  claim index.is_anchored_at(anchor, settings) == index.is_anchored_at(moved, settings)
}

pub proof fn finds_shortfall(first: Int, second: Int, turns: Int, lost: Int, counts_per_turn: Int) {
  require -counts_per_turn < 2 * lost < counts_per_turn <= Int.max_value()
  require second == first + turns * counts_per_turn - lost

  claim shortfall(
    second.floor_mod(counts_per_turn),
    first.floor_mod(counts_per_turn),
    counts_per_turn,
  ) == lost

  prove second.floor_mod(counts_per_turn) == (first - lost).floor_mod(counts_per_turn)

  difference = first.floor_mod(counts_per_turn) - (first - lost).floor_mod(counts_per_turn)
  prove difference == lost
    or difference == lost - counts_per_turn
    or difference == lost + counts_per_turn
}
