// Finds the quick counts that follow a wide gap, as at a knob's detent. Measuring only where a wide
// gap ends takes in whole detents.

import ./pulse { Distance }

// A count is bunched if it's over this many times as quick as the gap that came before the bunch.
const bunch_ratio = 4.0

// The move from one new mark to the next.
pub data Gap { ended_at: Duration, took: Duration = 0s, distance: Distance = 1.0 }

fn Gap.micros_per_count(self) -> F64 { F64(@took.micros()) / @distance }

pub type Bunches {
  // The latest gap that wasn't part of a bunch, and so may lead one.
  lead: Gap,
}

pub fn Bunches.new(time: Duration) -> Bunches { Bunches { lead: Gap { ended_at: time } } }

// Takes the next gap, and returns whether it's part of a bunch. The shaft may really have sped up,
// so a bunch lasts no longer than its wide gap did, which has to be within the time that a speed is
// held for anyway.
pub fn Bunches.update(edit self, gap: Gap, hold_time: Duration) -> Bool {
  is_bunched = gap.ended_at - @lead.ended_at < @lead.took <= hold_time
    and bunch_ratio * gap.micros_per_count() < @lead.micros_per_count()
  if not is_bunched { @lead = gap }
  is_bunched
}
