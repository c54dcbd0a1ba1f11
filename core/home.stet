// Measures the shaft's travel from home, which is where the first index pulse came.

import ./settings { Settings }

// A counted position plus the lost counts, which may not fit in an Int.
pub type TruePosition = i128 where -(1 << 64) <= it <= 1 << 64

pub type Home {
  // The true position of home, or none before the first index pulse.
  pub readonly place: TruePosition? = none,
  // Whether there's been an impossible transition since the latest index pulse.
  pub readonly is_in_doubt: Bool = false,
}

pub fn Home.new() -> Home { Home {} }

// Takes an index pulse, once any counts that it shows to be lost have been added up.
pub fn Home.update(edit self, pulse: TruePosition) {
  if @place is none { @place = pulse }
  @is_in_doubt = false
}

pub fn Home.doubt(edit self) { @is_in_doubt = true }

pub fn Home.angle(self, position: TruePosition, settings: Settings) -> Int? {
  Int((try @travel_to(position)).floor_mod(settings.counts_per_turn))
}

pub fn Home.turns(self, position: TruePosition, settings: Settings) -> Int? {
  Int.of((try @travel_to(position)).floor_div(settings.counts_per_turn))
}

fn Home.travel_to(self, position: TruePosition) -> i128? {
  if @is_in_doubt { none } else { position - (try @place) }
}
