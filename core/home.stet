// Measures the shaft's travel from home, which is where the first index pulse came.

import ./index { TruePosition }
import ./settings { Settings }

type Place = i128 where -(1 << 65) <= it <= 1 << 65

pub type Home {
  // The true position of home, or none before the first index pulse. Rehoming can put it up to half
  // a turn beyond any that the shaft has.
  pub readonly place: Place? = none,
  // Whether there's been an impossible transition since the latest index pulse.
  pub readonly is_in_doubt: Bool = false,
  // Whether the next index pulse is to choose the turn that home is in.
  pub readonly is_rehoming: Bool = false,
}

pub fn Home.new() -> Home { Home {} }

// Takes an index pulse, once any counts that it shows to be lost have been added up.
pub fn Home.update(edit self, pulse: TruePosition, settings: Settings) {
  place = @place else pulse
  self = Home { place: if @is_rehoming { nearest(place, pulse, settings) } else { place } }
}

// Moves a place by whole turns to be nearest the pulse, or behind it on a tie.
fn nearest(place: Place, pulse: TruePosition, settings: Settings) -> Place {
  claim result.floor_mod(settings.counts_per_turn) == place.floor_mod(settings.counts_per_turn)
  claim -settings.counts_per_turn < 2 * (pulse - result) <= settings.counts_per_turn

  turn = settings.counts_per_turn
  past = (pulse - place).floor_mod(turn)
  if 2 * past <= turn { pulse - past } else { pulse - past + turn }
}

pub fn Home.rehome(edit self) { @is_rehoming = true }

pub fn Home.doubt(edit self) { @is_in_doubt = true }

pub fn Home.angle(self, position: TruePosition, settings: Settings) -> Int? {
  Int((try @travel_to(position)).floor_mod(settings.counts_per_turn))
}

pub fn Home.turns(self, position: TruePosition, settings: Settings) -> Int? {
  if @is_rehoming { return none }
  Int.of((try @travel_to(position)).floor_div(settings.counts_per_turn))
}

fn Home.travel_to(self, position: TruePosition) -> i128? {
  if @is_in_doubt { none } else { position - (try @place) }
}
