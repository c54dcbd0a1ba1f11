// Measures the shaft's travel from home, which is where the first index pulse came.

import ./index { TruePosition }
import ./settings { Settings }

type HomePosition = i128 where -(1 << 65) <= it <= 1 << 65

pub type Home {
  // The true position of home, or none before the first index pulse. Rehoming can put it up to half
  // a turn beyond any that the shaft has.
  pub readonly position: HomePosition? = none,
  // Whether there's been an impossible transition since the latest index pulse.
  pub readonly is_in_doubt: Bool = false,
  // Whether the next index pulse is to choose the turn that home is in.
  pub readonly is_rehoming: Bool = false,
}

pub fn Home.new() -> Home { Home {} }

// Takes an index pulse, once any counts that it shows to be lost have been added up.
pub fn Home.update(edit self, pulse: TruePosition, settings: Settings) {
  home = @position else pulse
  self = Home { position: if @is_rehoming { nearest(home, pulse, settings) } else { home } }
}

// Moves home by whole turns to be nearest the pulse, or behind it on a tie.
fn nearest(home: HomePosition, pulse: TruePosition, settings: Settings) -> HomePosition {
  claim result.floor_mod(settings.counts_per_turn) == home.floor_mod(settings.counts_per_turn)
  claim -settings.counts_per_turn < 2 * (pulse - result) <= settings.counts_per_turn

  turn = settings.counts_per_turn
  past = (pulse - home).floor_mod(turn)
  if 2 * past <= turn { pulse - past } else { pulse - past + turn }
}

pub fn Home.rehome(edit self) { @is_rehoming = true }

pub fn Home.doubt(edit self) { @is_in_doubt = true }

pub fn Home.angle(self, shaft: TruePosition, settings: Settings) -> Int? {
  Int((try @travel_to(shaft)).floor_mod(settings.counts_per_turn))
}

pub fn Home.turns(self, shaft: TruePosition, settings: Settings) -> Int? {
  if @is_rehoming { return none }
  Int.of((try @travel_to(shaft)).floor_div(settings.counts_per_turn))
}

fn Home.travel_to(self, shaft: TruePosition) -> i128? {
  if @is_in_doubt { none } else { shaft - (try @position) }
}
