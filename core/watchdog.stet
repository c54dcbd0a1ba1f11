// Notices an index pulse that doesn't come, as when its line is broken.

import ./settings { Settings }

pub type Watchdog {
  // The counted position at which the latest pulse came, or the start before the first.
  pub readonly pulse_at: Int = 0,
  pub readonly is_overdue: Bool = false,
}

pub fn Watchdog.new(pulse_at: Int) -> Watchdog { Watchdog { pulse_at } }

// The pulse is overdue from when the position is over one and a half turns from the latest one,
// even if it then comes back.
pub fn Watchdog.watch(edit self, position: Int, settings: Settings) {
  distance = (i128(position) - @pulse_at).abs()
  if 2 * distance > 3 * i128(settings.counts_per_turn) { @is_overdue = true }
}
