// Notices an index pulse that doesn't come, as when its line is broken.

import ./settings { Settings }

pub type Watchdog {
  // The positions that are within one and a half turns of the latest pulse. They're worked out
  // once, since every sample is checked against them.
  pub readonly lowest: i128,
  pub readonly highest: i128,
  pub readonly is_overdue: Bool = false,
}

// Starts from the counted position at which a pulse came.
pub fn Watchdog.new(pulse_at: Int, settings: Settings) -> Watchdog {
  reach = 3 * i128(settings.counts_per_turn) / 2
  Watchdog { lowest: pulse_at - reach, highest: pulse_at + reach }
}

// The pulse stays overdue even if the position then comes back.
pub fn Watchdog.watch(edit self, position: Int) {
  if position < @lowest or position > @highest { @is_overdue = true }
}
