// What a user can choose about an encoder.

pub type Interval = Duration where it > 0s

pub data Settings {
  // The speed is zero once no pulse has arrived for this long, so one count in this time is the
  // slowest that can be measured.
  stop_timeout: Interval = 1s,
  // The speed is held for this long after a pulse, which rides out contact bounce.
  window: Interval = 10ms,
}
