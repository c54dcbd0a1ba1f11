// What a user can choose about an encoder.

pub type Interval = Duration where it > 0s
pub type TimeConstant = Duration where it >= 0s

pub data Settings {
  // With two signal lines, this is four times the number of pulses that one line gives in a turn.
  counts_per_turn: Int where it >= 1,
  // The speed is zero once no pulse has arrived for this long, so one count in this time is the
  // slowest that's measured without a break. For a counter, add the time between snapshots.
  stop_timeout: Interval = 1s,
  // Fast pulses are counted for this long at a time. The speed is also held for this long after a
  // pulse, which rides out contact bounce.
  window: Interval = 10ms,
  // The time constant of the filter on the speed, or 0s for no filter. For a counter, make it
  // several times as long as the time between snapshots.
  smoothing: TimeConstant = 20ms,
  // How many counts apart two index pulses can be with nothing lost. That's the index's width less
  // 1 if each pulse is passed in after the count that it rises with, and otherwise its width plus
  // 1. Such an index can hide a loss of up to twice this.
  index_tolerance: Size = 0,
  // Turn this off if the speed really does vary in the same way in every turn, as a crank's does.
  // That can't be told from uneven spacing, and would be taken out of the speed.
  learns_spacing: Bool = true,
  // How far off a timestamp can be, such as the clock's tick. If you poll the two lines, give the
  // time between polls. The speed is measured over at least this long, no pulse is overdue for
  // twice this long, and spacing is only learned from pulses that are at least 20 times this far
  // apart.
  resolution: Interval = 1us,
}

// The settings that can be changed while an encoder runs.
pub data Tuning { stop_timeout: Interval, window: Interval, smoothing: TimeConstant }

pub fn Tuning.of(settings: Settings) -> Tuning {
  claim result.applied_to(settings) == settings

  Tuning {
    stop_timeout: settings.stop_timeout,
    window: settings.window,
    smoothing: settings.smoothing,
  }
}

pub fn Tuning.applied_to(self, settings: Settings) -> Settings {
  Settings { ..settings, stop_timeout: @stop_timeout, window: @window, smoothing: @smoothing }
}
