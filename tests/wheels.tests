// Simulates wheels whose marks are unevenly spaced, for the tests that learn, save or load one.
import ./signals { Rig }

// The width of each gap in counts, from position 0.
pub const uneven = [1.3, 0.7, 1.0, 0.4, 2.5, 0.6, 0.9, 0.6]

// The uneven wheel, from an index at position 3.
pub const saved = [0.4, 2.5, 0.6, 0.9, 0.6, 1.3, 0.7, 1.0]

// Moves over gaps of these widths, taking `pace` for each evenly spaced count.
pub fn spin(edit rig: Rig, widths: [F64], counts: Int, pace: Duration) {
  for _ in 0..counts.abs() {
    rig.jump(counts.sign(), after: scaled(pace, widths[rig.shaft.floor_mod(widths.size)]))
  }
}

pub fn scaled(time: Duration, factor: F64) -> Duration {
  ((F64(time.micros()) * factor).round().to_int() else panic("a test's times are short")) * 1us
}

pub fn is_spaced_as(spacing: List<F64>?, widths: [F64], tolerance: F64 = 1e-9) -> Bool {
  learned = spacing else return false
  learned.size == widths.size
    and widths.size.all_below(gap => learned[gap].is_near(widths[gap], tolerance))
}
