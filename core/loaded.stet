// A spacing that the user has loaded.
//
// Marks and gaps are numbered by angle, so nothing here has to change when an index pulse lines the
// wheel up again. Gap n lies between marks n and n + 1.

import ./pulse { Direction, Distance, Magnitude, Stride, Travel, min_distance }
import ./settings { Settings }
import ./shifts { Shift, distance_of }

// How far the widths' sum may be from a turn, as a share of one.
const max_sum_error = 0.001

pub type LoadedSpacing {
  pub readonly widths: List<Magnitude>,
  // Each mark's shift, so that a move over many gaps needn't add them up.
  shifts: List<Shift>,
}
  claim @shifts.size == @widths.size

// Scales the widths to add up to a turn. Returns none if they can't be those of this wheel.
pub fn LoadedSpacing.of(widths: [F64], settings: Settings) -> LoadedSpacing? {
  claim if result is some(wheel) { wheel.is_scaled_from(widths) }
  claim if result is not none {
    widths.size == settings.counts_per_turn
      and every width in widths { width.is_finite() and width > 0.0 }
  }

  if widths.size != settings.counts_per_turn { return none }

  var places = List<F64>(), total = 0.0
  for gap, width in widths {
    invariant total >= 0.0 and places.size == gap
    invariant identical(total, widths[..gap].sum())
    invariant every passed in 0..gap { widths[passed].is_finite() and widths[passed] > 0.0 }
    invariant every place in places { 0.0 <= place <= total }

    if not (width.is_finite() and width > 0.0) { return none }
    places.push(total)
    total += width
  }

  turn = F64(widths.size)
  prove 1.0 <= turn <= 3e14
  if not is_a_turn(total, turn) { return none }

  prove identical(total, widths.sum())
  scale = turn / total
  prove 0.0 < scale <= 1e15
  LoadedSpacing {
    widths: widths.map(width => width * scale),
    shifts: List.filled_by(places.size, mark => shift_of(mark, places[mark], scale)),
  }
}

// Each addition rounds, which mustn't put a sum that's just at the limit beyond it.
fn is_a_turn(total: F64, turn: F64) -> Bool {
  proved require 1.0 <= turn <= 3e14

  claim if result { 0.5 <= total <= 1e15 }

  (total - turn).abs() <= (max_sum_error + turn * F64.epsilon()) * turn
}

fn shift_of(mark: Size, place: F64, scale: F64) -> Shift {
  proved require 0.0 <= place <= 1e15, 0.0 < scale <= 1e15

  place * scale - F64(mark)
}

// Takes a pulse that ended at `angle`, a number of `marks` forward of the mark that was last
// crossed before it, and returns how far that really is.
pub fn LoadedSpacing.travel(self, direction: Direction, angle: Int, marks: Int) -> Travel {
  proved require 0 <= angle < @widths.size

  // A single count is as long as the gap that it left, and the next is expected after this one.
  claim if result is :new_mark(stride) {
    stride.next_gap == max(@widths[angle], min_distance)
      and if marks is -1 | 1 {
        stride.distance == max(@widths[(angle - marks).floor_mod(@widths.size)], min_distance)
      }
  }

  if marks == 0 { return :same_mark }

  turn = @widths.size
  distance = if marks is -1 | 1 {
    @width((angle - marks).floor_mod(turn))
  } else {
    mark = if direction is :forward { angle } else { (angle + 1) % turn }
    distance_of(marks, from: @shifts[(mark - marks % turn).floor_mod(turn)], to: @shifts[mark])
  }

  :new_mark(Stride { distance, next_gap: @width(angle) })
}

fn LoadedSpacing.width(self, gap: Int) -> Distance {
  proved require 0 <= gap < @widths.size

  max(@widths[gap], min_distance)
}

pub spec fn LoadedSpacing.is_scaled_from(self, widths: [F64]) -> Bool {
  @widths.size == widths.size and every gap in 0..widths.size {
    identical(F64(@widths[gap]), widths[gap] * (F64(widths.size) / widths.sum()))
  }
}
