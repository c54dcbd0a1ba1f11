// A spacing that the user has loaded.
//
// Marks and gaps are numbered by angle, so nothing here has to change when an index pulse lines the
// wheel up again. Gap n lies between marks n and n + 1.

import ./pulse { Direction, Distance, Magnitude, Stride, Travel, min_distance }
import ./settings { Settings }
import ./spacing { Shift, distance_of }

// How far the widths' sum may be from a turn, as a share of one.
const max_sum_error = 0.001

pub type LoadedSpacing {
  pub readonly widths: List<Magnitude>,
  // How many counts forward of its even place each mark is, so that a move over many gaps needn't
  // add them up.
  shifts: List<Shift>,
}
  claim @shifts.size == @widths.size

// Scales the widths to add up to a turn. Returns none if they can't be those of this wheel.
pub fn LoadedSpacing.of(widths: [F64], settings: Settings) -> LoadedSpacing? {
  if widths.size != settings.counts_per_turn { return none }

  var places = List<F64>(), total = 0.0
  for width in widths {
    if not (width.is_finite() and width > 0.0) { return none }
    places.push(total)
    total += width
  }

  // Each addition rounds, which mustn't put a sum that's just at the limit beyond it.
  turn = F64(widths.size)
  if (total - turn).abs() > (max_sum_error + turn * F64.epsilon()) * turn { return none }

  scale = turn / total
  LoadedSpacing {
    widths: widths.map(width => width * scale),
    shifts: List.filled_by(places.size, mark => places[mark] * scale - F64(mark)),
  }
}

// Takes a pulse that ended at `angle`, a number of `marks` forward of the mark that was last
// crossed before it, and returns how far that really is.
pub fn LoadedSpacing.travel(self, direction: Direction, angle: Int, marks: Int) -> Travel {
  proved require 0 <= angle < @widths.size

  if marks == 0 { return :same_mark }

  turn = @widths.size
  distance = if marks is -1 | 1 {
    @width((angle - marks).floor_mod(turn))
  } else {
    mark = if direction is :forward { angle } else { (angle + 1) % turn }
    distance_of(marks, from: @shifts[(mark - marks % turn).floor_mod(turn)], to: @shifts[mark])
  }

  :new_mark(Stride { distance, next_gap: @width(angle) })
}

fn LoadedSpacing.width(self, gap: Int) -> Distance {
  proved require 0 <= gap < @widths.size

  max(@widths[gap], min_distance)
}
