// Makes the signals that a real encoder would, without using any of the package's logic.
import tachometer { Lines }

// Two square waves with a period of four counts, the second a count behind the first.
pub fn lines_at(position: Int) -> Lines {
  Lines { a: (position - 1).floor_mod(4) < 2, b: (position - 2).floor_mod(4) < 2 }
}
