// Decodes two signal lines that are a quarter of a cycle apart.

// The levels of the two lines. Moving forward, `a` rises before `b` does.
pub data Lines { a: Bool, b: Bool }

// How many quarters of a cycle the lines are past both being low.
pub table phase(a: Bool, b: Bool) -> Int {
  false | false => 0
  true  | false => 1
  true  | true  => 2
  false | true  => 3
}

// Returns the counts moved between two states. If both lines changed it returns none, since two
// steps forward and two steps back look the same.
pub fn counts_between(from: Lines, to: Lines) -> Int? {
  claim (result is none) == (from.a != to.a and from.b != to.b)
  claim (result == 0) == (from == to)
  claim (result == 1) == (to.a != from.b and to.b == from.a)
  claim (result == -1) == (to.a == from.b and to.b != from.a)

  match (phase(to.a, to.b) - phase(from.a, from.b)).floor_mod(4) {
    0 => 0
    1 => 1
    3 => -1
    else => none
  }
}
