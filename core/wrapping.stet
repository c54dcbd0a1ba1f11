// Decodes a counter that wraps around.

// How many values a counter has, such as 65_536 for one of 16 bits. With fewer than three, a step
// forward would look the same as a step back.
pub type Modulus = Int where it >= 3

// Returns the counts moved between two snapshots, by the shorter way round. If they're exactly half
// the range apart it returns none, since neither way is shorter.
pub fn counts_between(from: Int, to: Int, modulus: Modulus) -> Int? {
  require 0 <= from < modulus, 0 <= to < modulus

  claim (result is none) == (2 * (to - from).abs() == modulus)
  claim if result is some(counts) {
    -modulus < 2 * counts < modulus and [to - modulus, to, to + modulus].has(from + counts)
  }

  forward = if to >= from { to - from } else { to - from + modulus }
  backward = modulus - forward
  if forward < backward { forward } else if backward < forward { -backward } else { none }
}

pub proof fn finds_short_moves(from: Int, to: Int, modulus: Modulus) {
  require -modulus < 2 * (to - from) < modulus

  claim counts_between(from.floor_mod(modulus), to.floor_mod(modulus), modulus) is some(counts)
    and counts == to - from
}
