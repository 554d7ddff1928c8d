// The page calls its six shades the cosets of Γ(2), and this proves it. Nothing here runs.
import ../rules/matrix { Matrix, is_product }
import ./tiling { Tile }

// Two tiles have the same shade just when the matrix from one to the other is in Γ(2), whose
// members are the identity modulo 2.
pub proof fn shades_are_cosets(from: Tile, between: Matrix, to: Tile) {
  require is_product(to.matrix, between, from.matrix)

  claim (from.coset() == to.coset()) == (parities(between) == (true, false, false, true))

  // A shade stands for one matrix modulo 2.
  coset_names_parities(from, to)

  // Modulo 2 the first tile's matrix is invertible, so only the identity leaves it as it is.
  parity_of_entry(between.p, from.matrix.p, between.q, from.matrix.r)
  parity_of_entry(between.p, from.matrix.q, between.q, from.matrix.s)
  parity_of_entry(between.r, from.matrix.p, between.s, from.matrix.r)
  parity_of_entry(between.r, from.matrix.q, between.s, from.matrix.s)
  determinant_is_odd(from.matrix)
}

proof fn coset_names_parities(first: Tile, second: Tile) {
  claim (first.coset() == second.coset()) == (parities(first.matrix) == parities(second.matrix))

  determinant_is_odd(first.matrix)
}

proof fn determinant_is_odd(matrix: Matrix) {
  claim (is_odd(matrix.p) and is_odd(matrix.s)) != (is_odd(matrix.q) and is_odd(matrix.r))

  parity_of_product(matrix.p, matrix.s)
}

proof fn parity_of_product(x: Int, y: Int) { claim is_odd(x * y) == (is_odd(x) and is_odd(y)) }

proof fn parity_of_entry(w: Int, x: Int, y: Int, z: Int) {
  claim is_odd(w * x + y * z) == ((is_odd(w) and is_odd(x)) != (is_odd(y) and is_odd(z)))
}

spec fn is_odd(n: Int) -> Bool { n.floor_mod(2) == 1 }

spec fn parities(matrix: Matrix) -> (Bool, Bool, Bool, Bool) {
  (is_odd(matrix.p), is_odd(matrix.q), is_odd(matrix.r), is_odd(matrix.s))
}
