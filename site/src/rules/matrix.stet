// The modular group SL₂(ℤ), whose members are the changes of variables.

// The matrix with rows (p q) and (r s). It replaces x by px + qy, and y by rx + sy.
pub type Matrix {
  pub readonly p: Int,
  pub readonly q: Int,
  pub readonly r: Int,
  pub readonly s: Int,
}
  claim @p * @s - @q * @r == 1

pub fn Matrix.identity() -> Matrix {
  claim has_rows(result, (1, 0), (0, 1))

  Matrix { p: 1, q: 0, r: 0, s: 1 }
}

// This is Tᵏ, which replaces x by x + ky.
pub fn Matrix.shift(k: Int) -> Matrix {
  claim has_rows(result, (1, k), (0, 1))

  Matrix { p: 1, q: k, r: 0, s: 1 }
}

// This is S, which replaces (x, y) by (−y, x).
pub fn Matrix.flip() -> Matrix {
  claim has_rows(result, (0, -1), (1, 0))

  Matrix { p: 0, q: -1, r: 1, s: 0 }
}

pub fn Matrix.times(self, other: Matrix) -> Matrix {
  claim is_product(result, self, other)

  Matrix {
    p: @p * other.p + @q * other.r,
    q: @p * other.q + @q * other.s,
    r: @r * other.p + @s * other.r,
    s: @r * other.q + @s * other.s,
  }
}

pub fn Matrix.inverse(self) -> Matrix {
  claim is_product(Matrix.identity(), self, result)

  Matrix { p: @s, q: -@q, r: -@r, s: @p }
}

pub fn Matrix.negated(self) -> Matrix { Matrix { p: -@p, q: -@q, r: -@r, s: -@s } }

pub fn Matrix.determinant(self) -> Int {
  claim result == 1

  @p * @s - @q * @r
}

// Returns the entries, row by row.
pub fn Matrix.entries(self) -> List<Int> { [@p, @q, @r, @s] }

// This lets a proof name a matrix that no code works out.
pub spec fn matrix_of(p: Int, q: Int, r: Int, s: Int) -> Matrix {
  require p * s - q * r == 1 and max(max(p, q), max(r, s)) <= Int.max_value()
  require min(min(p, q), min(r, s)) >= Int.min_value()

  Matrix { p, q, r, s }
}

pub spec fn has_rows(matrix: Matrix, top: (Int, Int), bottom: (Int, Int)) -> Bool {
  (matrix.p, matrix.q) == top and (matrix.r, matrix.s) == bottom
}

// This says that `product` is left × right, in that order and with that sign.
pub spec fn is_product(product: Matrix, left: Matrix, right: Matrix) -> Bool {
  has_rows(product, row_times(left.p, left.q, right), row_times(left.r, left.s, right))
}

spec fn row_times(first: Int, second: Int, matrix: Matrix) -> (Int, Int) {
  (first * matrix.p + second * matrix.r, first * matrix.q + second * matrix.s)
}

// Returns what the matrix puts in place of (x, y).
pub spec fn replacement(matrix: Matrix, x: Int, y: Int) -> (Int, Int) {
  (matrix.p * x + matrix.q * y, matrix.r * x + matrix.s * y)
}
