// The modular group SL₂(ℤ), whose members are the changes of variables.

// The matrix with rows (p q) and (r s). It replaces x by px + qy, and y by rx + sy.
pub type Matrix {
  pub readonly p: Int,
  pub readonly q: Int,
  pub readonly r: Int,
  pub readonly s: Int,
}
  claim @p * @s - @q * @r == 1

pub fn Matrix.identity() -> Matrix { Matrix { p: 1, q: 0, r: 0, s: 1 } }

// This is Tᵏ, which replaces x by x + ky.
pub fn Matrix.shift(k: Int) -> Matrix { Matrix { p: 1, q: k, r: 0, s: 1 } }

// This is S, which replaces (x, y) by (−y, x).
pub fn Matrix.flip() -> Matrix { Matrix { p: 0, q: -1, r: 1, s: 0 } }

pub fn Matrix.times(self, other: Matrix) -> Matrix {
  Matrix {
    p: @p * other.p + @q * other.r,
    q: @p * other.q + @q * other.s,
    r: @r * other.p + @s * other.r,
    s: @r * other.q + @s * other.s,
  }
}

pub fn Matrix.inverse(self) -> Matrix { Matrix { p: @s, q: -@q, r: -@r, s: @p } }

pub fn Matrix.negated(self) -> Matrix { Matrix { p: -@p, q: -@q, r: -@r, s: -@s } }

pub fn Matrix.determinant(self) -> Int {
  claim result == 1

  @p * @s - @q * @r
}

// Returns the entries, row by row.
pub fn Matrix.entries(self) -> List<Int> { [@p, @q, @r, @s] }
