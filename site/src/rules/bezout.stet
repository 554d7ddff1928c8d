// Euclid's algorithm, extended to write a greatest common divisor in terms of its two numbers.

// Returns u and v such that ua + vb is the greatest common divisor.
pub fn bezout(a: Int, b: Int) -> (Int, Int) {
  require a >= 1 and b >= 0
  claim result.0 * a + result.1 * b == a.gcd(b)
  claim result.0.abs() <= max(b, 1) and result.1.abs() <= a
  claim terminates
  claim never panics

  var divisor = a, u = 1, v = 0
  var rest = b, next_u = 0, next_v = 1
  while rest > 0 {
    quotient = divisor / rest
    (divisor, rest) = (rest, divisor % rest)
    (u, next_u) = (next_u, u - quotient * next_u)
    (v, next_v) = (next_v, v - quotient * next_v)
  }

  (u, v)
}
