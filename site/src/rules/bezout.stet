// Euclid's algorithm, extended to write a greatest common divisor in terms of its numbers.
import ./form { Middle, Outer }

// Returns u and v such that ua + vb is the greatest common divisor.
pub fn bezout(a: Int, b: Int) -> (Int, Int) {
  require a >= 1 and b >= 0
  claim result.0 * a + result.1 * b == a.gcd(b)
  claim -b <= result.0 <= max(b, 1) and -a <= result.1 <= a
  claim terminates
  claim never panics

  var divisor = a, u = 1, v = 0
  var rest = b, next_u = 0, next_v = 1
  while rest > 0 {
    invariant divisor >= 1 and rest >= 0 and divisor.gcd(rest) == a.gcd(b)
    invariant u * a + v * b == divisor and next_u * a + next_v * b == rest

    // The weights alternate in sign, so these keep them small.
    invariant if next_v > 0 { u >= 0 >= next_u and v <= 0 } else { u <= 0 <= next_u and v >= 0 }
    invariant (u * rest - next_u * divisor, next_v * divisor - v * rest)
      == if next_v > 0 { (b, a) } else { (-b, -a) }

    quotient = divisor / rest
    (divisor, rest) = (rest, divisor % rest)
    (u, next_u) = (next_u, u - quotient * next_u)
    (v, next_v) = (next_v, v - quotient * next_v)
  }

  (u, v)
}

// Returns u, v and w such that ua + vb + wc is the greatest common divisor of all three.
pub fn bezout_of_three(a: Outer, b: Outer, c: Middle) -> (Int, Int, Int) {
  spec of_two = max(c, -c) + 1
  claim result.0 * a + result.1 * b + result.2 * c == a.gcd(b).gcd(c)
  claim -of_two * b <= result.0 <= of_two * b and -of_two * a <= result.1 <= of_two * a
  claim -a <= result.2 <= a
  claim terminates
  claim never panics

  (of_a, of_b) = bezout(a, b)
  (of_both, of_c) = bezout(a.gcd(b), c.abs())
  (of_both * of_a, of_both * of_b, if c < 0 { -of_c } else { of_c })
}
