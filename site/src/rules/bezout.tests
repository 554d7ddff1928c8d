expect bezout(240, 46) == (-9, 47)

test "the weights make the greatest common divisor" {
  for a in 1..=40 {
    for b in 0..=40 {
      (u, v) = bezout(a, b)
      expect u * a + v * b == a.gcd(b)
    }
  }
}
