import ./model { Small }

type Radicand = Int where 1 <= it <= 9

test "agrees with floats, which are exact for a square" (whole: Small, roots: Small, n: Radicand) {
  value = F64(whole) + F64(roots) * F64(n).sqrt()
  expected = if value > 0.0 { 1 } else if value < 0.0 { -1 } else { 0 }
  expect sign(Integer.from_int(whole), Integer.from_int(roots), Integer.from_int(n)) == expected
}
