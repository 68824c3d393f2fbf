// Claims have no real numbers, so these show that a Surd's sign behaves as a real number's does.
part of surd

proof fn square_keeps_order(a: Int, b: Int) {
  claim (a < b) == (signed_square(a) < signed_square(b))
  claim (a == b) == (signed_square(a) == signed_square(b))
}

proof fn square_of_product(a: Int, b: Int) {
  claim signed_square(a * b) == signed_square(a) * signed_square(b)
}

pub proof fn Surd.sign_of_parts(self, n: Int) {
  require n > 0

  claim if @whole >= 0 and @roots >= 0 { @sign(n) == max(@whole.sign(), @roots.sign()) }
  claim if @whole <= 0 and @roots <= 0 { @sign(n) == min(@whole.sign(), @roots.sign()) }
}

pub proof fn Surd.sign_of_multiple(self, factor: Int, n: Int) {
  claim @times(factor).sign(n) == @sign(n) * factor.sign()

  square_of_product(@whole, factor)
  square_of_product(@roots, factor)
  sign_of_product(signed_square(@whole) + signed_square(@roots) * n, signed_square(factor))
}

proof fn sign_of_product(a: Int, b: Int) { claim (a * b).sign() == a.sign() * b.sign() }

// If the roots cancel, the wholes decide.
proof fn roots_cancel(x: Surd, y: Surd, n: Int) {
  require x.roots + y.roots == 0, x.sign(n) >= 0, y.sign(n) >= 0

  claim (x.whole + y.whole).sign() == max(x.sign(n), y.sign(n))

  square_keeps_order(-y.whole, x.whole)
}

pub proof fn sign_of_sum(x: Surd, y: Surd, n: Int) {
  require n > 0, x.sign(n) >= 0, y.sign(n) >= 0

  claim x.plus(y).sign(n) == max(x.sign(n), y.sign(n))

  sum = x.plus(y)
  back = sum.times(-1)
  sum.sign_of_multiple(-1, n)
  if sum.sign(n) > 0 {
    if x.sign(n) == 0 and y.sign(n) == 0 { three_cancel(x.times(-1), y.times(-1), sum, n) }
  } else {
    three_cancel(x, y, back, n)
  }
}

// Three numbers that add up to zero, none of them negative, are all zero.
proof fn three_cancel(x: Surd, y: Surd, z: Surd, n: Int) {
  require n > 0, x.sign(n) >= 0, y.sign(n) >= 0, z.sign(n) >= 0
  require x.whole + y.whole + z.whole == 0, x.roots + y.roots + z.roots == 0

  claim x.sign(n) == 0 and y.sign(n) == 0 and z.sign(n) == 0

  if x.roots == 0 and y.roots == 0 {} else if x.roots != 0
      and y.roots.sign() != x.roots.sign()
      and z.roots.sign() != x.roots.sign() {
    cancel_against(x, y, z, n)
  } else if y.roots != 0 and x.roots.sign() != y.roots.sign() and z.roots.sign() != y.roots.sign() {
    cancel_against(y, x, z, n)
  } else {
    cancel_against(z, x, y, n)
  }
}

// The same, where the roots of x make up for those of both the others.
proof fn cancel_against(x: Surd, y: Surd, z: Surd, n: Int) {
  require n > 0, x.sign(n) >= 0, y.sign(n) >= 0, z.sign(n) >= 0
  require x.whole + y.whole + z.whole == 0, x.roots + y.roots + z.roots == 0
  require x.roots != 0, y.roots.sign() != x.roots.sign(), z.roots.sign() != x.roots.sign()

  claim x.sign(n) == 0 and y.sign(n) == 0 and z.sign(n) == 0

  balance(x, y, n)
  balance(x, z, n)
}

proof fn balance(x: Surd, y: Surd, n: Int) {
  require x.sign(n) >= 0, y.sign(n) >= 0, x.roots != 0, y.roots.sign() != x.roots.sign()

  spec left = x.whole * y.roots.abs() + y.whole * x.roots.abs()
  claim left >= 0
  claim if left == 0 { y.sign(n) == 0 and (y.roots == 0 or x.sign(n) == 0) }

  x.sign_of_multiple(y.roots.abs(), n)
  y.sign_of_multiple(x.roots.abs(), n)
  roots_cancel(x.times(y.roots.abs()), y.times(x.roots.abs()), n)
}

pub proof fn sign_of_mix(a: Int, x: Surd, b: Int, y: Surd, n: Int) {
  require n > 0, a >= 0, b >= 0, x.sign(n) >= 0, y.sign(n) >= 0

  claim x.times(a).plus(y.times(b)).sign(n) == max(x.sign(n) * a.sign(), y.sign(n) * b.sign())

  x.sign_of_multiple(a, n)
  y.sign_of_multiple(b, n)
  sign_of_sum(x.times(a), y.times(b), n)
}

spec fn Surd.times_root(self, n: Int) -> Surd { Surd { whole: @roots * n, roots: @whole } }

proof fn Surd.root_keeps_sign(self, n: Int) {
  require n > 0

  claim @times_root(n).sign(n) == @sign(n)

  square_of_product(@roots, n)
}

// This is positive if the whole outweighs the roots.
spec fn Surd.norm(self, n: Int) -> Int {
  opaque
  @whole * @whole - @roots * @roots * n
}

proof fn Surd.larger_part_decides(self, n: Int) {
  require n > 0

  claim if @norm(n) > 0 { @sign(n) == @whole.sign() and @whole != 0 }
  claim if @norm(n) < 0 { @sign(n) == @roots.sign() and @roots != 0 }
  claim if @sign(n) == 0 { @norm(n) == 0 }
  claim if @norm(n) == 0 and @sign(n) >= 0 and (@whole < 0 or @roots < 0) { @sign(n) == 0 }
}

proof fn norm_of_product(x: Surd, y: Surd, n: Int) {
  claim x.product(y, n).norm(n) == x.norm(n) * y.norm(n)
}

pub proof fn product_is_positive(x: Surd, y: Surd, n: Int) {
  require n > 0, x.sign(n) >= 0, y.sign(n) >= 0

  claim x.product(y, n).sign(n) >= min(x.sign(n), y.sign(n))

  if x.whole >= 0 and x.roots >= 0 {} else if y.whole >= 0 and y.roots >= 0 {
    product_with_plain(y, x, n)
  } else {
    product_of_mixed(x, y, n)
  }
}

proof fn product_with_plain(x: Surd, y: Surd, n: Int) {
  require n > 0, x.whole >= 0, x.roots >= 0, y.sign(n) >= 0

  claim x.product(y, n).sign(n) >= min(x.sign(n), y.sign(n))

  y.root_keeps_sign(n)
  sign_of_mix(x.whole, y, x.roots, y.times_root(n), n)
}

// Each has a negative part, which the other outweighs or equals.
proof fn product_of_mixed(x: Surd, y: Surd, n: Int) {
  require n > 0, x.sign(n) >= 0, y.sign(n) >= 0
  require x.whole < 0 or x.roots < 0, y.whole < 0 or y.roots < 0

  claim x.product(y, n).sign(n) >= min(x.sign(n), y.sign(n))

  x.sign_of_parts(n)
  y.larger_part_decides(n)
  norm_of_product(x, y, n)
  sign_of_product(x.norm(n), y.norm(n))
  signs_of_parts(x, y, n)
}

proof fn signs_of_parts(x: Surd, y: Surd, n: Int) {
  require n > 0,
    x.whole != 0,
    y.whole != 0,
    x.roots.sign() == -x.whole.sign(),
    y.roots.sign() == -y.whole.sign()

  spec both = x.product(y, n)
  claim if x.whole.sign() == y.whole.sign() {
    both.whole > 0 and both.roots < 0
  } else {
    both.whole < 0 and both.roots > 0
  }
}
