// A line's length is a square root, so positions along it are compared as `whole` + `roots` * √n.
part proofs/surds

import big { Integer }

pub spec data Surd { whole: Int, roots: Int }

// Squaring keeps the order of two numbers, if each keeps its sign.
pub spec fn Surd.sign(self, n: Int) -> Int {
  opaque

  claim -1 <= result <= 1

  (signed_square(@whole) + signed_square(@roots) * n).sign()
}

pub spec fn signed_square(number: Int) -> Int { number * number.abs() }

pub spec fn Surd.plus(self, other: Surd) -> Surd {
  Surd { whole: @whole + other.whole, roots: @roots + other.roots }
}

pub spec fn Surd.times(self, factor: Int) -> Surd {
  Surd { whole: @whole * factor, roots: @roots * factor }
}

pub spec fn Surd.product(self, other: Surd, n: Int) -> Surd {
  Surd {
    whole: @whole * other.whole + @roots * other.roots * n,
    roots: @whole * other.roots + @roots * other.whole,
  }
}

// Returns the sign of `whole` + `roots` * √`n`.
pub fn sign(whole: Integer, roots: Integer, n: Integer) -> Int {
  claim result == Surd { whole: whole.value(), roots: roots.value() }.sign(n.value())

  whole.mul(whole.abs()).add(roots.mul(roots.abs()).mul(n)).sign()
}
