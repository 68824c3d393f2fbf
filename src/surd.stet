// A line's length is a square root, so positions along it are compared as `whole` + `roots` * √n.
import big { Integer }

// Returns the sign of `whole` + `roots` * √`n`.
pub fn sign(whole: Integer, roots: Integer, n: Integer) -> Int {
  whole.mul(whole.abs()).add(roots.mul(roots.abs()).mul(n)).sign()
}
