// The height limit that rises from one lot line.
import big { Integer }
import ./geometry { Vector }

pub data Slope { rise: Integer, run: Integer } where not rise.negative, run.sign() > 0

// `from` and `to` are the ends of the lot line, lifted to the height at which the limit starts.
pub data Limit { from: Vector, to: Vector, slope: Slope } where from.x != to.x or from.y != to.y
