// How far a surface pokes through one limit, and where along its line.
import big { Integer }
import ./breach
import ./geometry { Triangle }
import ./limit { Limit }
import ./stretch { Stretch }
import ./worst

// Its lengths are in steps.
pub data Through { penetration: Integer, stretches: List<Stretch> }

// Returns none if it pokes through nowhere.
pub fn find(limit: Limit, triangles: [Triangle], step: Integer) -> Through? {
  require step.sign() > 0

  pieces = stretches(limit, triangles, Integer.from_int(0), step)
  if pieces.is_empty() { return none }
  Through {
    penetration: worst.find([limit], triangles, step).depth.steps,
    stretches: stretch.joined(pieces),
  }
}

// The stretches of each triangle, which aren't yet joined.
pub fn stretches(
  limit: Limit,
  triangles: [Triangle],
  margin: Integer,
  step: Integer,
) -> List<Stretch> {
  require step.sign() > 0

  triangles.flat_map(triangle => breach.stretches(limit, triangle, margin, step))
}
