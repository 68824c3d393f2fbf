// Finds a surface's greatest penetration of any limit, rounded up to a whole number of steps.
//
// The lowest limit is the one that a point is furthest above, so each limit is searched by itself.
import big { Integer }
import ./breach
import ./geometry { Triangle, Vector }
import ./limit { Limit }

// The point at `weights` is more than `steps` - 1 steps above a limit. If it's below, `steps` is
// zero or negative.
pub data Depth { steps: Integer, weights: Vector }

// `limit` and `triangle` are indexes. Among equals, they're the first.
pub data Worst { depth: Depth, limit: Size, triangle: Size }

// Touching a limit is allowed.
pub fn Worst.passes(self) -> Bool { @depth.steps.sign() <= 0 }

pub fn find(limits: [Limit], triangles: [Triangle], step: Integer) -> Worst {
  require limits.size > 0, triangles.size > 0, step.sign() > 0

  var worst = Worst { depth: any_depth(limits[0], triangles[0], step), limit: 0, triangle: 0 }
  for limit_index, limit in limits {
    for index, triangle in triangles {
      deeper = deeper_than(limit, triangle, step, worst.depth.steps) else continue
      depth = deepest(limit, triangle, step, deeper)
      worst = Worst { depth, limit: limit_index, triangle: index }
    }
  }

  worst
}

fn deeper_than(limit: Limit, triangle: Triangle, step: Integer, steps: Integer) -> Depth? {
  weights = try breach.find(limit, triangle, steps.mul(step))
  Depth { steps: steps.add_int(1), weights }
}

// Returns some depth that the triangle reaches, to start the search from.
fn any_depth(limit: Limit, triangle: Triangle, step: Integer) -> Depth {
  var steps = Integer.from_int(-1)
  loop {
    if deeper_than(limit, triangle, step, steps) is some(depth) { return depth }
    steps = steps.mul_int(2)
  }
}

// Doubles its stride from a known depth until the triangle is clear, and then bisects.
fn deepest(limit: Limit, triangle: Triangle, step: Integer, take known: Depth) -> Depth {
  var reached = known, stride = Integer.from_int(1)
  var clear = copy reached.steps
  while deeper_than(limit, triangle, step, clear) is some(depth) {
    reached = depth
    clear = clear.add(stride)
    stride = stride.mul_int(2)
  }

  while reached.steps.compare(clear) < 0 {
    middle = reached.steps.add(clear).shr(1)
    if deeper_than(limit, triangle, step, middle) is some(depth) {
      reached = depth
    } else {
      clear = middle
    }
  }

  reached
}
