// Shapes that hold every cut of a face, so that a limit which clears one clears them all.
import big { Integer }
import ./face { Face, Warp }
import ./geometry { Triangle, Vector, vector }
import ./limit { Limit }
import ./number { larger, smaller }

// The surface of the space that the face sweeps, as it moves by its depth each way along its axis.
pub fn surface(face: Face, warp: Warp) -> List<Triangle> {
  direction = match warp.axis {
    :x => vector(1, 0, 0)
    :y => vector(0, 1, 0)
    :z => vector(0, 0, 1)
  }

  shift = direction.times(warp.depth)
  var triangles = List<Triangle>()
  for offset in [shift, shift.times(Integer.from_int(-1))] {
    for piece in face.triangles() {
      triangles.push(Triangle {
        a: piece.a.plus(offset),
        b: piece.b.plus(offset),
        c: piece.c.plus(offset),
      })
    }
  }

  for at, from in face.corners {
    to = face.corners[(at + 1) % face.corners.size]
    triangles.push(Triangle { a: from.plus(shift), b: from.minus(shift), c: to.plus(shift) })
    triangles.push(Triangle { a: to.plus(shift), b: to.minus(shift), c: from.minus(shift) })
  }

  triangles
}

// An upright cylinder, with `top` at the middle of its lid. It's rough, but far quicker to test.
pub data Drum { top: Vector, radius: Integer }

pub fn Drum.new(face: Face) -> Drum {
  var top = copy face.corners[0], radius = Integer.from_int(0)
  for corner in face.corners {
    top.z = larger(top.z, corner.z)
    radius = larger(radius, corner.x.sub(top.x).abs().add(corner.y.sub(top.y).abs()))
  }

  Drum { top, radius }
}

// If this is true, no part of it is more than `margin` above the limit. It takes the lot line to go
// on forever, at the height of its lower end.
pub fn Drum.is_clear_of(self, limit: Limit, margin: Integer) -> Bool {
  height = @top.z.sub(margin).sub(smaller(limit.from.z, limit.to.z))
  if height.sign() <= 0 { return true }

  // Both are multiplied by the slope's rise, and `distance` by the line's length too.
  needed = height.mul(limit.slope.run).add(@radius.mul(limit.slope.rise))
  distance = limit.to.minus(limit.from).plan_cross(@top.minus(limit.from)).mul(limit.slope.rise)
  needed.mul(needed).mul(limit.length_squared()).compare(distance.mul(distance)) <= 0
}
