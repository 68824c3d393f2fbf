// A face that's slightly out of flat makes a different surface for each way of cutting it into
// triangles between its corners. The search sees one of those cuts. If another would change a
// solid's verdict, neither verdict is safe, since splitting the face would change it.
//
// A leeway is the most that another cut could change a penetration by, in the grid's units. It
// settles most solids at once. Only one that's within its leeway of a limit has its cuts compared.
import big { Integer }
import ./breach
import ./building { Solid }
import ./envelope { Drum }
import ./face { Face, Warp }
import ./geometry { Triangle, Vector }
import ./limit { Limit }
import ./number { larger, quotient_rounded_up }
import ./outline
import ./source { Mistake }
import ./worst { Worst }

const undecided =
  "this face isn't flat, and passes or fails by how it's cut, so split it into triangles"

// `found` is the greatest penetration of `triangles`, which are the one cut that was searched.
pub data Searched { triangles: List<Triangle>, found: Worst, leeway: Integer }

// Searches a solid as it's cut now. Fails if another cut would change whether it clears the limits.
pub fn search(limits: [Limit], solid: Solid, step: Integer) -> Searched {
  require limits.size > 0, step.sign() > 0
  claim if succeeds {
    result.triangles == solid.surface()
      and result.found == worst.find(limits, solid.surface(), step)
  }

  claim if every face in solid.faces { face.warp is none } { succeeds }

  triangles = solid.triangles()
  found = worst.find(limits, triangles, step)
  leeway = greatest_leeway(limits, solid.faces, found, step)
  if deciding_face(limits, solid.faces, found, step, leeway) is some(index) {
    fail Mistake { line: solid.faces[index].written_on, message: undecided }
  }

  Searched { triangles, found, leeway }
}

// The leeway of all these faces together. `found` is their penetration as they're cut now.
fn greatest_leeway(limits: [Limit], faces: [Face], found: Worst, step: Integer) -> Integer {
  claim if every face in faces { face.warp is none } { result.value() == 0 }

  var most = Integer.from_int(0)
  for face in faces { most = larger(most, leeway_under(limits[found.limit], face)) }

  // A wall's leeway under another limit only counts if a cut may be further through that one than
  // the figure. A roof's is the same under all of them.
  figure = found.depth.steps.mul(step)
  for face in faces {
    if not (face.warp is some(warp) and warp.is_wall()) { continue }
    drum = Drum(face)
    for limit in limits {
      if drum.is_clear_of(limit, figure) { continue }
      own = leeway_under(limit, face)
      if own.compare(most) > 0 and may_exceed(limit, face, figure) { most = own }
    }
  }

  most
}

// The leeway of one face under one limit.
pub fn leeway_under(limit: Limit, face: Face) -> Integer {
  warp = face.warp else return Integer.from_int(0)

  // A wall's cuts are side by side, so they're under different parts of a limit.
  if warp.is_wall() { warp.depth.mul(steepness(limit)) } else { warp.depth }
}

// The most that a limit rises for each 1 in plan, by its slope and the ground's, rounded up.
fn steepness(limit: Limit) -> Integer {
  line = limit.to.minus(limit.from)
  ground = quotient_rounded_up(line.z.abs(), larger(line.x.abs(), line.y.abs()))
  ground.add(quotient_rounded_up(limit.slope.rise, limit.slope.run))
}

// If this is false, no cut of the face is more than `margin` above the limit.
fn may_exceed(limit: Limit, face: Face, margin: Integer) -> Bool {
  lowered = margin.sub(leeway_under(limit, face))
  if not worst.exceeds(limit, face.triangles(), lowered) { return false }

  // That was quick, but a wall's leeway supposes that the limit is at its steepest all the way.
  warp = face.warp else return true
  not warp.is_wall() or worst.exceeds(limit, envelope.surface(face, warp), margin)
}

// Returns the index of the first face whose cut decides whether these faces clear the limits.
fn deciding_face(
  limits: [Limit],
  faces: [Face],
  found: Worst,
  step: Integer,
  leeway: Integer,
) -> Size? {
  claim if every face in faces { face.warp is none } { result is none }

  // Every cut has the same penetration, as when all the faces are flat.
  if leeway.is_zero() { return none }

  // Every cut passes, since this one's penetration is at most the figure.
  figure = found.depth.steps.mul(step)
  if figure.add(leeway).sign() <= 0 { return none }

  // Every cut fails, since this one's is less than a step under the figure.
  if figure.sub(step).compare(leeway) >= 0 { return none }

  var deciding: Size? = none
  for index, face in faces {
    outcomes = outcomes_of(limits, face)
    if not outcomes.can_pass { return none }  // This face fails the solid, however any is cut.
    if outcomes.can_fail { deciding = deciding else index }
  }

  deciding
}

// Whether any cut of the face pokes through the limit.
pub fn can_poke(limit: Limit, face: Face) -> Bool { outcomes_of([limit], face).can_fail }

// Whether some cut passes, and whether some cut fails. Neither is true if there's no cut.
data Outcomes { can_pass: Bool, can_fail: Bool }

fn outcomes_of(limits: [Limit], face: Face) -> Outcomes {
  near = limits.filter(limit => may_exceed(limit, face, Integer.from_int(0)))
  if near.is_empty() { return Outcomes { can_pass: true, can_fail: false } }

  triangles = face.triangles()
  if face.warp is some(warp)
      and not near.any(limit => worst.exceeds(limit, triangles, leeway_under(limit, face))) {
    return outcomes_of_every_cut(near, face, warp)
  }

  Outcomes { can_pass: false, can_fail: true }
}

// The part of a face that has two of its corners and those between them, closed by a chord.
// `crossings` counts how that chord crosses a ray from each end of the limits.
data Piece { outcomes: Outcomes, crossings: Int }

// `between[first][last]` is the piece with those corners. Each of its cuts is a triangle on its
// chord, and a cut of the piece on either side. If no triangle turns against the outline, none can
// leave it or overlap another. One that doesn't turn at all is a sliver, such as a fan leaves along
// a straight side.
//
// There are far too many triangles to search. But one can only poke through on a side, or right
// above an end of a lot line, as src/breach.stet explains. So each chord is searched, and a
// triangle only if its sides go around an end that some cut may be above.
fn outcomes_of_every_cut(limits: [Limit], face: Face, warp: Warp) -> Outcomes {
  corners = face.corners
  facing = corners.map(corner => corner.seen_along(warp.axis))
  winding = outline.winding_of(facing)
  cover = envelope.surface(face, warp)
  ends = limits.flat_map(limit => [limit.from, limit.to]).filter(end => is_above(cover, end))
  no_cut = Outcomes { can_pass: false, can_fail: false }
  clear = Outcomes { can_pass: true, can_fail: false }
  var between =
    List.filled(corners.size, List.filled(corners.size, Piece { outcomes: no_cut, crossings: 0 }))

  for last in 1..corners.size {
    for first in reverse 0..last {
      (a, c) = (corners[first], corners[last])
      crossings = ends.sum(end => outline.crossing(a, c, end))
      var outcomes = if last == first + 1 { clear } else { no_cut }
      for tip in first + 1..last {
        (before, after) = (between[first][tip], between[tip][last])
        if not (before.outcomes.has_cut() and after.outcomes.has_cut()) { continue }

        middle = if before.crossings + after.crossings == crossings {
          clear
        } else {
          outcomes_of_triangle(limits, a, corners[tip], c)
        }

        // The turn is slow to find, so wait until it matters.
        more = outcomes.either(middle.both(before.outcomes).both(after.outcomes))
        if more != outcomes and outline.turn(facing[first], facing[tip], facing[last]) != -winding {
          outcomes = more
        }
      }

      // Searching the chord is slow too, and can only rule out passing.
      if outcomes.can_pass {
        outcomes = outcomes.both(outcomes_of_triangle(limits, a, c, c))
      }

      between[first][last] = Piece { outcomes, crossings }
    }
  }

  between[0][corners.size - 1].outcomes
}

fn is_above(triangles: [Triangle], point: Vector) -> Bool {
  triangles.any(triangle => outline.contains([triangle.a, triangle.b, triangle.c], point))
}

fn outcomes_of_triangle(limits: [Limit], a: Vector, b: Vector, c: Vector) -> Outcomes {
  triangle = Triangle { a, b, c }
  is_through = limits.any(limit => breach.find(limit, triangle, Integer.from_int(0)) is not none)
  Outcomes { can_pass: not is_through, can_fail: is_through }
}

fn Outcomes.has_cut(self) -> Bool { @can_pass or @can_fail }

// For two parts that are side by side.
fn Outcomes.both(self, other: Outcomes) -> Outcomes {
  Outcomes { can_pass: @can_pass and other.can_pass, can_fail: @can_fail or other.can_fail }
}

// For two ways of cutting one part.
fn Outcomes.either(self, other: Outcomes) -> Outcomes {
  Outcomes { can_pass: @can_pass or other.can_pass, can_fail: @can_fail or other.can_fail }
}
