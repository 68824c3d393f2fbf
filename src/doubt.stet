// Refuses a face that's out of flat, if its cut could change whether a solid is allowed.
//
// Heights and lines are settled exactly, by the `cuts.search` that settles whether a solid passes:
// it's allowed just when it clears the limits, each raised by as much as its allowance lets it
// through. Lengths are only estimated, on the safe side.
import big { Integer }
import parallel
import ./allowance { Terms }
import ./building { Solid }
import ./cuts
import ./face { Face }
import ./geometry { Triangle, Vector }
import ./limit { Limit }
import ./number { larger, quotient_rounded_up, smaller }
import ./ruler { Ruler, Station }
import ./source { Mistake }
import ./stretch { Stretch }
import ./survey { Brief, Survey }
import ./through

const unmeasured = "this face isn't flat, and may exceed an allowance's length by how it's cut, "
  + "so split it into triangles"

// What may become of one allowance's length on one line, over all cuts. A doubt has the line in the
// building file of the face to blame.
type Fit = within | too_long | in_doubt(Int)

// It relies on `verdict.judge` to refuse a solid that only some cuts put through a limit.
pub fn check(brief: Brief, surveys: [Survey]) {
  if not brief.solids.any(solid => brief.allowances.names(solid.name) and has_warp(solid.faces)) {
    return
  }

  fits = parallel.filled_by(surveys.size, line => fits_on(brief, line, surveys[line]))
  for at, solid in brief.solids {
    is_through = surveys.any(along => along.findings[at] is not none)
    if is_through and brief.allowances.names(solid.name) { check_solid(brief, solid, fits) }
  }
}

fn has_warp(faces: [Face]) -> Bool { faces.any(face => face.warp is not none) }

fn check_solid(brief: Brief, solid: Solid, fits: [List<Fit>]) {
  // The solid has to clear `ceilings` to be allowed, if each length that's in doubt is within its
  // allowance.
  var ceilings = List<Limit>(), doubts = List<(Size, Int)>()
  for line, limit in brief.limits {
    if brief.allowances.covering(solid.name, line) is some(index)
        and fits[line][index] != :too_long {
      if fits[line][index] is :in_doubt(blamed) { doubts.push((line, blamed)) }
      if brief.terms(index).height is some(height) { ceilings.push(limit.raised(height)) }
    } else {
      ceilings.push(limit)
    }
  }

  if doubts.is_empty() and not has_warp(solid.faces) { return }

  // If it doesn't clear them, it fails however it's cut, and whatever the lengths.
  if not ceilings.is_empty() and not cuts.search(ceilings, solid, brief.step).found.passes() {
    return
  }

  for (line, blamed) in doubts {
    if solid.faces.any(face => cuts.can_poke(brief.limits[line], face)) {
      fail Mistake { line: blamed, message: unmeasured }
    }
  }
}

// Returns one for each allowance.
fn fits_on(brief: Brief, line: Size, along: Survey) -> List<Fit> {
  var faces = List.filled(brief.allowances.list.size, List<read Face>())
  for solid in brief.solids {
    index = brief.allowances.covering(solid.name, line) else continue
    for face in solid.faces { faces[index].push(face) }
  }

  List.filled_by(faces.size, index => {
    terms = brief.terms(index)
    is_too_long = terms.is_too_long(along.usages[index].length)
    if tipping_face(brief.limits[line], faces[index], terms, is_too_long, brief.step)
        is some(blamed) {
      :in_doubt(blamed)
    } else if is_too_long {
      :too_long
    } else {
      :within
    }
  })
}

// Takes each face in turn at its worst for the answer `is_too_long`. Returns the line in the
// building file of the one that changes that answer, if any does.
fn tipping_face(
  limit: Limit,
  faces: [read Face],
  terms: Terms,
  is_too_long: Bool,
  step: Integer,
) -> Int? {
  if terms.length is none or faces.all(face => face.warp is none) { return none }

  estimates =
    faces.map(face => if is_too_long { fewest(limit, face, step) } else { most(limit, face, step) })
  if exceeds_length(terms, estimates) == is_too_long { return none }

  own = faces.map(face => through.stretches(limit, face.triangles(), Integer.from_int(0), step))
  tipping = faces.size.partition_point(
    last => exceeds_length(terms, estimates[..last + 1] + own[last + 1..]) == is_too_long
  )
  faces[tipping].written_on
}

fn exceeds_length(terms: Terms, by_face: [List<Stretch>]) -> Bool {
  terms.is_too_long(stretch.total(stretch.joined(by_face.flat_map(pieces => pieces))))
}

// These hold the stretches of every cut of the face.
fn most(limit: Limit, face: Face, step: Integer) -> List<Stretch> {
  pieces = through.stretches(limit, face.triangles(), cuts.leeway_under(limit, face).neg(), step)
  if pieces.is_empty() or face.warp is none { return pieces }
  if not cuts.can_poke(limit, face) { return [] }

  (shift, span) = (drift(face, step), span_of(limit, face.corners, step))
  pieces.map(piece => Stretch {
    from: larger(piece.from.sub(shift), span.from),
    to: smaller(piece.to.add(shift), span.to),
  })
}

// The stretches of every cut of the face hold these. Each cut has the face's sides.
fn fewest(limit: Limit, face: Face, step: Integer) -> List<Stretch> {
  pieces = through.stretches(limit, face.triangles(), cuts.leeway_under(limit, face), step)
  if face.warp is none { return pieces }

  corners = face.corners
  sides = List.filled_by(corners.size, at => Triangle {
    a: corners[at],
    b: corners[at],
    c: corners[(at + 1) % corners.size],
  })

  // Each piece is connected, so drift can move its ends, but can't open a gap in it.
  shift = drift(face, step)
  narrowed = pieces.filter_map(piece => {
    (from, to) = (piece.from.add(shift), piece.to.sub(shift))
    if from.compare(to) < 0 { Stretch { from, to } } else { none }
  })

  narrowed + through.stretches(limit, sides, Integer.from_int(0), step)
}

// How many steps another cut could move a point in plan. A roof's cuts are above one another.
fn drift(face: Face, step: Integer) -> Integer {
  if face.warp is some(warp) and warp.is_wall() {
    quotient_rounded_up(warp.depth, step)
  } else {
    Integer.from_int(0)
  }
}

// No cut reaches further along the line than the corners do.
fn span_of(limit: Limit, corners: [Vector], step: Integer) -> Stretch {
  (ruler, line) = (Ruler(limit, step), limit.to.minus(limit.from))
  spans = corners.map(corner => ruler.around(Station {
    along: line.plan_dot(corner.minus(limit.from)),
    scale: Integer.from_int(1),
  }))

  var span = copy spans[0]
  for other in spans { span = span.hull(other) }
  span
}
