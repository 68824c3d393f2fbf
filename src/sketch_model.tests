// Works out, in floats, what the report has to say about what src/sketch.tests draws. It shares no
// arithmetic with the program.
import vectors { vec3 }
import ./model { Spot }
import ./sketch { Line, Mark, Panel, one }

fn spot(mark: Mark) -> Spot { vec3(F64(mark.x), F64(mark.y), F64(mark.z)) / F64(one) }

fn ends(lines: [Line], index: Size) -> (Spot, Spot) {
  (spot(lines[index].corner), spot(lines[(index + 1) % lines.size].corner))
}

// How far along a line its nearest point is, where 0 and 1 are its ends.
fn part_along(from: Spot, to: Spot, at: Spot) -> F64 {
  (at - from).xy().dot((to - from).xy()) / (to - from).xy().length_squared()
}

// How far a spot is above one line's limit.
pub fn penetration(lines: [Line], index: Size, at: Spot) -> F64 {
  (from, to) = ends(lines, index)
  ground = from.mix(to, part_along(from, to, at).clamp(0.0, 1.0))
  start = F64(lines[index].start) / F64(one)
  at.z - (ground.z + start + lines[index].slope * (at - ground).xy().length())
}

// Between the places where it passes the line's ends, a straight side's penetration has one peak.
fn greatest_on_side(lines: [Line], index: Size, a: Spot, b: Spot) -> F64 {
  (from, to) = ends(lines, index)
  (at_a, at_b) = (part_along(from, to, a), part_along(from, to, b))
  var stops: List<F64> = [0.0, 1.0], greatest = -F64.infinity()
  for end in [0.0, 1.0] {
    if (at_a - end) * (at_b - end) < 0.0 { stops.push((end - at_a) / (at_b - at_a)) }
  }

  stops.sort_by(stop => stop)
  for i in 1..stops.size {
    var low = stops[i - 1], high = stops[i]
    while high - low > 1e-10 {
      (left, right) = (low + (high - low) * 0.49, low + (high - low) * 0.51)
      is_rising =
        penetration(lines, index, a.mix(b, left)) < penetration(lines, index, a.mix(b, right))
      if is_rising { low = left } else { high = right }
    }

    greatest = max(greatest, penetration(lines, index, a.mix(b, low)))
  }

  greatest
}

// The panel's greatest penetration of one limit: on a side, above a corner of the lot, or else on a
// grid, in case those two aren't enough.
pub fn greatest_penetration(panel: Panel, lines: [Line], index: Size) -> F64 {
  corners = panel.corners().map(corner => spot(corner))
  var greatest = -F64.infinity(), inside = List<(F64, F64)>()
  for i, corner in corners {
    greatest =
      max(greatest, greatest_on_side(lines, index, corner, corners[(i + 1) % corners.size]))
  }

  (origin, across, up) = (spot(panel.origin), spot(panel.across), spot(panel.up))
  if panel.across.x * panel.up.y != panel.across.y * panel.up.x {
    for line in lines {
      offset = spot(line.corner) - origin
      inside.push(
        (offset.cross(up).z / across.cross(up).z, across.cross(offset).z / across.cross(up).z)
      )
    }
  }

  for i in 0..64 { inside.push((F64(i / 8) + 0.41, F64(i % 8) + 0.23)) }
  for (u, v) in inside.filter(((u, v)) => model.contains(panel.ring, u, v)) {
    greatest = max(greatest, penetration(lines, index, origin + across * u + up * v))
  }

  greatest
}

// How far a spot is from the panel's nearest point.
pub fn distance(panel: Panel, at: Spot) -> F64 {
  corners = panel.corners().map(corner => spot(corner))
  var nearest = F64.infinity()
  for i, corner in corners {
    side = corners[(i + 1) % corners.size] - corner
    part = ((at - corner).dot(side) / max(side.length_squared(), 1e-30)).clamp(0.0, 1.0)
    nearest = min(nearest, (at - corner - side * part).length())
  }

  (offset, across, up) = (at - spot(panel.origin), spot(panel.across), spot(panel.up))
  normal = across.cross(up)
  if normal.length() < 1e-12 { return nearest }
  u = offset.cross(up).dot(normal) / normal.length_squared()
  v = across.cross(offset).dot(normal) / normal.length_squared()
  if model.contains(panel.ring, u, v) {
    offset.dot(normal).abs() / normal.length()
  } else {
    nearest
  }
}

// The positions along a line of some of the panel's points that are above its limit.
pub fn positions_through(panel: Panel, lines: [Line], index: Size) -> List<F64> {
  var spots = panel.corners().map(corner => spot(corner))
  for i in 0..256 {
    (u, v) = (F64(i / 16) / 2.0 + 0.21, F64(i % 16) / 2.0 + 0.13)
    if model.contains(panel.ring, u, v) {
      spots.push(spot(panel.origin) + spot(panel.across) * u + spot(panel.up) * v)
    }
  }

  (from, to) = ends(lines, index)
  spots
    .filter(at => penetration(lines, index, at) > 1e-7)
    .map(at => part_along(from, to, at) * (to - from).xy().length())
}
