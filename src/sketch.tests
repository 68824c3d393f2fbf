// Draws lots and buildings, writes them as files, and works out in floats what their report has to
// say. Lengths are whole numbers of 0.00001, so a face that's drawn flat is exactly flat.
import random { Rng }
import vectors { vec3 }
import ./geometry { vector }
import ./model { Spot }
import ./outline

pub const one = 100_000

pub data Mark { x: Int, y: Int, z: Int }
pub type Ring = List<(Int, Int)>

pub data Line { corner: Mark, start: Int, slope_text: Text, slope: F64 }

// The corner (u, v) of `ring` is at `origin` + u * `across` + v * `up`.
pub data Panel { solid: Text, ring: Ring, origin: Mark, across: Mark, up: Mark }

pub fn Mark.spot(self) -> Spot { vec3(F64(@x), F64(@y), F64(@z)) / F64(one) }

fn between(edit rng: Rng, low: Int, high: Int, grain: Int) -> Int {
  low + rng.below((high - low) / grain + 1) * grain
}

// Coarse numbers often touch and line up. Fine ones have more places than the report.
fn draw_grain(edit rng: Rng) -> Int { [one, one / 4, 2][rng.below(3)] }

fn is_simple(ring: [(Int, Int)]) -> Bool {
  ring.size >= 3 and outline.clashing_sides(ring.map(((u, v)) => vector(u, v, 0))) is none
}

// Coordinates are even, from 0 to 8, so the middle of a side is whole too.
pub fn draw_ring(edit rng: Rng, extra_corners: Int) -> Ring {
  var ring: Ring = [(2, 2), (6, 2), (4, 6)]
  for _ in 0..extra_corners {
    corner = (2 * rng.below(5), 2 * rng.below(5))
    for at in 0..ring.size {
      ring.insert(at, corner)
      if is_simple(ring) { break }
      _ = ring.remove(at)
    }
  }

  if rng.below(2) == 0 { ring.reverse() }
  ring
}

pub fn draw_lot(edit rng: Rng) -> List<Line> {
  (ground_grain, start_grain) = (draw_grain(edit rng), draw_grain(edit rng))
  var lines = List<Line>()
  for (u, v) in draw_ring(edit rng, 5) {
    ground = between(edit rng, -2 * one, 2 * one, ground_grain)
    (rise, run, degrees) = (rng.below(5), 1 + rng.below(3), rng.below(70))
    (slope_text, slope) = match rng.below(3) {
      0 => ("{degrees}.5deg", (F64(degrees) + 0.5).to_radians().tan())
      1 => ("{rise}:{run}.25", F64(rise) / (F64(run) + 0.25))
      else => ("{rise}:{run}", F64(rise) / F64(run))
    }

    corner = Mark { x: (u - 4) * 3 * one, y: (v - 4) * 3 * one, z: ground }
    lines.push(Line {
      corner,
      start: between(edit rng, 0, 6 * one, start_grain),
      slope_text,
      slope,
    })
  }

  lines
}

fn draw_mark(edit rng: Rng, reach: Int, grain: Int) -> Mark {
  Mark {
    x: between(edit rng, -reach, reach, grain),
    y: between(edit rng, -reach, reach, grain),
    z: between(edit rng, -reach, reach, grain),
  }
}

pub fn draw_panel(edit rng: Rng) -> Panel {
  grain = draw_grain(edit rng)
  var across = draw_mark(edit rng, one, grain), up = draw_mark(edit rng, one, grain)
  match rng.below(3) {
    0 => (across.z, up.z) = (0, 0)  // A level roof's corners are the likeliest to mislead.
    1 => (up.x, up.y) = (0, 0)
    else => {}
  }

  Panel {
    solid: ["house", "shed", "wing #2"][rng.below(3)],
    ring: draw_ring(edit rng, rng.below(8)),
    origin: draw_mark(edit rng, 6 * one, grain),
    across,
    up,
  }
}

pub fn Panel.corners(self) -> List<Mark> {
  @ring.map(((u, v)) => Mark {
    x: @origin.x + u * @across.x + v * @up.x,
    y: @origin.y + u * @across.y + v * @up.y,
    z: @origin.z + u * @across.z + v * @up.z,
  })
}

pub fn twice_area(ring: [(Int, Int)]) -> Int {
  var total = 0
  for i, (u, v) in ring {
    (next_u, next_v) = ring[(i + 1) % ring.size]
    total += u * next_v - v * next_u
  }

  total
}

// Returns the two pieces on either side of a diagonal, or none if it doesn't run inside the ring.
fn halves(ring: [(Int, Int)], from: Size, to: Size) -> (Ring, Ring)? {
  (near, far) = (copy ring[from..to + 1], ring[to..] + ring[..from + 1])
  if not (is_simple(near) and is_simple(far)) { return none }
  if twice_area(near).sign() != twice_area(far).sign() { return none }
  (near, far)
}

// Splits a panel between its corners and the middles of its sides.
pub fn Panel.pieces(self, edit rng: Rng) -> List<Panel> {
  var whole = Ring()
  for i, (u, v) in @ring {
    (next_u, next_v) = @ring[(i + 1) % @ring.size]
    whole.extend([(u, v), ((u + next_u) / 2, (v + next_v) / 2)])
  }

  var rings: List<Ring> = [whole]
  for _ in 0..12 {
    at = rng.below(rings.size)
    (a, b) = (rng.below(rings[at].size), rng.below(rings[at].size))
    (near, far) = halves(rings[at], min(a, b), max(a, b)) else continue
    rings[at] = near
    rings.push(far)
  }

  rings.map(ring => Panel { ..self, ring })
}

pub fn decimal_text(length: Int) -> Text {
  var text = (F64(length) / F64(one)).to_fixed(5)
  while text.ends_with("0") { _ = text.pop() }
  text.trim_suffix(".")
}

pub fn lot_file(lines: [Line], permits: [Permit] = []) -> Text {
  var file = ""
  for index, line in lines {
    Mark { x, y, z } = line.corner
    file.add("corner {decimal_text(x)} {decimal_text(y)} ground {decimal_text(z)}\n")
    file.add("line side {index} start {decimal_text(line.start)} slope {line.slope_text}\n")
  }

  file + permits_text(permits)
}

// Each face starts at any of its corners, may repeat one, and numbers them in any of OBJ's ways.
pub fn building_file(edit rng: Rng, panels: [Panel], is_y_up: Bool) -> Text {
  has_objects = rng.below(2) == 0
  var file = "", vertex_count = 0
  for panel in panels {
    file.add(
      if has_objects { "o {panel.solid}\ng part {rng.below(2)}\n" } else { "g {panel.solid}\n" }
    )
    corners = panel.corners()
    for corner in corners {
      (y, z) = if is_y_up { (corner.z, -corner.y) } else { (corner.y, corner.z) }
      file.add("v {decimal_text(corner.x)} {decimal_text(y)} {decimal_text(z)}\nvn 0 0 1\n")
    }

    first = rng.below(corners.size)
    file.add("f")
    for i in 0..corners.size + rng.below(2) {
      at = (first + i) % corners.size
      word = [" {vertex_count + at + 1}", " {at - corners.size}//1"][rng.below(2)]
      file.add(word.repeat(if rng.below(8) == 0 { 2 } else { 1 }))
    }

    file.add("\n")
    vertex_count += corners.size
  }

  file
}

fn ends(lines: [Line], index: Size) -> (Spot, Spot) {
  (lines[index].corner.spot(), lines[(index + 1) % lines.size].corner.spot())
}

// How far along a line its nearest point is, where 0 and 1 are its ends.
fn part_along(from: Spot, to: Spot, at: Spot) -> F64 {
  (at - from).xy().dot((to - from).xy()) / (to - from).xy().length_squared()
}

// How far a spot is above one line's limit.
pub fn penetration(lines: [Line], index: Size, at: Spot) -> F64 {
  (from, to) = ends(lines, index)
  ground = from.mix(to, part_along(from, to, at).clamp(0.0, 1.0))
  start = F64(lines[index].start) / F64(one)
  at.z - (ground.z + start + lines[index].slope * (at - ground).xy().length())
}

// Between the places where it passes the line's ends, a straight side's penetration has one peak.
fn greatest_on_side(lines: [Line], index: Size, a: Spot, b: Spot) -> F64 {
  (from, to) = ends(lines, index)
  (at_a, at_b) = (part_along(from, to, a), part_along(from, to, b))
  var stops: List<F64> = [0.0, 1.0], greatest = -F64.infinity()
  for end in [0.0, 1.0] {
    if (at_a - end) * (at_b - end) < 0.0 { stops.push((end - at_a) / (at_b - at_a)) }
  }

  stops.sort_by(stop => stop)
  for i in 1..stops.size {
    var low = stops[i - 1], high = stops[i]
    while high - low > 1e-10 {
      (left, right) = (low + (high - low) * 0.49, low + (high - low) * 0.51)
      is_rising =
        penetration(lines, index, a.mix(b, left)) < penetration(lines, index, a.mix(b, right))
      if is_rising { low = left } else { high = right }
    }

    greatest = max(greatest, penetration(lines, index, a.mix(b, low)))
  }

  greatest
}

// The panel's greatest penetration of one limit: on a side, above a corner of the lot, or else on a
// grid, in case those two aren't enough.
pub fn Panel.greatest(self, lines: [Line], index: Size) -> F64 {
  corners = @corners().map(corner => corner.spot())
  var greatest = -F64.infinity(), inside = List<(F64, F64)>()
  for i, corner in corners {
    greatest =
      max(greatest, greatest_on_side(lines, index, corner, corners[(i + 1) % corners.size]))
  }

  (origin, across, up) = (@origin.spot(), @across.spot(), @up.spot())
  if @across.x * @up.y != @across.y * @up.x {
    for line in lines {
      offset = line.corner.spot() - origin
      inside.push(
        (offset.cross(up).z / across.cross(up).z, across.cross(offset).z / across.cross(up).z)
      )
    }
  }

  for i in 0..64 { inside.push((F64(i / 8) + 0.41, F64(i % 8) + 0.23)) }
  for (u, v) in inside.filter(((u, v)) => model.contains(@ring, u, v)) {
    greatest = max(greatest, penetration(lines, index, origin + across * u + up * v))
  }

  greatest
}

// How far a spot is from the panel's nearest point.
pub fn Panel.distance(self, at: Spot) -> F64 {
  corners = @corners().map(corner => corner.spot())
  var nearest = F64.infinity()
  for i, corner in corners {
    side = corners[(i + 1) % corners.size] - corner
    part = ((at - corner).dot(side) / max(side.length_squared(), 1e-30)).clamp(0.0, 1.0)
    nearest = min(nearest, (at - corner - side * part).length())
  }

  (offset, across, up) = (at - @origin.spot(), @across.spot(), @up.spot())
  normal = across.cross(up)
  if normal.length() < 1e-12 { return nearest }
  u = offset.cross(up).dot(normal) / normal.length_squared()
  v = across.cross(offset).dot(normal) / normal.length_squared()
  if model.contains(@ring, u, v) { offset.dot(normal).abs() / normal.length() } else { nearest }
}

// The positions along a line of some of the panel's points that are above its limit.
pub fn Panel.positions_through(self, lines: [Line], index: Size) -> List<F64> {
  var spots = @corners().map(corner => corner.spot())
  for i in 0..256 {
    (u, v) = (F64(i / 16) / 2.0 + 0.21, F64(i % 16) / 2.0 + 0.13)
    if model.contains(@ring, u, v) {
      spots.push(@origin.spot() + @across.spot() * u + @up.spot() * v)
    }
  }

  (from, to) = ends(lines, index)
  spots
    .filter(at => penetration(lines, index, at) > 1e-7)
    .map(at => part_along(from, to, at) * (to - from).xy().length())
}

// A number is none for `any`, and `on` is empty for all lines.
pub data Permit { height: Int?, length: Int?, solids: List<Text>, on: List<Size> }

pub fn Permit.covers(self, solid: Text, line: Size) -> Bool {
  @solids.has(solid) and (@on.is_empty() or @on.has(line))
}

fn draw_amount(edit rng: Rng, most: Int) -> Int? {
  if rng.below(3) == 0 { none } else { between(edit rng, 0, most, 2) }
}

fn draw_permits(edit rng: Rng, solids: [Text], line_count: Size) -> List<Permit> {
  var permits = List<Permit>()
  all_lines = List.filled_by(line_count, line => Size(line))
  for _ in 0..3 {
    var permit = Permit {
      height: draw_amount(edit rng, 8 * one),
      length: draw_amount(edit rng, 12 * one),
      solids: [],
      on: if rng.below(2) == 0 { [] } else { all_lines.filter(_ => rng.below(2) == 0) },
    }

    for solid in solids {
      is_free = (if permit.on.is_empty() { all_lines } else { permit.on }).all(
        line => not permits.any(other => other.covers(solid, line))
      )
      if is_free and rng.below(3) > 0 { permit.solids.push(solid) }
    }

    if not permit.solids.is_empty() { permits.push(permit) }
  }

  permits
}

fn permits_text(permits: [Permit]) -> Text {
  var file = ""
  for index, permit in permits {
    height = permit.height.map(amount => decimal_text(amount)) else "any"
    length = permit.length.map(amount => decimal_text(amount)) else "any"
    file.add("allowance permit {index} height {height} length {length}\n")
    for solid in permit.solids { file.add("solid {solid}\n") }
    for line in permit.on { file.add("on side {line}\n") }
  }

  file
}

pub data Project { lines: List<Line>, panels: List<Panel>, permits: List<Permit> }

pub fn draw_project(edit rng: Rng, most_panels: Int) -> Project {
  lines = draw_lot(edit rng)
  panels = List.filled_by(1 + rng.below(most_panels), _ => draw_panel(edit rng))
  permits = draw_permits(edit rng, solids_of(panels), lines.size)
  Project { lines, panels, permits }
}

// The solids' names, in the order of the report.
pub fn solids_of(panels: [Panel]) -> List<Text> { Set.of(panels.map(panel => panel.solid)).keys() }
