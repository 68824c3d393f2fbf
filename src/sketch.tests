// Draws lots, buildings and allowances at random. Lengths are whole numbers of 0.00001, so a face
// that's drawn flat is exactly flat.
import random { Rng }
import ./geometry { vector }
import ./outline

pub const one = 100_000

pub data Mark { x: Int, y: Int, z: Int }
pub type Ring = List<(Int, Int)>

pub data Line { corner: Mark, start: Int, slope_text: Text, slope: F64 }

// The corner (u, v) of `ring` is at `origin` + u * `across` + v * `up`.
pub data Panel { solid: Text, ring: Ring, origin: Mark, across: Mark, up: Mark }

fn between(edit rng: Rng, low: Int, high: Int, grain: Int) -> Int {
  low + rng.below((high - low) / grain + 1) * grain
}

// Coarse numbers often touch and line up. Fine ones have more places than the report.
fn draw_grain(edit rng: Rng) -> Int { [one, one / 4, 2][rng.below(3)] }

fn is_simple(ring: [(Int, Int)]) -> Bool {
  ring.size >= 3 and outline.clashing_sides(ring.map(((u, v)) => vector(u, v, 0))) is none
}

// Coordinates are even, from 0 to 8, so the middle of a side is whole too.
pub fn draw_ring(edit rng: Rng, extra_corners: Int) -> Ring {
  var ring: Ring = [(2, 2), (6, 2), (4, 6)]
  for _ in 0..extra_corners {
    corner = (2 * rng.below(5), 2 * rng.below(5))
    for at in 0..ring.size {
      ring.insert(at, corner)
      if is_simple(ring) { break }
      _ = ring.remove(at)
    }
  }

  if rng.below(2) == 0 { ring.reverse() }
  ring
}

pub fn draw_lot(edit rng: Rng) -> List<Line> {
  (ground_grain, start_grain) = (draw_grain(edit rng), draw_grain(edit rng))
  var lines = List<Line>()
  for (u, v) in draw_ring(edit rng, 5) {
    ground = between(edit rng, -2 * one, 2 * one, ground_grain)
    (rise, run, degrees) = (rng.below(5), 1 + rng.below(3), rng.below(70))
    (slope_text, slope) = match rng.below(3) {
      0 => ("{degrees}.5deg", (F64(degrees) + 0.5).to_radians().tan())
      1 => ("{rise}:{run}.25", F64(rise) / (F64(run) + 0.25))
      else => ("{rise}:{run}", F64(rise) / F64(run))
    }

    corner = Mark { x: (u - 4) * 3 * one, y: (v - 4) * 3 * one, z: ground }
    lines.push(Line {
      corner,
      start: between(edit rng, 0, 6 * one, start_grain),
      slope_text,
      slope,
    })
  }

  lines
}

fn draw_mark(edit rng: Rng, reach: Int, grain: Int) -> Mark {
  Mark {
    x: between(edit rng, -reach, reach, grain),
    y: between(edit rng, -reach, reach, grain),
    z: between(edit rng, -reach, reach, grain),
  }
}

pub fn draw_panel(edit rng: Rng) -> Panel {
  grain = draw_grain(edit rng)
  var across = draw_mark(edit rng, one, grain), up = draw_mark(edit rng, one, grain)
  match rng.below(3) {
    0 => (across.z, up.z) = (0, 0)  // A level roof's corners are the likeliest to mislead.
    1 => (up.x, up.y) = (0, 0)
    else => {}
  }

  Panel {
    solid: ["house", "shed", "wing #2"][rng.below(3)],
    ring: draw_ring(edit rng, rng.below(8)),
    origin: draw_mark(edit rng, 6 * one, grain),
    across,
    up,
  }
}

pub fn Panel.corners(self) -> List<Mark> {
  @ring.map(((u, v)) => Mark {
    x: @origin.x + u * @across.x + v * @up.x,
    y: @origin.y + u * @across.y + v * @up.y,
    z: @origin.z + u * @across.z + v * @up.z,
  })
}

pub fn twice_area(ring: [(Int, Int)]) -> Int {
  var total = 0
  for i, (u, v) in ring {
    (next_u, next_v) = ring[(i + 1) % ring.size]
    total += u * next_v - v * next_u
  }

  total
}

// Returns the two pieces on either side of a diagonal, or none if it doesn't run inside the ring.
fn halves(ring: [(Int, Int)], from: Size, to: Size) -> (Ring, Ring)? {
  (near, far) = (copy ring[from..to + 1], ring[to..] + ring[..from + 1])
  if not (is_simple(near) and is_simple(far)) { return none }
  if twice_area(near).sign() != twice_area(far).sign() { return none }
  (near, far)
}

// Splits a panel between its corners and the middles of its sides.
pub fn Panel.pieces(self, edit rng: Rng) -> List<Panel> {
  var whole = Ring()
  for i, (u, v) in @ring {
    (next_u, next_v) = @ring[(i + 1) % @ring.size]
    whole.extend([(u, v), ((u + next_u) / 2, (v + next_v) / 2)])
  }

  var rings: List<Ring> = [whole]
  for _ in 0..12 {
    at = rng.below(rings.size)
    (a, b) = (rng.below(rings[at].size), rng.below(rings[at].size))
    (near, far) = halves(rings[at], min(a, b), max(a, b)) else continue
    rings[at] = near
    rings.push(far)
  }

  rings.map(ring => Panel { ..self, ring })
}

// A number is none for `any`, and `on` is empty for all lines.
pub data Permit { height: Int?, length: Int?, solids: List<Text>, on: List<Size> }

pub fn Permit.covers(self, solid: Text, line: Size) -> Bool {
  @solids.has(solid) and (@on.is_empty() or @on.has(line))
}

fn draw_amount(edit rng: Rng, most: Int) -> Int? {
  if rng.below(3) == 0 { none } else { between(edit rng, 0, most, 2) }
}

fn draw_permits(edit rng: Rng, solids: [Text], line_count: Size) -> List<Permit> {
  var permits = List<Permit>()
  all_lines = List.filled_by(line_count, line => Size(line))
  for _ in 0..3 {
    var permit = Permit {
      height: draw_amount(edit rng, 8 * one),
      length: draw_amount(edit rng, 12 * one),
      solids: [],
      on: if rng.below(2) == 0 { [] } else { all_lines.filter(_ => rng.below(2) == 0) },
    }

    for solid in solids {
      is_free = (if permit.on.is_empty() { all_lines } else { permit.on }).all(
        line => not permits.any(other => other.covers(solid, line))
      )
      if is_free and rng.below(3) > 0 { permit.solids.push(solid) }
    }

    if not permit.solids.is_empty() { permits.push(permit) }
  }

  permits
}

pub data Project { lines: List<Line>, panels: List<Panel>, permits: List<Permit> }

pub fn draw_project(edit rng: Rng, most_panels: Int) -> Project {
  lines = draw_lot(edit rng)
  panels = List.filled_by(1 + rng.below(most_panels), _ => draw_panel(edit rng))
  permits = draw_permits(edit rng, solids_of(panels), lines.size)
  Project { lines, panels, permits }
}

// The solids' names, in the order of the report.
pub fn solids_of(panels: [Panel]) -> List<Text> { Set.of(panels.map(panel => panel.solid)).keys() }
