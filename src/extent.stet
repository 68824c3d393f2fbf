// Finds the positions along a lot line at which a triangle pokes through its limit.
//
// Slice the triangle at right angles to the line. If a slice pokes through, it does so at one of
// its ends, or at the peak of the quadratic that tests its points. Within one part of the limit
// those peaks lie on a straight ridge, so the edges and three ridges have every position that there
// is.
part of breach

// Returns stretches that hold the points which are more than `margin` above the limit. They may
// overlap. Each is the range of a connected set of those points, rounded outward.
pub fn stretches(
  limit: Limit,
  triangle: Triangle,
  margin: Integer,
  step: Integer,
) -> List<Stretch> {
  require step.sign() > 0

  frame = Frame(limit, triangle, margin)
  if frame.search() is none { return [] }
  frame.stretches(Ruler(limit, step))
}

// The triangle has to poke through somewhere.
fn Frame.stretches(self, ruler: Ruler) -> List<Stretch> {
  a = @probe(vector(1, 0, 0))
  b = @probe(vector(0, 1, 0))
  c = @probe(vector(0, 0, 1))

  // This direction stays in the triangle's plane and in one slice.
  slide = @along.cross(vector(1, 1, 1))
  if slide == vector(0, 0, 0)
      or (@pokes_all_along(a, b) and @pokes_all_along(b, c) and @pokes_all_along(c, a)) {
    return [
      ruler.around(a.station()).hull(ruler.around(b.station())).hull(ruler.around(c.station())),
    ]
  }

  var found =
    @edge_stretches(ruler, a, b) + @edge_stretches(ruler, b, c) + @edge_stretches(ruler, c, a)
  for ridge in @ridges(slide) {
    (from, to) = chord_at_zero(ridge) else continue
    found.append(@edge_stretches(ruler, @probe(from), @probe(to)))
  }

  found
}

fn Probe.station(self) -> Station { Station { along: @along, scale: @weights.sum() } }

// Each part of a limit is convex, so an edge that stays in one can't dip under it.
fn Frame.pokes_all_along(self, p: Probe, q: Probe) -> Bool {
  proved require @measures(p) and @measures(q)

  p.along.sign() * q.along.sign() >= 0
    and p.past_end.sign() * q.past_end.sign() >= 0
    and @pokes(p)
    and @pokes(q)
}

// Returns a measure of the corners for each part of the limit, which is zero on that part's ridge.
fn Frame.ridges(self, slide: Vector) -> List<Vector> {
  (rise, shift) = (@height.dot(slide), @across.dot(slide))
  (height_rate, across_rate) = (@height_factor.mul(rise), @distance_factor.mul(shift))

  // A slice that's as steep as the limit has no peak.
  if height_rate.mul(rise).compare(across_rate.mul(shift)) >= 0 { return [] }

  before = @height.times(height_rate).minus(@across.times(across_rate))
  if @climb.is_zero() { return [before] }
  climb_rate = @climb.mul(height_rate)
  beside = before.minus(@along.times(climb_rate))
  [before, beside, beside.plus(@past_end.times(climb_rate))]
}

// Returns the ends of the chord on which a measure is zero. If that's none, it isn't zero anywhere
// inside the triangle, unless it is everywhere.
fn chord_at_zero(measures: Vector) -> (Vector, Vector)? {
  claim if result is some((from, to)) { from.value().are_weights() and to.value().are_weights() }

  (a, b, c) = (measures.x.sign(), measures.y.sign(), measures.z.sign())
  (x, y, z) = (measures.x.abs(), measures.y.abs(), measures.z.abs())
  zero = Integer.from_int(0)
  on_ab = Vector { x: y, y: x, z: zero }
  on_bc = Vector { x: zero, y: z, z: y }
  on_ca = Vector { x: z, y: zero, z: x }
  if a != 0 and b != a and c != a { return (on_ab, on_ca) }
  if b != 0 and c != b and a != b { return (on_ab, on_bc) }
  if c != 0 and a != c and b != c { (on_ca, on_bc) } else { none }
}

// Cuts an edge where `search_edge` does.
fn Frame.edge_stretches(self, ruler: Ruler, p: Probe, q: Probe) -> List<Stretch> {
  proved require @measures(p) and @measures(q)

  (share_of_p, share_of_q) = cut_between(p, q) else return @piece_stretches(ruler, p, q)
  middle = @probe(blend(share_of_p, p, share_of_q, q))
  @edge_stretches(ruler, p, middle) + @edge_stretches(ruler, middle, q)
}

fn Frame.piece_stretches(self, ruler: Ruler, p: Probe, q: Probe) -> List<Stretch> {
  proved require @measures(p) and @measures(q) and @is_piece(p.weights.value(), q.weights.value())

  match (@pokes(p), @pokes(q)) {
    (true, true) => [ruler.around(p.station()).hull(ruler.around(q.station()))]
    (true, false) => [@exit_stretch(ruler, p, q)]
    (false, true) => [@exit_stretch(ruler, q, p)]
    (false, false) => {
      peak = @probe(@search_piece(p, q) else return [])
      [@exit_stretch(ruler, peak, p).hull(@exit_stretch(ruler, peak, q))]
    }
  }
}

fn Frame.exit_stretch(self, ruler: Ruler, inside: Probe, outside: Probe) -> Stretch {
  proved require @measures(inside) and @measures(outside)

  ruler.around_exit(Exit {
    inside: inside.station(),
    outside: outside.station(),
    inner: @excess(inside, inside),
    shared: @excess(inside, outside),
    outer: @excess(outside, outside),
  })
}
