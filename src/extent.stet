// Finds the positions along a lot line at which a triangle pokes through its limit.
//
// Slice the triangle at right angles to the line. If a slice pokes through, it does so at one of
// its ends, or at the peak of the quadratic that tests its points. Within one part of the limit
// those peaks lie on a straight ridge, so the edges and three ridges have every position that there
// is.
part of breach

// Returns stretches that hold the points which are more than `margin` above the limit. They may
// overlap. Each is the range of a connected set of those points, rounded outward.
pub fn stretches(
  limit: Limit,
  triangle: Triangle,
  margin: Integer,
  step: Integer,
) -> List<Stretch> {
  require step.sign() > 0
  claim stretch.hold_all(result, limit, triangle, margin.value(), step.value())
  claim result.is_empty() == limit.clears(triangle, margin.value())

  frame = Frame(limit, triangle, margin)
  proof frame.follows_the_rule(limit, triangle, margin.value())
  if frame.search() is none { return [] }
  found = frame.stretches(Ruler(limit, step))
  proof frame.holds_by_the_rule(limit, triangle, margin.value(), step.value(), found)
  found
}

// The triangle has to poke through somewhere.
fn Frame.stretches(self, ruler: Ruler) -> List<Stretch> {
  claim @is_all_held(ruler.step_squared.value(), result)

  a = @probe(vector(1, 0, 0))
  b = @probe(vector(0, 1, 0))
  c = @probe(vector(0, 0, 1))

  // This direction stays in the triangle's plane and in one slice.
  slide = @along.cross(vector(1, 1, 1))
  is_one_slice = slide.x.is_zero() and slide.y.is_zero()
  if is_one_slice
      or (@pokes_all_along(a, b) and @pokes_all_along(b, c) and @pokes_all_along(c, a)) {
    (at_a, at_b, at_c) =
      (ruler.around(a.station()), ruler.around(b.station()), ruler.around(c.station()))
    all = at_a.hull(at_b).hull(at_c)
    proof at_a.wider_spans(all, a.along.value(), 1, ruler.step_squared.value())
    proof at_b.wider_spans(all, b.along.value(), 1, ruler.step_squared.value())
    proof at_c.wider_spans(all, c.along.value(), 1, ruler.step_squared.value())
    proof @corners_are_enough(ruler.step_squared.value(), all)
    return [all]
  }

  (ab, bc, ca) =
    (@edge_stretches(ruler, a, b), @edge_stretches(ruler, b, c), @edge_stretches(ruler, c, a))
  proof @edges_are_held(ruler.step_squared.value(), ab, bc, ca)
  spec edges = ab + bc + ca
  ridges = @ridges(slide)
  var found = List<Stretch>()
  for at, ridge in ridges {
    invariant every done in ridges[..at] {
      @is_held_at_zero(done, ruler.step_squared.value(), found)
    }

    found.append(@ridge_stretches(ruler, ridge))
  }

  proof @edges_and_ridges_are_enough(ridges, ruler.step_squared.value(), edges, found)
  ab + bc + ca + found
}

fn Probe.station(self) -> Station { Station { along: @along, scale: @weights.sum() } }

// Each part of a limit is convex, so an edge that stays in one can't dip under it.
fn Frame.pokes_all_along(self, p: Probe, q: Probe) -> Bool {
  proved require @measures(p) and @measures(q)

  p.along.sign() * q.along.sign() >= 0
    and p.past_end.sign() * q.past_end.sign() >= 0
    and @pokes(p)
    and @pokes(q)
}

// Returns a measure of the corners for each part of the limit, which is zero on that part's ridge.
fn Frame.ridges(self, slide: Vector) -> List<Vector> {
  proved require slide.value() == @slide()
  claim @are_ridges(result)

  (rise, shift) = (@height.dot(slide), @across.dot(slide))
  (height_rate, across_rate) = (@height_factor.mul(rise), @distance_factor.mul(shift))

  prove rise.value() == measure(@height, @slide()) and shift.value() == @across_at(@slide())
  prove height_rate.value() == @height_rate() and across_rate.value() == @across_rate()

  // A slice that's as steep as the limit has no peak.
  if height_rate.mul(rise).compare(across_rate.mul(shift)) >= 0 { return [] }

  before = @height.times(height_rate).minus(@across.times(across_rate))
  if @climb.is_zero() {
    proof @ridges_are_enough([before])
    return [before]
  }

  climb_rate = @climb.mul(height_rate)
  beside = before.minus(@along.times(climb_rate))
  after = beside.plus(@past_end.times(climb_rate))
  prove before.value() == @ridge(0) and beside.value() == @ridge(1) and after.value() == @ridge(2)
  proof @ridges_are_enough([before, beside, after])  // Each peak is on its own part's ridge.
  [before, beside, after]
}

// Returns the ends of the chord on which a measure is zero. If that's none, it isn't zero anywhere
// inside the triangle, unless it is everywhere.
fn chord_at_zero(measures: Vector) -> (Vector, Vector)? {
  claim if result is some((from, to)) { from.value().are_weights() and to.value().are_weights() }
  claim if result is some((from, to)) { is_chord(measures.value(), from.value(), to.value()) }
  claim if result is none { has_no_chord(measures.value()) }

  (a, b, c) = (measures.x.sign(), measures.y.sign(), measures.z.sign())
  (x, y, z) = (measures.x.abs(), measures.y.abs(), measures.z.abs())
  zero = Integer.from_int(0)
  proof chords_at_zero(measures.value())
  on_ab = Vector { x: y, y: x, z: zero }
  on_bc = Vector { x: zero, y: z, z: y }
  on_ca = Vector { x: z, y: zero, z: x }
  if a != 0 and b != a and c != a { return (on_ab, on_ca) }
  if b != 0 and c != b and a != b { return (on_ab, on_bc) }
  if c != 0 and a != c and b != c { (on_ca, on_bc) } else { none }
}

fn Frame.ridge_stretches(self, ruler: Ruler, ridge: Vector) -> List<Stretch> {
  claim @is_held_at_zero(ridge, ruler.step_squared.value(), result)

  (from, to) = chord_at_zero(ridge) else return []
  (p, q) = (@probe(from), @probe(to))
  found = @edge_stretches(ruler, p, q)
  proof @chord_is_enough(
    ridge,
    p.weights.value(),
    q.weights.value(),
    ruler.step_squared.value(),
    found,
  )
  found
}

// Cuts an edge where `search_edge` does.
fn Frame.edge_stretches(self, ruler: Ruler, p: Probe, q: Probe) -> List<Stretch> {
  proved require @measures(p) and @measures(q)
  claim @is_held_between(p.weights.value(), q.weights.value(), ruler.step_squared.value(), result)

  (share_of_p, share_of_q) = cut_between(p, q) else return @piece_stretches(ruler, p, q)
  middle = @probe(blend(share_of_p, p, share_of_q, q))
  (first, second) = (@edge_stretches(ruler, p, middle), @edge_stretches(ruler, middle, q))
  proof @halves_are_held(
    share_of_p.value(),
    p.weights.value(),
    share_of_q.value(),
    q.weights.value(),
    ruler.step_squared.value(),
    first,
    second,
  )
  first + second
}

fn Frame.piece_stretches(self, ruler: Ruler, p: Probe, q: Probe) -> List<Stretch> {
  proved require @measures(p) and @measures(q) and @is_piece(p.weights.value(), q.weights.value())
  claim @is_held_between(p.weights.value(), q.weights.value(), ruler.step_squared.value(), result)

  if @pokes(p) { return [@stretch_from(ruler, p, q)] }
  if @pokes(q) { return [@stretch_from(ruler, q, p)] }

  peak = @probe(@search_piece(p, q) else return [])
  spec shares = @peak_shares(p.weights.value(), q.weights.value())
  proof @peak_is_between(p.weights.value(), q.weights.value())
  (first, second) = (@stretch_from(ruler, peak, p), @stretch_from(ruler, peak, q))
  proof @halves_are_held(
    shares.of_p,
    p.weights.value(),
    shares.of_q,
    q.weights.value(),
    ruler.step_squared.value(),
    [first],
    [second],
  )
  [first, second]
}

// For a piece of an edge that pokes through at `inside`.
fn Frame.stretch_from(self, ruler: Ruler, inside: Probe, other: Probe) -> Stretch {
  spec p = inside.weights.value()
  spec q = other.weights.value()
  spec n = ruler.step_squared.value()
  proved require @measures(inside) and @measures(other) and @is_piece(p, q) and @pokes_at(p)
  claim @is_held_between(p, q, n, [result]) and @is_held_between(q, p, n, [result])

  if @pokes(other) {
    (at_p, at_q) = (ruler.around(inside.station()), ruler.around(other.station()))
    both = at_p.hull(at_q)
    proof at_p.wider_spans(both, @along_at(p), p.sum(), n)
    proof at_q.wider_spans(both, @along_at(q), q.sum(), n)
    proof @ends_are_enough(p, q, n, both)
    proof @held_either_way(p, q, n, [both])
    return both
  }

  exit = Exit {
    inside: inside.station(),
    outside: other.station(),
    inner: @excess(inside, inside),
    shared: @excess(inside, other),
    outer: @excess(other, other),
  }

  found = ruler.around_exit(exit)
  proof @exit_is_enough(p, q, exit, n, found)
  found
}
