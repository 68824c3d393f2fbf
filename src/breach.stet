// Decides exactly whether a triangle pokes through a limit.
//
// A limit is a ramp on each side of its lot line, and half a cone around each end. On any one of
// those parts, a straight edge is furthest through at one of its ends, or at the one place where it
// grazes the cone. A face is furthest through on an edge, or right above an end of the line. So a
// few points settle it, and all of them are fractions, which need no rounding.
part extent, proofs/edges, proofs/faces, proofs/frames, proofs/paths, proofs/ridges

import big { Integer }
import ./exact { Triple }
import ./geometry { Triangle, Vector, vector }
import ./limit { Limit, Slope, gap_squared, nearest_part }
import ./number { larger, quotient_rounded_up }
import ./ruler { Exit, Ruler, Shares, Station, quadratic }
import ./stretch { Stretch }

// A triangle, measured from a lot line. Each Vector holds one measure of its three corners, so its
// dot product with a point's weights measures that point. To avoid roots and fractions, distances
// in plan are multiplied by the line's length, and heights by its square.
type Frame {
  along: Vector,     // along the line, from its start
  past_end: Vector,  // along the line, from its end
  across: Vector,    // at right angles to the line
  height: Vector,    // above the start of the limit
  climb: Integer,    // how much higher the limit starts at the line's end
  // These make the squares of a height and of a distance equal, for a point that's on the limit.
  height_factor: Integer,
  distance_factor: Integer,
}
  claim @height_factor.value() > 0 and @distance_factor.value() >= 0
  claim @along.x.value() >= @past_end.x.value()
    and @along.y.value() >= @past_end.y.value()
    and @along.z.value() >= @past_end.z.value()
  claim @past_end.value() == all_minus(@along.value(), @along.x.value() - @past_end.x.value())

// One point of the triangle, with its measures.
type Probe {
  weights: Vector,
  along: Integer,
  past_end: Integer,
  across: Integer,
  beyond: Integer,  // along the line, from its nearest point
  height: Integer,  // above the start of the limit at that nearest point
}

// Returns the weights of a point of the triangle that's more than `margin` above the limit, or none
// if there's no such point.
pub fn find(limit: Limit, triangle: Triangle, margin: Integer) -> Vector? {
  claim if result is some(found) { limit.is_poked_at(triangle, found.value(), margin.value()) }
  claim if result is none { limit.clears(triangle, margin.value()) }

  frame = Frame(limit, triangle, margin)
  proof frame.follows_the_rule(limit, triangle, margin.value())
  frame.search()
}

// Returns about how far the triangle's deepest corner is above the limit. It's only for starting
// a search, so it needn't be right.
pub fn corner_depth(limit: Limit, triangle: Triangle) -> Integer {
  frame = Frame(limit, triangle, Integer.from_int(0))
  a = frame.depth(frame.probe(vector(1, 0, 0)))
  b = frame.depth(frame.probe(vector(0, 1, 0)))
  c = frame.depth(frame.probe(vector(0, 0, 1)))
  quotient_rounded_up(larger(a, larger(b, c)), limit.length_squared())
}

fn Frame.depth(self, probe: Probe) -> Integer {
  distance_squared = probe.across.mul(probe.across).add(probe.beyond.mul(probe.beyond))
  rise_squared = quotient_rounded_up(@distance_factor.mul(distance_squared), @height_factor)
  probe.height.sub(rise_squared.magnitude.sqrt().to_integer())
}

fn Frame.new(limit: Limit, triangle: Triangle, margin: Integer) -> Frame {
  claim result.describes(limit, triangle, margin.value())

  line = limit.to.minus(limit.from)
  length_squared = line.plan_dot(line)
  a = triangle.a.minus(limit.from)
  b = triangle.b.minus(limit.from)
  c = triangle.c.minus(limit.from)
  along = Vector { x: line.plan_dot(a), y: line.plan_dot(b), z: line.plan_dot(c) }

  Frame {
    along,
    past_end: each_minus(along, length_squared),
    across: Vector { x: line.plan_cross(a), y: line.plan_cross(b), z: line.plan_cross(c) },
    height: each_minus(Vector { x: a.z, y: b.z, z: c.z }, margin).times(length_squared),
    climb: line.z,
    height_factor: limit.slope.run.mul(limit.slope.run),
    distance_factor: limit.slope.rise.mul(limit.slope.rise).mul(length_squared),
  }
}

fn each_minus(measures: Vector, amount: Integer) -> Vector {
  claim result.value() == all_minus(measures.value(), amount.value())

  Vector { x: measures.x.sub(amount), y: measures.y.sub(amount), z: measures.z.sub(amount) }
}

fn Frame.probe(self, take weights: Vector) -> Probe {
  proved require weights.value().are_weights()
  claim @measures(result) and result.weights.value() == (old weights).value()

  proof @along_is_ahead(weights.value())

  along = @along.dot(weights)
  past_end = @past_end.dot(weights)
  across = @across.dot(weights)
  prove along.value() == @along_at(weights.value())
    and past_end.value() == @past_end_at(weights.value())
  beyond = if along.sign() < 0 {
    along
  } else if past_end.sign() > 0 {
    past_end
  } else {
    Integer.from_int(0)
  }

  prove beyond.value() == @beyond_at(weights.value())
  height = @height.dot(weights).sub(@climb.mul(along.sub(beyond)))
  Probe { weights, along, past_end, across, beyond, height }
}

// For a probe and itself, this is positive if its height outweighs its distance from the line. For
// two probes, it's the middle coefficient of the same quadratic along the edge between them.
fn Frame.excess(self, p: Probe, q: Probe) -> Integer {
  proved require @measures(p) and @measures(q)
  claim result.value() == @excess_at(p.weights.value(), q.weights.value())

  distances = p.across.mul(q.across).add(p.beyond.mul(q.beyond))
  @height_factor.mul(p.height.mul(q.height)).sub(@distance_factor.mul(distances))
}

fn Frame.pokes(self, probe: Probe) -> Bool {
  proved require @measures(probe)
  claim result == @pokes_at(probe.weights.value())

  probe.height.sign() > 0 and @excess(probe, probe).sign() > 0
}

fn Frame.search(self) -> Vector? {
  claim if result is some(found) { @is_breach(found.value()) }
  claim if result is none {
    every point: Triple { not @is_breach(point) }
  }

  a = @probe(vector(1, 0, 0))
  b = @probe(vector(0, 1, 0))
  c = @probe(vector(0, 0, 1))

  proof @edges_and_ends_are_enough()
  @search_edge(a, b)
    else @search_edge(b, c)
    else @search_edge(c, a)
    else @search_over_end(@along)
    else @search_over_end(@past_end)
}

// An edge is cut where it passes from one part of the limit to another, and where it rises above
// the limit's start, so this recurses three deep at most.
fn Frame.search_edge(self, p: Probe, q: Probe) -> Vector? {
  proved require @measures(p) and @measures(q)
  claim if result is some(found) { @is_breach(found.value()) }
  claim if result is none { @is_clear_between(p.weights.value(), q.weights.value()) }

  (share_of_p, share_of_q) = cut_between(p, q) else return @search_piece(p, q)

  proof @halves_are_enough(
    share_of_p.value(),
    p.weights.value(),
    share_of_q.value(),
    q.weights.value(),
  )
  middle = @probe(blend(share_of_p, p, share_of_q, q))
  @search_edge(p, middle) else @search_edge(middle, q)
}

fn cut_between(p: Probe, q: Probe) -> (Integer, Integer)? {
  zero_between(p.along, q.along)
    else zero_between(p.past_end, q.past_end)
    else zero_between(p.height, q.height)
}

// If a measure changes sign between two points, returns their shares in the point where it's zero.
fn zero_between(at_p: Integer, at_q: Integer) -> (Integer, Integer)? {
  claim (result is none) == have_one_sign(at_p.value(), at_q.value())
  claim if result is some((a, b)) { a.value() > 0 and b.value() > 0 }

  if at_p.sign() * at_q.sign() >= 0 { return none }
  (at_q.abs(), at_p.abs())
}

fn blend(share_of_p: Integer, p: Probe, share_of_q: Integer, q: Probe) -> Vector {
  claim result.value()
    == mix(share_of_p.value(), p.weights.value(), share_of_q.value(), q.weights.value())

  p.weights.times(share_of_p).plus(q.weights.times(share_of_q))
}

// Searches a piece of an edge that needs no more cuts.
fn Frame.search_piece(self, p: Probe, q: Probe) -> Vector? {
  proved require @measures(p) and @measures(q) and @is_piece(p.weights.value(), q.weights.value())
  claim if result is some(found) { @is_breach(found.value()) }
  claim if result is none { @is_clear_between(p.weights.value(), q.weights.value()) }
  claim if result is some(found)
      and not @pokes_at(p.weights.value())
      and not @pokes_at(q.weights.value()) {
    found.value() == @peak(p.weights.value(), q.weights.value())
      and @has_peak(p.weights.value(), q.weights.value())
  }

  proof @piece_is_settled(p.weights.value(), q.weights.value())
  if p.height.sign() <= 0 and q.height.sign() <= 0 { return none }
  if @pokes(p) { return p.weights }
  if @pokes(q) { return q.weights }

  // Both ends are clear, so only the peak of the quadratic between them can poke through.
  shared = @excess(p, q)
  if shared.sign() <= 0 { return none }
  p_total = p.weights.sum()
  q_total = q.weights.sum()
  share_of_p = shared.mul(q_total).sub(@excess(q, q).mul(p_total))
  share_of_q = shared.mul(p_total).sub(@excess(p, p).mul(q_total))
  @check(blend(share_of_p, p, share_of_q, q))
}

// Tries the point of the triangle that's right above one end of the line, if it has just one.
fn Frame.search_over_end(self, from_end: Vector) -> Vector? {
  claim if result is some(found) { @is_breach(found.value()) }
  claim if result is none { @is_clear_over(from_end) }

  weights = from_end.cross(@across)
  @check(weights) else @check(weights.times(Integer.from_int(-1)))
}

fn Frame.check(self, weights: Vector) -> Vector? {
  claim (result is not none) == @is_breach(weights.value())
  claim if result is some(found) { found.value() == weights.value() }

  if weights.are_weights() and @pokes(@probe(weights)) { weights } else { none }
}
