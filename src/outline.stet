// A piece, a cutout or a slit as it lies on the sheet, and the test of whether two of them overlap.
import big { Integer }
import ./geometry { Point, Segment }
import ./step as steps { Step }

// The corners go counterclockwise, and a slit's are just its two ends. `low` and `high` are
// opposite corners of a box around them.
pub type Outline {
  pub readonly corners: List<Point>,
  pub readonly low: Point,
  pub readonly high: Point,
}
  claim every corner in @corners { is_between(@low, corner, @high) }

spec fn is_between(low: Point, point: Point, high: Point) -> Bool {
  low.x.value() <= point.x.value() <= high.x.value()
    and low.y.value() <= point.y.value() <= high.y.value()
}

pub fn Outline.new(take corners: List<Point>) -> Outline {
  require corners.size >= 2
  claim result.corners == old corners

  var low = corners[0], high = corners[0]
  for corner in corners {
    low = low.lowest(corner)
    high = high.highest(corner)
  }

  Outline { corners, low, high }
}

pub fn Outline.edges(self) -> List<Segment> {
  claim result.size == @corners.size
  claim every i, edge in result {
    edge.from == @corners[i] and edge.to == @corners[if i + 1 == @corners.size { 0 } else { i + 1 }]
  }

  claim every step: Step { step.is_on_any(result) == step.is_around(@corners) }

  List.filled_by(@corners.size, i => Segment {
    from: @corners[i],
    to: @corners[(i + 1) % @corners.size],
  })
}

// Whether their boxes have a point in common. If they don't, then nor do the outlines.
pub fn Outline.is_near(self, other: Outline) -> Bool {
  @low.x.compare(other.high.x) <= 0
    and other.low.x.compare(@high.x) <= 0
    and @low.y.compare(other.high.y) <= 0
    and other.low.y.compare(@high.y) <= 0
}

// Whether some straight line has all of the first corners on one side, and all of the second on the
// other. Corners may be on the line itself, so the two shapes may touch, but they share no area.
pub spec fn lie_apart(first: [Point], second: [Point]) -> Bool {
  any line: Line { line.divides(first, second) }
}

// The points where across * x + up * y == limit.
spec data Line { across: Int, up: Int, limit: Int }

spec fn Line.divides(self, first: [Point], second: [Point]) -> Bool {
  (@across != 0 or @up != 0)
    and (every point in first { @across * point.x.value() + @up * point.y.value() <= @limit })
    and (every point in second { @across * point.x.value() + @up * point.y.value() >= @limit })
}

// Every piece is convex, so if any line divides two of them, one that follows an edge does.
pub fn Outline.is_clear_of(self, other: Outline) -> Bool {
  claim if result {
    lie_apart(@corners, other.corners) or lie_apart(other.corners, @corners)
  }

  // The boxes settle most pairs, and are much quicker.
  @box_ends_before(other)
    or other.box_ends_before(self)
    or @has_edge_facing(other)
    or other.has_edge_facing(self)
}

fn Outline.box_ends_before(self, other: Outline) -> Bool {
  claim if result { lie_apart(@corners, other.corners) }

  is_left = @high.x.compare(other.low.x) <= 0
  is_below = @high.y.compare(other.low.y) <= 0
  prove if is_left {
    Line { across: 1, up: 0, limit: @high.x.value() }.divides(@corners, other.corners)
  }

  prove if is_below {
    Line { across: 0, up: 1, limit: @high.y.value() }.divides(@corners, other.corners)
  }

  is_left or is_below
}

fn Outline.has_edge_facing(self, other: Outline) -> Bool {
  claim if result { lie_apart(@corners, other.corners) }

  for edge in @edges() {
    outward = edge.to.sub(edge.from).turned(3)
    if is_divided(outward, outward.dot(edge.from), @corners, other.corners) { return true }
  }

  false
}

fn is_divided(normal: Point, limit: Integer, first: [Point], second: [Point]) -> Bool {
  spec line = Line { across: normal.x.value(), up: normal.y.value(), limit: limit.value() }
  claim result == line.divides(first, second)

  (normal.x.sign() != 0 or normal.y.sign() != 0)
    and second.all(point => normal.dot(point).compare(limit) >= 0)
    and first.all(point => normal.dot(point).compare(limit) <= 0)
}
