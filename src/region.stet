// A piece, a cutout or a slit as a convex set of points, and exactly where a line meets one.
import big { Integer }
import ./fraction { Fraction }
import ./geometry { Point, Segment }
import ./outline { Outline }

// One side of an endless straight line, and that line: where inward.dot(point) >= limit.
data Bound { inward: Point, limit: Integer }

// The points that are within all of the bounds, so a region includes its own edges.
pub type Region { pub readonly outline: Outline, bounds: List<Bound> }

// Part of a line. Both ends are fractions of the way along it.
pub data Interval { start: Fraction, end: Fraction }

// The part of a line that's in a region, which may be one point. If the line follows an edge of the
// region, then what's just to its left may be outside.
pub data Contact { interval: Interval, covers_left: Bool }

fn Bound.through(point: Point, take inward: Point) -> Bound {
  Bound { limit: inward.dot(point), inward }
}

fn Bound.depth(self, point: Point) -> Integer { @inward.dot(point).sub(@limit) }

pub fn Region.new(take outline: Outline) -> Region {
  edges = outline.edges()
  var bounds = edges.map(edge => Bound.through(edge.from, edge.heading().turned(1)))

  // A slit's two edges only keep it to a line, so it needs a bound across each end too.
  if edges.size == 2 {
    bounds += edges.map(edge => Bound.through(edge.from, edge.heading()))
  }

  Region { outline, bounds }
}

pub fn Region.is_slit(self) -> Bool { @outline.corners.size == 2 }

pub fn Region.has(self, point: Point) -> Bool {
  @bounds.all(bound => bound.depth(point).sign() >= 0)
}

pub fn Interval.has_length(self) -> Bool { @start.is_less_than(@end) }

pub fn Interval.meets(self, other: Interval) -> Bool {
  not @end.is_less_than(other.start) and not other.end.is_less_than(@start)
}

// Returns none if no point of the line is in the region.
pub fn Region.contact(self, line: Segment) -> Contact? {
  left = line.heading().turned(1)
  var start = Fraction.whole(0), end = Fraction.whole(1), covers_left = true
  for bound in @bounds {
    (first, last) = (bound.depth(line.from), bound.depth(line.to))
    if first.sign() < 0 and last.sign() < 0 { return none }

    if first.sign() < 0 {
      start = start.greater(crossing(first, last))
    } else if last.sign() < 0 {
      end = end.lesser(crossing(first, last))
    } else if first.sign() == 0 and last.sign() == 0 and bound.inward.dot(left).sign() < 0 {
      covers_left = false
    }
  }

  if end.is_less_than(start) { return none }
  Contact { interval: Interval { start, end }, covers_left }
}

// Returns how far along a line its depth is zero, given its depth at each end.
fn crossing(first: Integer, last: Integer) -> Fraction { Fraction.ratio(first, first.sub(last)) }
