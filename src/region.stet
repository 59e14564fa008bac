// A piece, a cutout or a slit as a convex set of points, and exactly where a line meets one.
part incidence, proofs/region

import big { Integer }
import ./fraction { Fraction }
import ./geometry { Point, Segment }
import ./outline { Outline }

// One side of an endless straight line, and that line: where inward.dot(point) >= limit.
data Bound { inward: Point, limit: Integer }

// The points that are within all of the bounds, so a region includes its own edges.
pub type Region { pub readonly outline: Outline, bounds: List<Bound> }

// Part of a line. Both ends are fractions of the way along it.
pub data Interval { start: Fraction, end: Fraction }

// The part of a line that's in a region, which may be one point. If the line follows an edge of the
// region, then what's just to its left may be outside.
pub data Contact { interval: Interval, covers_left: Bool }

fn Bound.through(point: Point, take inward: Point) -> Bound {
  Bound { limit: inward.dot(point), inward }
}

fn Bound.left_of(edge: Segment) -> Bound {
  claim every point: Point { result.level(point) == leftness(edge, point) }

  Bound.through(edge.from, edge.heading().turned(1))
}

fn Bound.ahead_of(edge: Segment) -> Bound {
  claim every point: Point { result.level(point) == advance(edge, point) }

  Bound.through(edge.from, edge.heading())
}

fn Bound.is_leftward(self, line: Segment) -> Bool {
  claim result == @opens_left(line)

  @inward.dot(line.heading().turned(1)).sign() >= 0
}

fn Bound.depth(self, point: Point) -> Integer {
  claim result.value() == @level(point)

  @inward.dot(point).sub(@limit)
}

pub fn Region.new(take outline: Outline) -> Region {
  claim every line: Segment {
    every along: Fraction {
      result.holds(line, along) == encloses((old outline).corners, line, along)
    }
  }

  edges = outline.edges()
  var bounds = edges.map(edge => Bound.left_of(edge))

  // A slit's two edges only keep it to a line, so it needs a bound across each end too.
  if edges.size == 2 {
    bounds += [Bound.ahead_of(edges[0]), Bound.ahead_of(edges[1])]
  }

  Region { outline, bounds }
}

pub fn Region.is_slit(self) -> Bool { @outline.corners.size == 2 }

pub fn Region.has(self, point: Point) -> Bool {
  @bounds.all(bound => bound.depth(point).sign() >= 0)
}

pub fn Interval.has_length(self) -> Bool { @start.is_less_than(@end) }

pub fn Interval.meets(self, other: Interval) -> Bool {
  not @end.is_less_than(other.start) and not other.end.is_less_than(@start)
}

// If the two don't meet, the result ends before it starts.
pub fn Interval.shared_with(self, other: Interval) -> Interval {
  Interval { start: @start.greater(other.start), end: @end.lesser(other.end) }
}

// Returns none if no point of the line is in the region.
pub fn Region.contact(self, line: Segment) -> Contact? {
  claim every along: Fraction {
    @holds(line, along) == (result is some(contact) and contact.interval.has(along))
  }

  claim every along: Fraction {
    @is_left_of(line, along) == (result is some(contact) and contact.covers(along))
  }

  whole = Interval { start: Fraction.whole(0), end: Fraction.whole(1) }
  var found = Contact { interval: whole, covers_left: true }
  for i, bound in @bounds {
    invariant every along: Fraction {
      found.interval.has(along)
        == (is_on_line(along) and every done in @bounds[..i] { done.holds(line, along) })
    }

    invariant every along: Fraction {
      found.covers(along)
        == (leads_along_line(along) and every done in @bounds[..i] { done.is_left_of(line, along) })
    }

    if not found.narrow(bound, line) { return none }
  }

  proof fraction.are_ordered()
  if found.interval.end.is_less_than(found.interval.start) { none } else { found }
}

// Keeps the part that's within the bound. Returns false if the whole line is beyond it.
fn Contact.narrow(edit self, bound: Bound, line: Segment) -> Bool {
  claim every along: Fraction {
    if is_on_line(along) {
      (result and @interval.has(along))
        == ((old self).interval.has(along) and bound.holds(line, along))
    }
  } by {
    bound.keeps_sign(line, along)
  }

  claim every along: Fraction {
    if leads_along_line(along) {
      (result and @covers(along)) == ((old self).covers(along) and bound.is_left_of(line, along))
    }
  }

  claim every along: Fraction {
    (not @interval.has(along) or (old self).interval.has(along))
      and (not @covers(along) or (old self).covers(along))
  }

  proof fraction.are_ordered()
  (first, last) = (bound.depth(line.from), bound.depth(line.to))
  if first.sign() < 0 and last.sign() < 0 { return false }

  if first.sign() < 0 or last.sign() < 0 {
    crossing = Fraction.ratio(first, first.sub(last))
    prove every along: Fraction { bound.changes_sign_at(crossing, line, along) } by {
      bound.changes_sign(crossing, line, along)
    }

    if first.sign() < 0 {
      @interval.start = @interval.start.greater(crossing)
    } else {
      @interval.end = @interval.end.lesser(crossing)
    }
  } else if first.sign() == 0 and last.sign() == 0 and not bound.is_leftward(line) {
    @covers_left = false
  }

  true
}
