// How claims say which points of a line are in a region. A point is given as a fraction of the way
// along the line. None of this is ever run.
part of region

spec fn is_on_line(along: Fraction) -> Bool { 0 <= along.top() <= along.bottom() }
spec fn leads_along_line(along: Fraction) -> Bool { 0 <= along.top() < along.bottom() }

pub spec fn Interval.has(self, along: Fraction) -> Bool {
  not along.is_below(@start) and not @end.is_below(along)
}

// Whether it has this point of the line, and some more after it.
pub spec fn Interval.leads_on(self, along: Fraction) -> Bool {
  not along.is_below(@start) and along.is_below(@end)
}

pub spec fn Contact.covers(self, along: Fraction) -> Bool {
  @covers_left and @interval.leads_on(along)
}

// Given the depth at each end of a line, this has the sign of the depth part of the way along it.
spec fn blend(first: Int, last: Int, along: Fraction) -> Int {
  opaque
  first * (along.bottom() - along.top()) + last * along.top()
}

spec fn Bound.level(self, point: Point) -> Int {
  opaque
  @inward.x.value() * point.x.value() + @inward.y.value() * point.y.value() - @limit.value()
}

spec fn Bound.holds(self, line: Segment, along: Fraction) -> Bool {
  blend(@level(line.from), @level(line.to), along) >= 0
}

// Whether moving to the line's left goes no further out of the bound.
spec fn Bound.opens_left(self, line: Segment) -> Bool {
  opaque
  (from, to) = (line.from.spot(), line.to.spot())
  @inward.x.value() * (from.y - to.y) + @inward.y.value() * (to.x - from.x) >= 0
}

// If the point is on the bound's own line, then moving forward decides, or else moving left.
spec fn Bound.is_left_of(self, line: Segment, along: Fraction) -> Bool {
  opaque
  (first, last) = (@level(line.from), @level(line.to))
  here = blend(first, last, along)
  here > 0 or (here == 0 and (last > first or (last == first and @opens_left(line))))
}

// Whether the point that's this far along the line is in the region.
pub spec fn Region.holds(self, line: Segment, along: Fraction) -> Bool {
  is_on_line(along) and every bound in @bounds { bound.holds(line, along) }
}

// Whether the region has what's just past that point, and just to the left of the line.
pub spec fn Region.is_left_of(self, line: Segment, along: Fraction) -> Bool {
  leads_along_line(along) and every bound in @bounds { bound.is_left_of(line, along) }
}

// Whether the point that's this far along the line is on or to the left of every edge. For a slit,
// it mustn't be behind either end.
pub spec fn encloses(corners: [Point], line: Segment, along: Fraction) -> Bool {
  is_on_line(along) and every i, from in corners {
    edge = Segment { from, to: corners[if i + 1 == corners.size { 0 } else { i + 1 }] }
    blend(leftness(edge, line.from), leftness(edge, line.to), along) >= 0
      and (corners.size != 2 or blend(advance(edge, line.from), advance(edge, line.to), along) >= 0)
  }
}

spec fn leftness(edge: Segment, point: Point) -> Int {
  opaque
  (a, b, p) = (edge.from.spot(), edge.to.spot(), point.spot())
  (b.x - a.x) * (p.y - a.y) - (b.y - a.y) * (p.x - a.x)
}

spec fn advance(edge: Segment, point: Point) -> Int {
  opaque
  (a, b, p) = (edge.from.spot(), edge.to.spot(), point.spot())
  (b.x - a.x) * (p.x - a.x) + (b.y - a.y) * (p.y - a.y)
}
