// Finds the border of the board that's left of one piece, once its features are cut out of it.
import big { Integer }
import ./fraction { Fraction }
import ./geometry { Point, Segment }
import ./outline { Outline }
import ./region { Contact, Interval, Region }

// A point in steps of the grid. These needn't be whole, since slanted lines cross between steps.
pub data Place { x: Fraction, y: Fraction }

// A straight part of the border, with board on its left. `features` has the positions of those that
// it's an edge of, and is empty if it's on the piece's outline.
pub data Stretch { from: Place, to: Place, heading: Point, features: List<Size> }

// Orders places as `Point.is_before` does.
pub fn Place.is_before(self, other: Place) -> Bool {
  @x.is_less_than(other.x) or (@x == other.x and @y.is_less_than(other.y))
}

// The scale has to be a multiple of both denominators.
pub fn Place.scaled(self, scale: Integer) -> Point {
  Point {
    x: fraction.divide_exactly(@x.numerator.mul(scale), @x.denominator),
    y: fraction.divide_exactly(@y.numerator.mul(scale), @y.denominator),
  }
}

// Stretches meet only at their ends. A slit through board gives two, which run opposite ways.
pub fn trace(piece: Region, features: [Region]) -> List<Stretch> {
  var found = Map<(Place, Place), Stretch>()
  everything: List<Size> = List.filled_by(features.size, i => i)
  for edge in piece.outline.edges() {
    for stretch in stretches_of(edge, piece, features, everything) {
      found[(stretch.from, stretch.to)] = stretch
    }
  }

  for i, feature in features {
    others = everything.filter(k => k != i and features[k].outline.is_near(feature.outline))
    for edge in feature.outline.edges() {
      // The board is outside a feature, so it's to the left of an edge that's followed backward.
      for stretch in stretches_of(edge.reversed(), piece, features, others) {
        found.get_or_insert((stretch.from, stretch.to), stretch).features.push(i)
      }
    }
  }

  found.values()
}

// `others` has the positions of the features that might meet the line.
fn stretches_of(line: Segment, piece: Region, features: [Region], others: [Size]) -> List<Stretch> {
  box = Outline([line.from, line.to])
  near = others.filter(i => features[i].outline.is_near(box))
  beside_board(line, piece, features, near).map(interval => Stretch {
    from: place_on(line, interval.start),
    to: place_on(line, interval.end),
    heading: line.heading(),
    features: [],
  })
}

// Returns the parts of the line that have board on their left.
fn beside_board(line: Segment, piece: Region, features: [Region], near: [Size]) -> List<Interval> {
  claim every along: Fraction {
    any_leads_on(result, along)
      == (piece.is_left_of(line, along) and every i in near {
        i < features.size and not features[i].is_left_of(line, along)
      })
  }

  inside = piece.contact(line) else return []
  if not inside.covers_left { return [] }
  uncovered(inside.interval, near.filter_map(i => features[i].contact(line)))
}

spec fn any_leads_on(intervals: [Interval], along: Fraction) -> Bool {
  any interval in intervals { interval.leads_on(along) }
}

// Returns the parts of `whole` that no contact covers, broken wherever one starts or ends.
fn uncovered(whole: Interval, contacts: [Contact]) -> List<Interval> {
  claim every along: Fraction {
    any_leads_on(result, along)
      == (whole.leads_on(along) and every contact in contacts { not contact.covers(along) })
  }

  proof fraction.are_ordered()
  var gaps = contacts.flat_map(contact => gaps_of(contact))
  gaps.sort_with((a, b) => a.start.is_less_than(b.start))
  prove every along: Fraction {
    any_leads_on(gaps, along) == any contact in contacts { contact.covers(along) }
  }

  var parts = List<Interval>(), reached = copy whole.start
  for i, gap in gaps {
    invariant every along: Fraction {
      (any_leads_on(parts, along) or Interval { start: reached, end: whole.end }.leads_on(along))
        == (whole.leads_on(along) and not any_leads_on(gaps[..i], along))
    }

    invariant every along: Fraction {
      if any_leads_on(parts, along) { i > 0 and along.is_below(gaps[i - 1].start) }
    }

    // The proof can't tell that sorting worked, since a product might be too large to hold.
    if i > 0 and gap.start.is_less_than(gaps[i - 1].start) { panic("the gaps are sorted") }

    part = Interval { start: reached, end: gap.start.lesser(whole.end) }
    if part.has_length() { parts.push(part) }
    reached = reached.greater(gap.end)
  }

  rest = Interval { start: reached, end: whole.end }
  if rest.has_length() { parts.push(rest) }
  parts
}

// A contact that leaves the board alone still breaks the line, by a gap of no length at each end.
fn gaps_of(contact: Contact) -> List<Interval> {
  claim every along: Fraction { any_leads_on(result, along) == contact.covers(along) }

  Interval { start, end } = contact.interval
  if contact.covers_left { return [contact.interval] }
  [Interval { start, end: start }, Interval { start: end, end }]
}

// Whether the number is this far along the way between two others.
pub spec fn is_along(number: Fraction, from: Int, to: Int, along: Fraction) -> Bool {
  number.is_ratio(from * along.bottom() + (to - from) * along.top(), along.bottom())
}

pub fn place_on(line: Segment, along: Fraction) -> Place {
  claim is_along(result.x, line.from.x.value(), line.to.x.value(), along)
  claim is_along(result.y, line.from.y.value(), line.to.y.value(), along)

  (top, bottom, heading) = (along.numerator, along.denominator, line.heading())
  Place {
    x: Fraction.ratio(line.from.x.mul(bottom).add(heading.x.mul(top)), bottom),
    y: Fraction.ratio(line.from.y.mul(bottom).add(heading.y.mul(top)), bottom),
  }
}
