// An endless straight line, and how the segments that lie on one are joined.
part proofs/track

import big { Integer }
import ./fraction
import ./geometry { Point, Segment }
import ./step as steps { Step }

// The points where normal.dot(point) == limit. It's in lowest terms, so a line has only one Track.
pub type Track { normal: Point, limit: Integer }
  claim is_combination(1, @normal.x.value(), @normal.y.value())
  claim @normal.y.value() > 0 or (@normal.y.value() == 0 and @normal.x.value() < 0)

spec data Weights { first: Int, second: Int }

spec fn Weights.combine(self, a: Int, b: Int) -> Int { @first * a + @second * b }

// Whether multiples of a and b add up to `sum`. If they add up to 1, they have no common factor.
spec fn is_combination(sum: Int, a: Int, b: Int) -> Bool {
  any weights: Weights { weights.combine(a, b) == sum }
}

// Euclid's algorithm. The library has it too, but doesn't prove that its answer is the greatest.
fn greatest_divisor(a: Integer, b: Integer) -> Integer {
  claim result.value() >= 0 and is_combination(result.value(), a.value(), b.value())

  var larger = copy a, smaller = copy b
  spec var of_larger = Weights { first: 1, second: 0 }
  spec var of_smaller = Weights { first: 0, second: 1 }
  while larger.div_rem_truncated(smaller) is some(division) {
    invariant of_larger.combine(a.value(), b.value()) == larger.value()
    invariant of_smaller.combine(a.value(), b.value()) == smaller.value()

    spec of_remainder = Weights {
      first: of_larger.first - division.quotient.value() * of_smaller.first,
      second: of_larger.second - division.quotient.value() * of_smaller.second,
    }

    spec of_larger = of_smaller
    spec of_smaller = of_remainder
    larger = replace(edit smaller, division.remainder)
  }

  prove Weights { first: -of_larger.first, second: -of_larger.second }.combine(a.value(), b.value())
    == -larger.value()
  larger.abs()
}

pub spec fn Track.has(self, point: Point) -> Bool {
  opaque
  (@normal.x.value() != 0 or @normal.y.value() != 0)
    and @normal.x.value() * point.x.value() + @normal.y.value() * point.y.value() == @limit.value()
}

pub spec fn Track.carries(self, segment: Segment) -> Bool {
  @has(segment.from) and @has(segment.to) and segment.from.is_before(segment.to)
}

pub spec fn Track.carries_all(self, segments: [Segment]) -> Bool {
  every segment in segments { @carries(segment) }
}

pub fn Track.through(segment: Segment) -> Track {
  require segment.from.is_before(segment.to)
  claim result.carries(segment)

  Point { x, y } = segment.to.sub(segment.from).turned(1)
  common = greatest_divisor(x, y)
  normal = Point { x: fraction.divide_exactly(x, common), y: fraction.divide_exactly(y, common) }
  prove every weights: Weights {
    if weights.combine(x.value(), y.value()) == common.value() {
      weights.combine(normal.x.value(), normal.y.value()) == 1
    }
  } by {
    prove weights.combine(normal.x.value(), normal.y.value()) * common.value()
      == weights.combine(x.value(), y.value())
  }

  Track { normal, limit: normal.dot(segment.from) }
}

// Joins the segments that run along each other or meet end to end.
pub fn Track.join(self, take segments: List<Segment>) -> List<Segment> {
  proved require @carries_all(segments)
  claim every step: Step { step.is_on_any(result) == step.is_on_any(old segments) }
  claim every step: Step { step.times_on(result) <= 1 }

  segments.sort_with((a, b) => a.from.is_before(b.from))
  var joined = List<Segment>(), run = segments[0]
  for i, segment in segments {
    invariant @carries(run) and @carries_all(joined)
    invariant every done in joined { done.to.is_before(run.from) }
    invariant have_gaps(joined)
    invariant every later in i..segments.size { not segments[later].from.is_before(run.from) }
    invariant every step: Step {
      (any_spans(joined, step) or spans(run, step))
        == (any_spans(segments[..i], step) or spans(segments[0], step))
    }

    if run.to.is_before(segment.from) {
      joined.push(replace(edit run, segment))
    } else if run.to.is_before(segment.to) {
      run.to = segment.to
    }
  }

  joined.push(run)
  prove every step: Step { step.times_on(joined) <= 1 } by { @passes_once(step, joined) }
  prove every step: Step {
    step.is_on_any(joined) == (@is_followed_by(step) and any_spans(joined, step))
  } by {
    @orders_all(step, joined)
  }

  prove every step: Step {
    step.is_on_any(segments) == (@is_followed_by(step) and any_spans(segments, step))
  }

  joined
}

// A segment with its track worked out, so that it's quick to compare with many others.
pub type Tracked { track: Track, pub readonly segment: Segment }
  claim @track.carries(@segment)

pub fn Tracked.new(line: Segment) -> Tracked {
  claim every step: Step { step.is_on(result.segment) == step.is_on(line) }

  segment = line.forward()
  Tracked { track: Track.through(segment), segment }
}

// Whether the two have more than a single point in common, at any slope.
pub fn Tracked.runs_along(self, other: Tracked) -> Bool {
  claim every step: Step {
    if step.is_on(@segment) and step.is_on(other.segment) { result }
  } by {
    share_no_step(step, @track, [@segment], other.track, [other.segment])
  }

  @track == other.track
    and @segment.from.is_before(other.segment.to)
    and other.segment.from.is_before(@segment.to)
}
