// An endless straight line, and how the segments that lie on one are joined.
import big { Integer }
import ./fraction
import ./geometry { Point, Segment }
import ./step as steps { Step }

// The points where normal.dot(point) == limit. It's in lowest terms, so a line has only one Track.
pub type Track { normal: Point, limit: Integer }

pub spec fn Track.has(self, point: Point) -> Bool {
  opaque
  (@normal.x.value() != 0 or @normal.y.value() != 0)
    and @normal.x.value() * point.x.value() + @normal.y.value() * point.y.value() == @limit.value()
}

pub spec fn Track.carries(self, segment: Segment) -> Bool {
  @has(segment.from) and @has(segment.to) and segment.from.is_before(segment.to)
}

pub spec fn Track.carries_all(self, segments: [Segment]) -> Bool {
  every segment in segments { @carries(segment) }
}

pub spec fn Track.is_followed_by(self, step: Step) -> Bool {
  opaque
  (nx, ny) = (@normal.x.value(), @normal.y.value())
  (step.across != 0 or step.up != 0)
    and nx * step.x + ny * step.y == @limit.value()
    and nx * step.across + ny * step.up == 0
}

pub fn Track.through(segment: Segment) -> Track {
  require segment.from.is_before(segment.to)
  claim result.carries(segment)

  Point { x, y } = segment.to.sub(segment.from).turned(1)
  common = x.magnitude.gcd(y.magnitude).to_integer()
  normal = Point { x: fraction.divide_exactly(x, common), y: fraction.divide_exactly(y, common) }
  Track { normal, limit: normal.dot(segment.from) }
}

// On a track, only the order of its ends decides whether a segment has a step.
proof fn Track.orders(self, step: Step, segment: Segment) {
  require @carries(segment)
  claim step.is_on(segment) == (@is_followed_by(step) and spans(segment, step))

  (a, b) = (segment.from, segment.to)
  (nx, ny) = (@normal.x.value(), @normal.y.value())
  if @is_followed_by(step) {
    are_parallel(nx, ny, a.x.value() - step.x, a.y.value() - step.y, step.across, step.up)
    are_parallel(nx, ny, b.x.value() - step.x, b.y.value() - step.y, step.across, step.up)
  }

  if step.is_on(segment) {
    (dx, dy) = (b.x.value() - a.x.value(), b.y.value() - a.y.value())
    stays_square(nx, ny, dx, dy, step.across, step.up)
    stays_square(nx, ny, step.across, step.up, a.x.value() - step.x, a.y.value() - step.y)
  }
}

// Two directions that are square to a third are parallel.
proof fn are_parallel(nx: Int, ny: Int, x1: Int, y1: Int, x2: Int, y2: Int) {
  require nx != 0 or ny != 0, nx * x1 + ny * y1 == 0, nx * x2 + ny * y2 == 0
  claim x1 * y2 == y1 * x2

  prove nx * (x1 * y2 - y1 * x2) == y2 * (nx * x1 + ny * y1) - y1 * (nx * x2 + ny * y2)
  prove ny * (x1 * y2 - y1 * x2) == x1 * (nx * x2 + ny * y2) - x2 * (nx * x1 + ny * y1)
}

// What's square to a direction is square to any that's parallel to it.
proof fn stays_square(nx: Int, ny: Int, x1: Int, y1: Int, x2: Int, y2: Int) {
  require x1 != 0 or y1 != 0, nx * x1 + ny * y1 == 0, x1 * y2 == y1 * x2
  claim nx * x2 + ny * y2 == 0

  prove x1 * (nx * x2 + ny * y2) == x2 * (nx * x1 + ny * y1) + ny * (x1 * y2 - y1 * x2)
  prove y1 * (nx * x2 + ny * y2) == y2 * (nx * x1 + ny * y1) - nx * (x1 * y2 - y1 * x2)
}

spec fn spans(segment: Segment, step: Step) -> Bool {
  step.is_past(segment.from) and not step.is_past(segment.to)
}

spec fn any_spans(segments: [Segment], step: Step) -> Bool {
  any segment in segments { spans(segment, step) }
}

// Joins the segments that run along each other or meet end to end.
pub fn Track.join(self, take segments: List<Segment>) -> List<Segment> {
  proved require @carries_all(segments)
  claim every step: Step { step.is_on_any(result) == step.is_on_any(old segments) }

  segments.sort_with((a, b) => a.from.is_before(b.from))
  var joined = List<Segment>(), run = segments[0]
  for i, segment in segments {
    invariant @carries(run) and @carries_all(joined)
    invariant every later in i..segments.size { not segments[later].from.is_before(run.from) }
    invariant every step: Step {
      (any_spans(joined, step) or spans(run, step))
        == (any_spans(segments[..i], step) or spans(segments[0], step))
    }

    if run.to.is_before(segment.from) {
      joined.push(replace(edit run, segment))
    } else if run.to.is_before(segment.to) {
      run.to = segment.to
    }
  }

  joined.push(run)
  prove every step: Step {
    step.is_on_any(joined) == (@is_followed_by(step) and any_spans(joined, step))
  } by {
    @orders_all(step, joined)
  }

  prove every step: Step {
    step.is_on_any(segments) == (@is_followed_by(step) and any_spans(segments, step))
  } by {
    @orders_all(step, segments)
  }

  joined
}

proof fn Track.orders_all(self, step: Step, segments: [Segment]) {
  require @carries_all(segments)
  claim step.is_on_any(segments) == (@is_followed_by(step) and any_spans(segments, step))

  prove every segment in segments {
    step.is_on(segment) == (@is_followed_by(step) and spans(segment, step))
  } by {
    @orders(step, segment)
  }
}
