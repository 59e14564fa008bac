// Why a step lies on one track only, and why order along that track is all that matters.
part of track

spec fn Track.is_followed_by(self, step: Step) -> Bool {
  opaque
  (nx, ny) = (@normal.x.value(), @normal.y.value())
  (step.across != 0 or step.up != 0)
    and nx * step.x + ny * step.y == @limit.value()
    and nx * step.across + ny * step.up == 0
}

// On a track, only the order of its ends decides whether a segment has a step.
proof fn Track.orders(self, step: Step, segment: Segment) {
  require @carries(segment)
  claim step.is_on(segment) == (@is_followed_by(step) and spans(segment, step))

  (a, b) = (segment.from, segment.to)
  (nx, ny) = (@normal.x.value(), @normal.y.value())
  if @is_followed_by(step) {
    are_parallel(nx, ny, b.x.value() - step.x, b.y.value() - step.y, step.across, step.up)
  }

  if step.is_on(segment) {
    stays_square(nx, ny, step.across, step.up, a.x.value() - step.x, a.y.value() - step.y)
  }
}

// Two directions that are square to a third are parallel.
proof fn are_parallel(nx: Int, ny: Int, x1: Int, y1: Int, x2: Int, y2: Int) {
  require nx != 0 or ny != 0, nx * x1 + ny * y1 == 0, nx * x2 + ny * y2 == 0
  claim x1 * y2 == y1 * x2
}

// What's square to a direction is square to any that's parallel to it.
proof fn stays_square(nx: Int, ny: Int, x1: Int, y1: Int, x2: Int, y2: Int) {
  require x1 != 0 or y1 != 0, nx * x1 + ny * y1 == 0, x1 * y2 == y1 * x2
  claim nx * x2 + ny * y2 == 0
}

spec fn spans(segment: Segment, step: Step) -> Bool {
  step.is_past(segment.from) and not step.is_past(segment.to)
}

spec fn any_spans(segments: [Segment], step: Step) -> Bool {
  any segment in segments { spans(segment, step) }
}

spec fn have_gaps(segments: [Segment]) -> Bool {
  every later in 0..segments.size {
    every earlier in 0..later { segments[earlier].to.is_before(segments[later].from) }
  }
}

proof fn Track.passes_once(self, step: Step, segments: [Segment]) {
  require @carries_all(segments), have_gaps(segments)
  claim step.times_on(segments) <= 1

  if segments.last() is some(last) {
    rest = segments[..segments.size - 1]
    @passes_once(step, rest)
  }
}

proof fn Track.orders_all(self, step: Step, segments: [Segment]) {
  require @carries_all(segments)
  claim step.is_on_any(segments) == (@is_followed_by(step) and any_spans(segments, step))

  prove every segment in segments {
    step.is_on(segment) == (@is_followed_by(step) and spans(segment, step))
  } by {
    @orders(step, segment)
  }
}

// Segments on different tracks never run along each other.
pub proof fn share_no_step(step: Step, a: Track, on_a: [Segment], b: Track, on_b: [Segment]) {
  require a.carries_all(on_a), b.carries_all(on_b)
  claim if step.is_on_any(on_a) and step.is_on_any(on_b) { a == b }

  a.orders_all(step, on_a)
  if a.is_followed_by(step) and b.is_followed_by(step) { is_the_only_track(step, a, b) }
}

proof fn is_the_only_track(step: Step, a: Track, b: Track) {
  require a.is_followed_by(step), b.is_followed_by(step)
  claim a == b

  (x1, y1) = (a.normal.x.value(), a.normal.y.value())
  (x2, y2) = (b.normal.x.value(), b.normal.y.value())

  // Both normals are square to the step, and in lowest terms, so neither is longer than the other.
  are_parallel(step.across, step.up, x1, y1, x2, y2)
  is_no_longer(x1, y1, x2, y2)
  is_no_longer(x2, y2, x1, y1)
  prove x1 == x2 and y1 == y2
  a.normal.x.equals_by_value(b.normal.x)
  a.normal.y.equals_by_value(b.normal.y)
  a.limit.equals_by_value(b.limit)
}

// Whatever is parallel to a direction in lowest terms is a multiple of it.
proof fn is_no_longer(x1: Int, y1: Int, x2: Int, y2: Int) {
  require is_combination(1, x1, y1), x1 * y2 == y1 * x2, x2 != 0 or y2 != 0
  claim x1.abs() <= x2.abs() and y1.abs() <= y2.abs()

  prove every weights: Weights {
    if weights.combine(x1, y1) == 1 { x1.abs() <= x2.abs() and y1.abs() <= y2.abs() }
  } by {
    times = weights.combine(x2, y2)
    prove times * x1 == weights.combine(x1, y1) * x2 + weights.second * (x1 * y2 - y1 * x2)
    prove times * x1 == x2 and times * y1 == y2 and times != 0
  }
}
