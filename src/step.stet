// How claims talk about the length that lines have in common. None of this is ever run.
//
// Every line ends at points of the grid, so it's made of whole steps, each of which goes from one
// point of the grid to the next one on that line. Two lines run along each other if they share one.
import ./geometry { Point, Segment }

// The step that leaves a point to the right, or else upward. `across` and `up` give its slope.
pub spec data Step { x: Int, y: Int, across: Int, up: Int }

// Whether the point is on the endless straight line that the step follows.
pub spec fn Step.aims_at(self, point: Point) -> Bool {
  opaque
  (@across != 0 or @up != 0) and (point.x.value() - @x) * @up == (point.y.value() - @y) * @across
}

// Whether the step starts at the point or after it, in the order of `Point.is_before`.
pub spec fn Step.is_past(self, point: Point) -> Bool {
  point.x.value() < @x or (point.x.value() == @x and point.y.value() <= @y)
}

pub spec fn Step.is_between(self, a: Point, b: Point) -> Bool {
  @aims_at(a) and @aims_at(b) and @is_past(a) != @is_past(b)
}

pub spec fn Step.is_on(self, segment: Segment) -> Bool { @is_between(segment.from, segment.to) }

pub spec fn Step.is_on_any(self, segments: [Segment]) -> Bool {
  any segment in segments { @is_on(segment) }
}

pub spec fn Step.times_on(self, segments: [Segment]) -> Int {
  segments.count(segment => @is_on(segment))
}

// Whether the step is on the closed path through these corners.
pub spec fn Step.is_around(self, corners: [Point]) -> Bool {
  any i in 0..corners.size {
    @is_between(corners[i], corners[if i + 1 == corners.size { 0 } else { i + 1 }])
  }
}

// A level or upright step aims at just the points that are level or upright with it.
pub proof fn Step.follows_axis(self, a: Point, b: Point) {
  claim if @is_between(a, b) and a.y.value() == b.y.value() {
    every point: Point { @aims_at(point) == (point.y.value() == a.y.value()) }
  }

  claim if @is_between(a, b) and a.x.value() == b.x.value() {
    every point: Point { @aims_at(point) == (point.x.value() == a.x.value()) }
  }

  if @is_between(a, b) {
    prove if a.y.value() == b.y.value() { @up == 0 }
    prove if a.x.value() == b.x.value() { @across == 0 }
  }
}
