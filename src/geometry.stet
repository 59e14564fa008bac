// Points and segments, in whole steps of a grid. x runs to the right, and y runs up.
import big { Integer }

pub data Point { x: Integer, y: Integer }
pub data Segment { from: Point, to: Point }

// Only a piece's level and upright sides can be creased, and pieces only turn by quarters.
pub type Fold = Segment where it.is_level_or_upright()

// A number of quarter turns, counterclockwise.
pub type Turn = Int where 0 <= it <= 3

// A point and a segment in plain numbers, for claims.
pub spec data Spot { x: Int, y: Int }
pub spec data Span { from: Spot, to: Spot }

pub spec fn Point.spot(self) -> Spot { Spot { x: @x.value(), y: @y.value() } }

pub spec fn Segment.span(self) -> Span { Span { from: @from.spot(), to: @to.spot() } }

pub spec fn Spot.times(self, scale: Int) -> Spot { Spot { x: @x * scale, y: @y * scale } }

// The length of a level or upright span.
pub spec fn Span.length(self) -> Int { (@to.x - @from.x).abs() + (@to.y - @from.y).abs() }

pub spec fn Span.reversed(self) -> Span { Span { from: @to, to: @from } }

// Whether it leads from one of the corners to the next.
pub spec fn Span.is_edge_of(self, corners: [Point]) -> Bool {
  any i in 0..corners.size {
    corners[i].spot() == @from
      and corners[if i + 1 == corners.size { 0 } else { i + 1 }].spot() == @to
  }
}

pub spec fn is_scaled(large: Segment, small: Segment, scale: Integer) -> Bool {
  large.from.spot() == small.from.spot().times(scale.value())
    and large.to.spot() == small.to.spot().times(scale.value())
}

pub proof fn Point.equals_by_spot(self, other: Point) {
  claim (self == other) == (@spot() == other.spot())

  @x.equals_by_value(other.x)
  @y.equals_by_value(other.y)
}

pub fn Point.of(x: Int, y: Int) -> Point {
  Point { x: Integer.from_int(x), y: Integer.from_int(y) }
}

pub fn Point.add(self, other: Point) -> Point { Point { x: @x.add(other.x), y: @y.add(other.y) } }

pub fn Point.sub(self, other: Point) -> Point { Point { x: @x.sub(other.x), y: @y.sub(other.y) } }

pub fn Point.scaled(self, scale: Integer) -> Point { Point { x: @x.mul(scale), y: @y.mul(scale) } }

pub fn Point.dot(self, other: Point) -> Integer { @x.mul(other.x).add(@y.mul(other.y)) }

// Returns the bottom left corner of the box around both points.
pub fn Point.lowest(self, other: Point) -> Point {
  Point { x: lesser(@x, other.x), y: lesser(@y, other.y) }
}

// Returns the top right corner of the box around both points.
pub fn Point.highest(self, other: Point) -> Point {
  Point { x: greater(@x, other.x), y: greater(@y, other.y) }
}

fn lesser(a: Integer, b: Integer) -> Integer {
  if a.compare(b) <= 0 { a } else { b }
}

fn greater(a: Integer, b: Integer) -> Integer {
  if a.compare(b) >= 0 { a } else { b }
}

// Orders points from left to right, and then upward. Along any one line, that's their order on it.
pub fn Point.is_before(self, other: Point) -> Bool {
  across = @x.compare(other.x)
  across < 0 or (across == 0 and @y.compare(other.y) < 0)
}

// Turns the point about the origin.
pub fn Point.turned(self, turn: Turn) -> Point {
  match turn {
    0 => self
    1 => Point { x: @y.neg(), y: @x }
    2 => Point { x: @x.neg(), y: @y.neg() }
    else => Point { x: @y, y: @x.neg() }
  }
}

pub fn Segment.reversed(self) -> Segment { Segment { from: @to, to: @from } }

pub fn Segment.scaled(self, scale: Integer) -> Segment {
  Segment { from: @from.scaled(scale), to: @to.scaled(scale) }
}

pub fn Segment.heading(self) -> Point { @to.sub(@from) }

// Returns the segment with its earlier end first.
pub fn Segment.forward(self) -> Segment {
  if @to.is_before(@from) { @reversed() } else { self }
}

pub fn Segment.is_level_or_upright(self) -> Bool {
  @from.y.compare(@to.y) == 0 or @from.x.compare(@to.x) == 0
}

// Whether the two have more than a single point in common.
pub fn Segment.runs_along(self, fold: Fold) -> Bool {
  is_same_level = are_equal(@from.y, @to.y, fold.from.y, fold.to.y)
  is_same_upright = are_equal(@from.x, @to.x, fold.from.x, fold.to.x)
  if not is_same_level and not is_same_upright { return false }

  (mine, other) = (@forward(), fold.forward())
  mine.from.is_before(other.to) and other.from.is_before(mine.to)
}

fn are_equal(a: Integer, b: Integer, c: Integer, d: Integer) -> Bool {
  a.compare(c) == 0 and a.compare(b) == 0 and a.compare(d) == 0
}

// Only a level or upright segment is sure to be a whole number of steps long.
pub fn Segment.length(self) -> Integer {
  require @is_level_or_upright()
  claim result.value() == @span().length()

  @to.x.sub(@from.x).add(@to.y.sub(@from.y)).abs()
}

expect Point.of(2, 1).turned(1) == Point.of(-1, 2)
expect Point.of(2, 1).turned(2) == Point.of(2, 1).turned(1).turned(1)
expect Point.of(2, 1).turned(3).turned(1) == Point.of(2, 1)
expect Segment { from: Point.of(2, 9), to: Point.of(2, -1) }.length() == Integer.from_int(10)
