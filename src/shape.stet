// One piece by itself, with its bottom left corner at the origin. Every shape is convex.
part proofs/shape

import big { Integer }
import ./arc
import ./design { Form, Piece, Position, Trim, shoulder, trim_fits, trim_steps }
import ./geometry { Point, Segment, Span, Spot }
import ./grid { Grid }
import ./syntax { Side }

// A top corner is the points that lead from its side up to the top edge.
pub type Shape { width: Integer, top_left: List<Point>, top_right: List<Point> }
  claim @top_left.size > 0 and @top_right.size > 0

pub fn Shape.new(piece: Piece, grid: Grid) -> Shape {
  proved require piece.fits(grid)
  claim every side: Side { result.ends(side).span() == piece.side_span(side, grid) }

  width = grid.steps(piece.width.total())
  height = grid.steps(piece.height.total())
  mirrored = left_corner(piece.top_right, height, grid)
  Shape {
    width,
    top_left: left_corner(piece.top_left, height, grid),
    top_right: mirrored.map(point => Point { x: width.sub(point.x), y: point.y }),
  }
}

fn left_corner(corner: Trim?, height: Integer, grid: Grid) -> List<Point> {
  proved require trim_fits(corner, grid)
  claim result.size > 0
  claim result[0].spot() == Spot { x: 0, y: shoulder(corner, height.value(), grid) }
  claim result[result.size - 1].spot() == Spot { x: trim_steps(corner, grid), y: height.value() }

  zero = Integer.from_int(0)
  trim = corner else return [Point { x: zero, y: height }]

  size = grid.steps(trim.size)
  match trim.style {
    :taper => [Point { x: zero, y: zero }, Point { x: size, y: height }]
    :chamfer => [Point { x: zero, y: height.sub(size) }, Point { x: size, y: height }]
    :round => {
      arc.quarter(size)
        .map(point => Point { x: size.sub(point.x), y: height.sub(size).add(point.y) })
    }
  }
}

// Returns the corners, counterclockwise from the origin. No two are the same.
pub fn Shape.corners(self) -> List<Point> {
  claim every side: Side {
    @ends(side).span().length() == 0 or @ends(side).span().is_edge_of(result)
  }

  path = [Point.of(0, 0), @bottom_right()] + @top_right + @top_left.reversed()
  prove @ends(:bottom).span().length() == 0 or are_neighbors(path, path[0], path[1])
  without_repeats(path)
}

// Returns a cutout's corners, counterclockwise, or a slit's two ends.
pub fn feature_corners(form: Form, grid: Grid) -> List<Point> {
  proved require form.fits(grid)

  match form {
    :cutout(low, high, radius) => {
      rounded_box(point_at(low, grid), point_at(high, grid), grid.steps(radius))
    }
    :slit(from, to) => [point_at(from, grid), point_at(to, grid)]
  }
}

pub fn point_at(position: Position, grid: Grid) -> Point {
  proved require position.fits(grid)

  Point { x: grid.steps(position.x), y: grid.steps(position.y) }
}

fn rounded_box(low: Point, high: Point, radius: Integer) -> List<Point> {
  proved require arc.is_on_grid(radius.value())

  diagonal = Point { x: radius, y: radius }
  (near, far) = (low.add(diagonal), high.sub(diagonal))
  centers = [far, Point { x: near.x, y: far.y }, near, Point { x: far.x, y: near.y }]
  quarter = arc.quarter(radius)

  var path = List<Point>()
  for turn, center in centers { path += quarter.map(point => point.turned(turn).add(center)) }
  without_repeats(path)
}

// Drops each corner of a closed path that's the same as the one before it.
fn without_repeats(path: [Point]) -> List<Point> {
  require path.size > 0
  claim every span: Span {
    if span.length() > 0 and span.is_edge_of(path) { span.is_edge_of(result) }
  }

  var corners = copy path
  corners.dedup()
  proof dedup_keeps_first(path)
  prove every i in 1..path.size {
    if path[i - 1] != path[i] { are_neighbors(corners, path[i - 1], path[i]) }
  } by {
    dedup_keeps_neighbors(path, i)
  }

  if corners.last() == path[0] { _ = corners.pop() }
  corners
}

fn Shape.bottom_right(self) -> Point { Point { x: @width, y: Integer.from_int(0) } }

// Returns the level or upright part of a side, running counterclockwise around the piece. It's none
// if the trims have left no such part.
pub fn Shape.edge(self, side: Side) -> Segment? {
  claim (result is none) == (@ends(side).from.spot() == @ends(side).to.spot())
  claim if result is some(edge) { edge == @ends(side) }

  ends = @ends(side)
  proof ends.from.equals_by_spot(ends.to)
  if ends.from == ends.to { none } else { ends }
}

pub fn Shape.ends(self, side: Side) -> Segment {
  (from, to) = match side {
    :bottom => (Point.of(0, 0), @bottom_right())
    :right => (@bottom_right(), @top_right[0])
    :top => (@top_right[@top_right.size - 1], @top_left[@top_left.size - 1])
    :left => (@top_left[0], Point.of(0, 0))
  }

  Segment { from, to }
}
