// One piece by itself, with its bottom left corner at the origin. Every shape is convex.
import big { Integer }
import ./arc
import ./design { Piece, Trim, trim_fits }
import ./geometry { Point, Segment }
import ./grid { Grid }
import ./syntax { Side }

// A top corner is the points that lead from its side up to the top edge.
pub type Shape { width: Integer, top_left: List<Point>, top_right: List<Point> }

pub fn Shape.new(piece: Piece, grid: Grid) -> Shape {
  proved require piece.fits(grid)

  width = grid.steps(piece.width.total())
  height = grid.steps(piece.height.total())
  mirrored = left_corner(piece.top_right, height, grid)
  Shape {
    width,
    top_left: left_corner(piece.top_left, height, grid),
    top_right: mirrored.map(point => Point { x: width.sub(point.x), y: point.y }),
  }
}

fn left_corner(corner: Trim?, height: Integer, grid: Grid) -> List<Point> {
  proved require trim_fits(corner, grid)

  zero = Integer.from_int(0)
  trim = corner else return [Point { x: zero, y: height }]

  size = grid.steps(trim.size)
  match trim.style {
    :taper => [Point { x: zero, y: zero }, Point { x: size, y: height }]
    :chamfer => [Point { x: zero, y: height.sub(size) }, Point { x: size, y: height }]
    :round => {
      arc.quarter(size)
        .map(point => Point { x: size.sub(point.x), y: height.sub(size).add(point.y) })
    }
  }
}

// Returns the corners, counterclockwise from the origin. No two are the same.
pub fn Shape.corners(self) -> List<Point> {
  origin = Point.of(0, 0)
  var corners = [origin, @bottom_right()] + @top_right + @top_left.reversed()
  corners.dedup()
  if corners.last() == origin { _ = corners.pop() }
  corners
}

fn Shape.bottom_right(self) -> Point { Point { x: @width, y: Integer.from_int(0) } }

// Returns the level or upright part of a side, running counterclockwise around the piece. It's none
// if the trims have left no such part.
pub fn Shape.edge(self, side: Side) -> Segment? {
  (from, to) = match side {
    :bottom => (Point.of(0, 0), @bottom_right())
    :right => (@bottom_right(), @top_right[0])
    :top => (@top_right[@top_right.size - 1], @top_left[@top_left.size - 1])
    :left => (@top_left[0], Point.of(0, 0))
  }

  if from == to { none } else { Segment { from, to } }
}
