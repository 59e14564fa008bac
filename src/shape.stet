// One piece by itself, with its bottom left corner at the origin.
import big { Integer }
import ./design { Piece }
import ./geometry { Point, Segment }
import ./grid { Grid }
import ./syntax { Side }

pub type Shape { width: Integer, height: Integer }

pub fn Shape.new(piece: Piece, grid: Grid) -> Shape {
  Shape { width: grid.steps(piece.width.total()), height: grid.steps(piece.height.total()) }
}

// Returns the corners, counterclockwise.
pub fn Shape.corners(self) -> List<Point> { Side.all.map(side => @edge(side).from) }

// Returns a side, running counterclockwise around the piece.
pub fn Shape.edge(self, side: Side) -> Segment {
  zero = Integer.from_int(0)
  bottom_left = Point { x: zero, y: zero }
  bottom_right = Point { x: @width, y: zero }
  top_right = Point { x: @width, y: @height }
  top_left = Point { x: zero, y: @height }
  match side {
    :bottom => Segment { from: bottom_left, to: bottom_right }
    :right => Segment { from: bottom_right, to: top_right }
    :top => Segment { from: top_right, to: top_left }
    :left => Segment { from: top_left, to: bottom_left }
  }
}
