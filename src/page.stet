// The paper that a drawing is written on, which fits its cuts and has a margin around them.
import ./drawing { Drawing }
import ./geometry { Point }

const margin_mm = 5

// `low` and `high` are the bottom left and top right corners, in steps of the drawing's grid.
pub type Page { low: Point, high: Point }

pub fn Page.around(drawing: Drawing) -> Page {
  var low = drawing.cuts[0].from, high = low
  for cut in drawing.cuts {
    low = low.lowest(cut.from).lowest(cut.to)
    high = high.highest(cut.from).highest(cut.to)
  }

  margin = drawing.grid.steps_per_mm().mul_int(margin_mm)
  diagonal = Point { x: margin, y: margin }
  Page { low: low.sub(diagonal), high: high.add(diagonal) }
}

pub fn Page.size(self) -> Point { @high.sub(@low) }

// SVG measures down from the top left corner.
pub fn Page.offset(self, point: Point) -> Point {
  Point { x: point.x.sub(@low.x), y: @high.y.sub(point.y) }
}
