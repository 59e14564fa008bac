import ./carton
import ./fault { Fault }

// Returns the first line of the drawing, which has the page's size, or else the fault's message.
fn outcome(wall: Str, lid: Str, crease: Str = "wall.top to lid.bottom") -> Text {
  source = """
    allowance third = 1 / 3
    panel wall \{ {wall} }
    flap lid \{ {lid} }
    crease {crease}
    """
  svg = carton.draw(source) catch Fault(fault) { return fault.message }
  copy svg.lines()[0]
}

const square = "width: 4, height: 4"

test "a carton is drawn when its only fraction is in one of a piece's properties" {
  (lid, side, height) = each(
    ("width: 4, height: 1 / 3", "bottom", "14.333333"),
    ("width: 4, height: 1 allow third", "bottom", "15.333333"),
    ("width: 1 / 3, height: 4", "left", "14.333333"),
    ("width: 1 allow third, height: 4", "left", "15.333333"),
    ("{square}, {each("taper", "chamfer", "round")}: [1 / 3, 0]", "bottom", "18"),
    ("{square}, {each("taper", "chamfer", "round")}: [0, 1 / 3]", "bottom", "18"),
  )
  expect outcome(square, lid, "wall.top to lid.{side}")
    .contains("width=\"14mm\" height=\"{height}mm\"")
}

test "a carton is drawn when its only fractions are in insets" {
  (wall, lid, width) = each(
    ("[1 / 3, 2 / 3]", "[1, 0]", "14.666667"),
    ("[1, 0]", "[1 / 3, 2 / 3]", "14.666667"),
    ("[1 / 3, 0]", "[1 / 3, 0]", "14"),
    ("[0, 1 / 3]", "[0, 1 / 3]", "14"),
  )
  expect outcome(square, square, "wall.top inset {wall} to lid.bottom inset {lid}")
    .contains("width=\"{width}mm\" height=\"18mm\"")
}

test "a fraction in just one inset is a mismatch" {
  inset = each("inset [1 / 3, 0]", "inset [0, 1 / 3]")
  expect outcome(square, square, "wall.top {inset} to lid.bottom")
    == "this crease joins edges of different lengths, 3.666667 mm and 4 mm"
  expect outcome(square, square, "wall.top to lid.bottom {inset}")
    == "this crease joins edges of different lengths, 4 mm and 3.666667 mm"
}
