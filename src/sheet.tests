import ./testing

fn outcome(source: Str) -> Text {
  (design, grid) = testing.design_and_grid(source)
  _ = Sheet(design, grid) catch fault { return testing.summary(fault, source) }
  "accepted"
}

// Two flaps share the top of a wall. The first takes a third of it, and the second starts at
// `start`.
fn two_flaps(start: Str) -> Text {
  """
    panel wall \{ width: 100, height: 30 }
    flap one \{ width: 100 / 3, height: 10 }
      flap two \{ width: 100 - {start}, height: 20 }
    crease wall.top inset [0, 200 / 3] to one.bottom
    crease wall.top inset [{start}, 0] to two.bottom
    """
}

test "pieces may touch" {
  expect outcome(two_flaps(each("100 / 3", "34"))) == "accepted"
}

test "the least overlap is refused, and points to both pieces" {
  expect outcome(two_flaps(each("0", "33", "33.333333333333333333333333333333"))) == """
    3:3 flap 'two' overlaps flap 'one' when the carton is laid flat
    2:1 flap 'one' is declared here
    """
}

test "an allowance can be what makes pieces overlap" {
  (thickness, expected) = each(("0", "accepted"), ("0.1", "7:1 flap 'tab' overlaps panel 'back'"))
  source = """
    param thickness = {thickness}
    allowance fold = thickness
    panel base \{ width: 40, height: 40 }
    panel back \{ width: 40, height: 10 }
    panel side \{ width: 40, height: 10 }
    panel ear \{ width: 10, height: 5 }
    flap tab \{ width: 10 allow fold, height: 5 }
    crease base.top to back.bottom
    crease base.right to side.bottom
    crease side.left to ear.bottom
    crease ear.top inset [0, 0] to tab.bottom inset [fold, 0]
    """
  expect outcome(source).starts_with(expected)
}

test "mitred flaps may touch along their slanted edges" {
  (extra, expected) = each(("0", "accepted"), ("0.000001", "5:1 flap 'b' overlaps flap 'a'"))
  source = """
    panel base \{ width: 40, height: 40 }
    panel back \{ width: 40, height: 30 }
    panel side \{ width: 40, height: 30 }
    flap a \{ width: 30, height: 10 / 3, taper: [0, 10 / 3] }
    flap b \{ width: 30, height: 50 / 7, taper: [50 / 7 - {extra}, 0] }
    crease base.top to back.bottom
    crease base.right to side.bottom
    crease back.right to a.bottom
    crease side.left to b.bottom
    """
  expect outcome(source).starts_with(expected)
}

const tab_and_wall = `
  part tab(size) { flap f { width: size, height: 5 } }
  panel wall { width: 10, height: 10 }
  use a = tab(10)

  `

test "when two uses of one part overlap, the error tells them apart" {
  more = "use b = tab(10)\ncrease wall.top to a.f.bottom crease wall.top to b.f.top"
  expect outcome(tab_and_wall + more) == """
    1:18 flap 'b.f' overlaps flap 'a.f' when the carton is laid flat
    4:1 'b' is this use of part 'tab'
    1:18 flap 'a.f' is declared here
    3:1 'a' is this use of part 'tab'
    """
}

test "a mismatch points to the use that set the size" {
  expect outcome(tab_and_wall + "crease wall.top to a.f.left") == """
    4:1 this crease joins edges of different lengths, 10 mm and 5 mm
    2:1 wall.top is 10 mm: width 10 with no allowance
    1:18 a.f.left is 5 mm: height 5 with no allowance
    3:1 'a' is this use of part 'tab'
    """
}

fn creased_twice(inset: Str) -> Text {
  outcome("""
    panel a \{ width: 10, height: 10 } panel b \{ width: 10, height: 10 }
    crease a.top inset [0, 6] to b.bottom inset [0, 6]
    crease b.bottom inset {inset} to a.top inset {inset}
    """)
}

test "two pieces may share several creases, but no stretch is creased twice" {
  expect creased_twice(each("[4, 0]", "[6, 0]")) == "accepted"
  expect creased_twice(each("[0, 6]", "[3.9, 0]", "0"))
    == "3:1 this crease runs along another one\n2:1 that one is declared here"
}

test "a repeat is refused on every side, whichever way it runs" {
  (side, facing) = each(("top", "bottom"), ("right", "left"), ("bottom", "top"), ("left", "right"))
  (first, second) = each(("a.{side}", "b.{facing}"), ("b.{facing}", "a.{side}"))
  (start, expected) = each(
    ("4", "accepted"),
    ("3.9", "3:1 this crease runs along another one\n2:1 that one is declared here"),
  )
  expect outcome("""
    panel a \{ width: 10, height: 10 } panel b \{ width: 10, height: 10 }
    crease a.{side} inset [0, 6] to b.{facing} inset [0, 6]
    crease {first} inset [{start}, 0] to {second} inset [{start}, 0]
    """)
    == expected
}

// No piece is named in these errors, so only the creases can say which uses they came from.
test "a repeat points to the uses that each crease came from" {
  source = `
    part pair() {
      panel a { width: 10, height: 10 } panel b { width: 10, height: 10 }
      crease a.top to b.bottom
      # again
    }
    part outer() { use inner = pair() }
    use x = outer()
    `
  uses = "6:16 'x.inner' is this use of part 'pair'\n7:1 'x' is this use of part 'outer'"
  expect outcome(source.replace("# again", "crease b.bottom to a.top"))
    == "4:3 this crease runs along another one\n3:3 that one is declared here\n{uses}"
  expect outcome(source + "\ncrease x.inner.a.top to x.inner.b.bottom")
    == "8:1 this crease runs along another one\n3:3 that one is declared here\n{uses}"
}
