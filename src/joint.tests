import ./testing

// Returns where the first hinge of the file's last crease runs, or else the fault.
fn outcome(source: Str) -> Text {
  (design, grid) = testing.design_and_grid(source)
  crease = design.creases.last() else panic("the file has a crease")
  joint = Joint(crease, design, grid) catch fault { return testing.summary(fault, source) }

  Segment { from, to } = joint.first.line
  "{grid.mm(from.x)},{grid.mm(from.y)} to {grid.mm(to.x)},{grid.mm(to.y)}"
}

fn wall_and_lid(wall_width: Str, lid_width: Str, crease: Str = "wall.top to lid.bottom") -> Text {
  """
    param thickness = 0.5 allowance fold = thickness
    panel wall \{ width: {wall_width}, height: 30 }
      flap lid \{ width: {lid_width}, height: 20 }
    crease {crease}
    """
}

test "edges match once their allowances are counted" {
  expect outcome(wall_and_lid("80 allow fold", "80 allow fold")) == "80.5,30 to 0,30"
  expect outcome(wall_and_lid("80 allow fold + fold", "81")) == "81,30 to 0,30"
  expect outcome(wall_and_lid("100 / 3 * 3", "100")) == "100,30 to 0,30"
}

test "a mismatch points to the crease and both pieces, and shows its sums" {
  expect outcome(wall_and_lid("80 allow fold", "80")) == """
    4:1 this crease joins edges of different lengths, 80.5 mm and 80 mm
    2:1 wall.top is 80.5 mm: width 80 + fold 0.5
    3:3 lid.bottom is 80 mm: width 80 with no allowance
    """
}

test "a mismatch shows the sum for whichever side is named" {
  (side, sum) = each(
    ("bottom", "76.5 mm: width 80 + fold 0.5"),
    ("top", "74.5 mm: width 80 + fold 0.5 - corners 2"),
    ("left", "26 mm: height 30 with no allowance"),
    ("right", "24 mm: height 30 with no allowance - corners 2"),
  )
  source =
    wall_and_lid("80 allow fold, chamfer: [0, 2]", "1", "wall.{side} inset [1, 3] to lid.top")
  expect outcome(source).lines()[1] == "2:1 wall.{side} is {sum} - inset 4"
}

test "the smallest difference is a mismatch, and can be seen in the message" {
  expect outcome(wall_and_lid("1 / 3", "0.333333333")).starts_with(
    "4:1 this crease joins edges of different lengths, 0.3333333333 mm and 0.333333333 mm"
  )
}

test "an inset is measured from the left or the bottom end first" {
  expect outcome(wall_and_lid("30", "27", "wall.bottom inset [1, 2] to lid.top")) == "1,0 to 28,0"
  expect outcome(wall_and_lid("30", "27", "wall.right inset [1, 2] to lid.top")) == "30,1 to 30,28"
  expect outcome(wall_and_lid("30", "27", "wall.top inset [1, 2] to lid.top")) == "28,30 to 1,30"
  expect outcome(wall_and_lid("30", "27", "wall.left inset [1, 2] to lid.top")) == "0,28 to 0,1"
}

test "an inset has to leave something to fold" {
  expect outcome(wall_and_lid("30", "30", "wall.left inset 15 to lid.top inset 15")) == """
    4:1 the inset leaves nothing of wall.left to fold
    2:1 wall.left is 0 mm: height 30 with no allowance - inset 30
    """
}

test "only the straight part of a trimmed side folds" {
  expect outcome(wall_and_lid("30, round: [2, 0], taper: [0, 3]", "25")) == "27,30 to 2,30"
  expect outcome(wall_and_lid("30, chamfer: 2", "28", "wall.left to lid.top")) == "0,28 to 0,0"
  expect outcome(wall_and_lid("30, chamfer: 2", "30"))
    .contains("2:1 wall.top is 26 mm: width 30 with no allowance - corners 4\n")
  expect outcome(wall_and_lid("30, taper: 2", "30", "wall.left to lid.top")) == """
    4:1 wall.left can't fold, since it's tapered or trimmed away
    2:1 panel 'wall' is declared here
    """
}

test "an edge that can't fold points to its own piece and that piece's use" {
  (edge, error, note) = each(
    (
      "t.f.left",
      "t.f.left can't fold, since it's tapered or trimmed away",
      "flap 't.f' is declared here",
    ),
    (
      "t.f.top inset 4",
      "the inset leaves nothing of t.f.top to fold",
      "t.f.top is 0 mm: width 10 with no allowance - corners 2 - inset 8",
    ),
  )
  expect outcome("""
    part tab() \{ flap f \{ width: 10, height: 5, taper: 1 } }
    panel wall \{ width: 10, height: 10 }
    use t = tab()
    crease {each("{edge} to wall.top", "wall.top to {edge}")}
    """)
    == "4:1 {error}\n1:14 {note}\n3:1 't' is this use of part 'tab'"
}
