import ./testing

// Returns each piece's corners, starting with its own bottom left, or else the fault.
fn outcome(lines: [Str]) -> Text {
  source = lines.join("\n")
  (design, grid) = testing.design_and_grid(source)
  layout = unfold(design, grid) catch fault { return testing.summary(fault, source) }

  layout.outlines
    .map(corners => corners.map(corner => "{grid.mm(corner.x)},{grid.mm(corner.y)}").join(" "))
    .join("; ")
}

fn panel(name: Str, width: Int, height: Int) -> Text {
  "panel {name} \{ width: {width}, height: {height} }"
}

test "a piece is turned to lie against its crease" {
  wall = panel("wall", 4, 4)
  tab = `flap tab { width: 4, height: 1 }`
  square = "0,0 4,0 4,4 0,4"
  expect outcome([wall, tab, "crease wall.top to tab.bottom"]) == "{square}; 0,4 4,4 4,5 0,5"
  expect outcome([wall, tab, "crease wall.left to tab.bottom"]) == "{square}; 0,0 0,4 -1,4 -1,0"
  expect outcome([wall, tab, "crease wall.bottom to tab.bottom"]) == "{square}; 4,0 0,0 0,-1 4,-1"
  expect outcome([wall, tab, "crease tab.bottom to wall.right"]) == "{square}; 4,4 4,0 5,0 5,4"
}

test "the first panel stays put, and creases may come in any order" {
  expect outcome([
    `flap tab { width: 1, height: 1 }`,
    panel("a", 4, 2),
    panel("b", 2, 3),
    "crease b.top inset [1, 0] to tab.bottom",
    "crease a.right to b.bottom",
  ]) == "7,1 7,0 8,0 8,1; 0,0 4,0 4,2 0,2; 4,2 4,0 7,0 7,2"
}

fn four_squares(last_crease: Str) -> Text {
  outcome([
    panel("a", 1, 1),
    panel("b", 1, 1),
    panel("c", 1, 1),
    panel("d", 1, 1),
    "crease a.right to b.left",
    "crease b.top to c.bottom",
    "crease c.left to d.right",
    last_crease,
  ])
}

test "creases may form a loop, if it closes on the flat sheet" {
  expect four_squares("crease d.bottom to a.top").ends_with("; 0,1 1,1 1,2 0,2")
  expect four_squares("crease d.top to a.top") == """
    8:1 d.top and a.top can't fold together, since other creases lay them in different places
    4:1 panel 'd' is declared here
    1:1 panel 'a' is declared here
    """
}

// Many of these edges meet at a corner, at one end or the other.
test "a loop closes only where two edges lie along each other, from end to end" {
  sides = ["bottom", "right", "top", "left"]
  (own, other) = ("a.{sides[each(0..4)]}", "{each("b", "c", "d")}.{sides[each(0..4)]}")
  (first, second) = each((own, other), (other, own))
  closed = four_squares("crease d.bottom to a.top\ncrease {first} to {second}")
  if "{own} {other}" is "a.right b.left" | "a.top d.bottom" {
    expect closed == four_squares("")
  } else {
    expect closed.starts_with("9:1 {first} and {second} can't fold together")
  }
}

test "a piece can't be creased to itself" {
  expect outcome([panel("a", 1, 1), "crease a.top to a.{each("top", "bottom")}"])
    == "2:1 this crease joins panel 'a' to itself\n1:1 panel 'a' is declared here"
}

test "every piece has to be joined to the first panel" {
  expect outcome([""]) == "1:1 a carton needs at least one panel"
  expect outcome([`flap a { width: 1, height: 1 }`]) == "1:1 a carton needs at least one panel"
  expect outcome([panel("a", 1, 1), panel("b", 1, 1), panel("c", 1, 1), "crease b.top to c.top"])
    == "2:1 no creases join panel 'b' to panel 'a', so it would fall out\n"
      + "1:1 panel 'a' is declared here"
}

test "a loose piece points to the first panel, and to the uses of both" {
  expect outcome([
    `part tab() { flap f { width: 1, height: 1 } }`,
    `part wall() { panel p { width: 1, height: 1 } }`,
    "use t = tab()",
    "use w = wall()",
  ]) == """
    1:14 no creases join flap 't.f' to panel 'w.p', so it would fall out
    3:1 't' is this use of part 'tab'
    2:15 panel 'w.p' is declared here
    4:1 'w' is this use of part 'wall'
    """
}

// Returns the corners of a feature in a flap of 4 by 2, which is creased to one side of a wall.
fn feature_corners(side: Str, feature: Str) -> List<Text> {
  source = panel("wall", 4, 4) + panel("tab", 4, 2) + "crease wall.{side} to tab.bottom {feature}"
  (design, grid) = testing.design_and_grid(source)
  unfold(design, grid).features[0].map(corner => "{grid.mm(corner.x)},{grid.mm(corner.y)}")
}

test "a feature turns with its piece" {
  (side, ends) = each(
    ("top", "1,4.5 -1,7"),
    ("left", "-0.5,1 -3,-1"),
    ("bottom", "3,-0.5 5,-3"),
    ("right", "4.5,3 7,5"),
  )
  expect feature_corners(side, `slit in tab { from: [1, 0.5], to: [-1, 3] }`).join(" ") == ends
}

test "a cutout's corners are rounded as a piece's are" {
  cutout = `cutout in wall { center: [2, 1], width: 3, height: 2, round: R }`
  expect feature_corners("top", cutout.replace("R", "0")) == ["3.5,2", "0.5,2", "0.5,0", "3.5,0"]

  rounded = feature_corners("top", cutout.replace("R", "0.5"))
  expect rounded.size == 68
  expect rounded[15..19] == ["3.049,1.9976", "3,2", "1,2", "0.951,1.9976"]
  expect feature_corners("top", cutout.replace("R", "1")).size == 66
  expect feature_corners("top", cutout.replace("R", "1").replace("3", "2")).size == 64
}

test "a score turns with its piece, just as a slit does" {
  side = each("top", "left", "bottom", "right")
  line = `in tab { from: [1 / 3, 0.5], to: [-1 / 7, 3.2] }`
  source =
    panel("wall", 4, 4) + panel("tab", 4, 2) + "crease wall.{side} to tab.bottom crease {line}"
  (design, grid) = testing.design_and_grid(source)
  Segment { from, to } = unfold(design, grid).scores[0]
  expect [from, to].map(end => "{grid.mm(end.x)},{grid.mm(end.y)}")
    == feature_corners(side, "slit {line}")
}
