import ./testing

const card = `
  panel front { width: 60, height: 40 }
  flap lid { width: 40, height: 20, taper: [10, 0], round: [0, 10] }
  crease front.top inset 10 to lid.bottom

  `

fn outcome(source: Str) -> Text {
  (design, grid) = testing.design_and_grid(source)
  _ = Blank(design, Sheet(design, grid)) catch fault { return testing.summary(fault, source) }
  "accepted"
}

fn cutout(piece: Str, center: Str, width: Int, height: Int, round: Int = 0) -> Text {
  "cutout in {piece} \{ center: [{center}], width: {width}, height: {height}, round: {round} }\n"
}

fn slit(piece: Str, from: Str, to: Str) -> Text {
  "slit in {piece} \{ from: [{from}], to: [{to}] }\n"
}

const hair = "0.000000000000000000001"

test "a feature may not cover or run along any stretch of its piece's crease" {
  (noun, piece, feature) = each(
    ("cutout", "panel 'front'", cutout("front", "30, {each("40", "35", "45")}", 20, 10)),
    ("cutout", "panel 'front'", cutout("front", "5 + {hair}, 40", 10, 10)),
    ("cutout", "panel 'front'", cutout("front", "30, 35 + {hair}", 10, 10, 5)),
    ("cutout", "flap 'lid'", cutout("lid", "20, 1", 2, 2)),
    ("slit", "panel 'front'", slit("front", "-5, 40", "10 + {hair}, 40")),
    ("slit", "flap 'lid'", slit("lid", "21, 0", "20, 0")),
  )
  expect outcome(card + feature) == """
    4:1 this {noun} would cut away part of a crease of {piece}
    3:1 the crease is declared here
    """
}

test "a feature may touch a crease at one point, or cross it" {
  feature = each(
    cutout("front", "5, 40", 10, 10),
    cutout("front", "30, 35", 10, 10, 5),
    slit("front", "30, 30", "31, {each("40", "70")}"),
    slit("lid", "0, 0", "10, 5"),
  )
  expect outcome(card + feature) == "accepted"
}

test "another piece's crease is beyond the outline, so it's ignored" {
  tuck = `flap tuck { width: 20, height: 5 } crease lid.top to tuck.bottom `
  expect outcome(card + tuck + cutout("front", "-30, 100", 140, 140, 70)) == "accepted"
}

test "a feature has to reach inside its piece" {
  (noun, feature) = each(
    ("cutout", cutout("lid", each("45, 5", "99, 5", "42, 22", "0, 15"), 10, 4)),
    ("slit", slit("lid", "2, 4", "5, 10")),
    ("slit", slit("lid", "40, -5", "40, 25")),
    ("slit", slit("lid", "0, 10", "5, 10")),
    ("slit", slit("lid", "35, -5", "45, 5")),
    ("slit", slit("lid", "39, 19", "45, 19")),
  )
  expect outcome(card + feature)
    == "4:1 this {noun} never reaches inside flap 'lid'\n2:1 flap 'lid' is declared here"
  expect outcome(card + slit("lid", "0, 10", "5 + {hair}, 10")) == "accepted"
}

test "a piece has to stay in one bit, however little holds it" {
  window = cutout("front", "10, 10", 4, 4)
  expect outcome(card + window + slit("front", "0, 20", "60, 20"))
    == "1:1 panel 'front' would fall into 2 bits\n5:1 this slit borders the break"
  expect outcome(card + window + slit("front", "0, 20", "60 - {hair}, 20")) == "accepted"
}

test "a window or a slit that only leads to a break isn't blamed for it" {
  window = cutout("a", "10, 50", 6, 6)
  harmless = each(
    window + slit("a", "10, 50", "88, 50") + "\n",
    slit("a", "13, 47", "13, 60") + window + slit("a", "10, 60", "88, 60"),
  )
  parting = cutout("a", "80, 50", 10, 120) + cutout("a", "88, 50", 10, 120)
  expect outcome("panel a \{ width: 100, height: 100 }\n" + harmless + parting)
    == "1:1 panel 'a' would fall into 2 bits\n5:1 this cutout borders the break"
}

test "a slit that only follows the edge of a break isn't blamed for it" {
  parting = cutout("a", "80, 50", 10, 120) + cutout("a", "88, 50", 10, 120)
  expect outcome("panel a \{ width: 100, height: 100 }\n" + slit("a", "75, 1", "75, 9") + parting)
    == "1:1 panel 'a' would fall into 2 bits\n3:1 this cutout borders the break"
}

test "a bit that's only held by a crease is apart" {
  expect outcome(card + slit("lid", "15, 0", "20, 5") + slit("lid", "20, 5", "25, 0"))
    == "2:1 flap 'lid' would fall into 2 bits\n4:1 this slit borders the break"
}

test "a bit may be parted if it's also cut away" {
  (parting, removal) = (slit("front", "0, 5", "5, 0"), cutout("front", "0, 0", 10, 10))
  expect outcome(card + each(parting + removal, removal + parting)) == "accepted"
}

test "something has to be left of a piece" {
  source =
    "panel a \{ width: 4, height: 4 }\n" + slit("a", "1, 1", "2, 2") + cutout("a", "2, 2", 1, 1)
  expect outcome(source + cutout("a", "1, 2", 2, 4) + cutout("a", "3, 2", 2, 4))
    == "1:1 panel 'a' is cut away altogether\n4:1 this cutout removes some or all of it"
}

test "a notch doesn't excuse an overlap" {
  tab = `flap tab { width: 11, height: 5 } crease front.top inset [49, 0] to tab.bottom `
  expect outcome(card + tab + cutout("tab", "0, 5", 4, 9)).starts_with("4:1 flap 'tab' overlaps")
}

test "an error points to the uses that its declarations came from" {
  source = """
    part pair(y) \{
    {card}slit in lid \{ from: [0, y], to: [40, y] } }
    part outer(y) \{ use inner = pair(y) }
    use x = outer
    """
  uses = "6:17 'x.inner' is this use of part 'pair'\n7:1 'x' is this use of part 'outer'"
  expect outcome(source + "(0)")
    == "5:1 this slit would cut away part of a crease of flap 'x.inner.lid'\n{uses}\n"
      + "4:1 the crease is declared here"
  expect outcome(source + "(5)")
    == "3:1 flap 'x.inner.lid' would fall into 2 bits\n{uses}\n5:1 this slit borders the break"
}
