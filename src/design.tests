// Follows declarations from their text to the design, through their scopes, parts and sizes.
import ./testing { design_of }

// Returns the flat size of each piece, or else the fault.
fn outcome(source: Str) -> Text {
  design = design_of(source) catch fault { return testing.summary(fault, source) }
  design.pieces.map(p => "{p.name} {p.width.total()}x{p.height.total()}").join(", ")
}

test "allowances turn the thickness into extra length" {
  source = `
    param thickness = 0.6
    param length = 80
    let half = length / 2
    allowance fold = thickness / 2
    allowance wrap = 2 * fold + 0.1
    panel front { width: length allow fold + fold + wrap, height: half }
    flap length { width: half - fold, height: 10 allow wrap }
    `
  expect outcome(source) == "front 81.3x40, length 39.7x10.7"
}

test "a formula reads a piece's size, with its allowances" {
  source = `
    allowance fold = 0.5
    let wall = 1000
    part tab(size) { flap f { width: size, height: 3 } flap g { width: f.height, height: f.width } }
    panel wall { width: 8 allow fold, height: 4 allow fold + fold, taper: 1 }
    use width = tab(wall.width)
    allowance lip = wall.height / 10
    flap lid { width: width.g.height allow lip, height: min(wall, width.g.width) }
    `
  expect outcome(source) == "wall 8.5x5, width.f 8.5x3, width.g 3x8.5, lid 9x3"
}

test "a formula reads only the pieces that a crease could name there" {
  unknown = "no panel or flap named 'a' is declared before this"
  expect outcome(`let w = a.width panel a { width: 1, height: 1 }`) == "1:9 {unknown}"
  expect outcome(`panel a { width: 1, height: a.width }`) == "1:29 {unknown}"
  expect outcome(`panel a { width: 1, height: 1 } part p() { let w = a.width } use x = p()`)
    .starts_with("1:52 {unknown}")
  expect outcome(`part p() {} use x = p() let w = x.width`)
    == "1:33 'x' is a use of a part, so name one of its panels or flaps too"
}

test "a crease refers to its pieces by position" {
  source = `
    panel a { width: 9, height: 9 }
    panel b { width: 9, height: 9 }
    crease b.top inset [1, 2] to a.left inset 3
    `
  crease = design_of(source).creases[0]
  expect crease.first
    == Edge { piece: 1, side: :top, inset: (Fraction.whole(1), Fraction.whole(2)) }
  expect crease.second
    == Edge { piece: 0, side: :left, inset: (Fraction.whole(3), Fraction.whole(3)) }
}

test "a name is declared once, before it's used" {
  expect outcome("let a = a") == "1:9 no value named 'a' is declared before this"
  expect outcome("let a = 1\nparam a = 2")
    == "2:7 'a' is declared twice\n1:5 it's first declared here"
  expect outcome(`panel a { width: 1, height: 1 } flap a { width: 1, height: 1 }`)
    == "1:38 'a' is declared twice\n1:7 it's first declared here"
  expect outcome("crease a.top to b.top")
    == "1:8 no panel or flap named 'a' is declared before this"
  expect outcome(`let a = 1 panel p { width: 1 allow a, height: 1 }`)
    == "1:36 'a' isn't an allowance\n1:5 it's declared here"
}

test "a length that no carton could have is refused" {
  expect outcome(`panel a { width: 2 - 2, height: 1 }`)
    == "1:18 the width of 'a' is 0 mm, but has to be more than zero"
  expect outcome(`panel a { width: 1, height: -1 }`)
    == "1:29 the height of 'a' is -1 mm, but has to be more than zero"
  expect outcome("param thickness = -0.5") == "1:19 the thickness is -0.5 mm, but can't be negative"
  expect outcome("allowance fold = 0.3 - 0.5")
    == "1:18 allowance 'fold' is -0.2 mm, but can't be negative"
  expect outcome(`panel a { width: 1, height: 1 } crease a.top inset -1 to a.left`)
    == "1:52 this inset is -1 mm, but can't be negative"
}

test "neither end's inset can be negative, and nor can any value named thickness" {
  expect outcome(`panel a { width: 1, height: 1 } crease a.top to a.left inset [0, -1]`)
    == "1:66 this inset is -1 mm, but can't be negative"
  expect outcome("let thickness = -1") == "1:17 the thickness is -1 mm, but can't be negative"
}

test "a part's parameter named thickness can't be negative either" {
  source = `let below = -1 part p(thickness) {} use x = p`
  expect outcome("{source}({each("-1", "below")})")
    == "1:47 the thickness is -1 mm, but can't be negative"
  expect outcome("{source}(0)") == ""
}

test "trims have to fit the piece, with its allowances" {
  expect outcome(`allowance a = 1 flap f { width: 3 allow a, height: 1 allow a, round: 2 }`)
    == "f 4x2"
  expect outcome(`flap f { width: 3, height: 9, taper: [1, 2.5] }`)
    == "1:1 the corners of 'f' take 3.5 mm, but it's only 3 mm wide"
  expect outcome(`flap f { width: 9, height: 1, round: 2 }`)
    == "1:38 'round' is 2 mm, but the piece is only 1 mm high"
  expect outcome(`flap f { width: 9, height: 9, taper: -1 }`)
    == "1:38 'taper' is -1 mm, but can't be negative"
  expect outcome(`flap f { width: 9, height: 9, taper: 1, round: [0, 2] }`)
    == "1:52 one corner can't have both 'taper' and 'round'"
}

test "a trim that's barely too large is shown with the places that it takes to see that" {
  expect outcome(`flap f { width: 9, height: 3.333333, chamfer: 10 / 3 }`)
    == "1:47 'chamfer' is 3.3333333 mm, but the piece is only 3.333333 mm high"
  expect outcome(`flap f { width: 20 / 3, height: 9, taper: [6.666667, 0] }`)
    == "1:1 the corners of 'f' take 6.666667 mm, but it's only 6.6666667 mm wide"
}

test "each use of a part has its own pieces and values" {
  source = `
    param width = 7
    let depth = 2
    allowance fold = 0.5
    part tab(width, extra) { flap f { width: width allow extra, height: depth } }
    part pair(size) {
      let depth = 100
      use small = tab(size, fold)
      use large = tab(size * width, fold)
      crease small.f.left to large.f.right
    }
    use a = pair(1)
    use b = pair(2)
    crease a.large.f.top to b.small.f.top
    `
  expect outcome(source) == "a.small.f 1.5x2, a.large.f 7.5x2, b.small.f 2.5x2, b.large.f 14.5x2"
  creases = design_of(source).creases
  expect creases.map(crease => (crease.first.piece, crease.second.piece))
    == [(0, 1), (2, 3), (1, 2)]
}

test "an argument is an allowance only if it's the bare name of one" {
  argument = each("1", "plain", "fold + 0", "-1")
  source = """
    allowance fold = 1 let plain = 1
    part tab(extra) \{ flap f \{ width: 5 allow extra, height: 5 } }
    use t = tab({argument})
    """
  expect outcome(source) == """
    2:43 'extra' isn't an allowance
    2:10 it's declared here
    3:1 't' is this use of part 'tab'
    """
}

expect outcome(`part unused() { panel p { width: 1 / 0, height: missing } }`) == ""

test "pieces and creases note each use that they came from, innermost first, and no other" {
  source = `
    part tab() { flap f { width: 1, height: 1 } crease f.top to f.left }
    part pair() { use t = tab() crease t.f.top to t.f.left }
    use a = pair()
    crease a.t.f.top to a.t.f.left
    use b = tab()
    `
  (t, a, b) = (
    "2:15 'a.t' is this use of part 'tab'",
    "3:1 'a' is this use of part 'pair'",
    "5:1 'b' is this use of part 'tab'",
  )
  design = design_of(source)
  expect design.pieces.map(piece => testing.summary(piece.origin.fault("!", []), source))
    == ["1:14 !\n{t}\n{a}", "1:14 !\n{b}"]
  expect design.creases.map(crease => testing.summary(crease.origin.fault("!", []), source))
    == ["1:45 !\n{t}\n{a}", "2:29 !\n{a}", "4:1 !", "1:45 !\n{b}"]
}

test "a fault inside a part also points to the use" {
  expect outcome("part p(n) \{ let a = 1 / n }\nuse x = p(1)\nuse y = p(0)")
    == "1:23 this divides by zero\n3:1 'y' is this use of part 'p'"
}

test "a fault inside nested parts keeps its own notes, and points to every use" {
  source = `
    part inner() { let a = 1 let a = 2 }
    part outer() { use i = inner() }
    use o = outer()
    `
  expect outcome(source) == """
    1:30 'a' is declared twice
    1:20 it's first declared here
    2:16 'o.i' is this use of part 'inner'
    3:1 'o' is this use of part 'outer'
    """
}

test "a part sees only the values and parts above it, and none of the pieces" {
  expect outcome(`part p() { let a = b } let b = 1 use x = p()`)
    .starts_with("1:20 no value named 'b'")
  expect outcome(`part p() { let a = 1 } use x = p() let b = a`)
    .starts_with("1:44 no value named 'a'")
  expect outcome(`part p() { use y = p() } use x = p()`).starts_with("1:20 a part can only use")
  expect outcome(`part p() { use y = q() } part q() {} use x = p()`)
    .starts_with("1:20 a part can only")
  expect outcome(`panel a { width: 1, height: 1 } part p() { crease a.top to a.left } use x = p()`)
    .starts_with("1:51 no panel or flap named 'a'")
}

test "a part is used as it's declared" {
  expect outcome("use x = p()") == "1:9 no part named 'p' is declared before this"
  expect outcome(`part p(a) {} use x = p(1, 2)`)
    == "1:14 part 'p' takes 1 argument, but is given 2\n1:6 it's declared here"
  expect outcome(`part p(a, a) {} use x = p(1, 2)`).starts_with("1:11 'a' is declared twice")
  expect outcome(`part p() {} part p() {}`).starts_with("1:18 'p' is declared twice")
  expect outcome(`part p() {} use x = p() use x = p()`).starts_with("1:29 'x' is declared twice")
  expect outcome(`part p() {} use x = p() crease x.top to x.left`)
    == "1:32 'x' is a use of a part, so name one of its panels or flaps too"
  expect outcome(`part p() { param a = 1 }`)
    == "1:12 expected let, allowance, panel, flap, crease, cutout, slit, use or '}', but found the "
      + "keyword 'param'"
}

test "a use's own arguments see its name, but none of its pieces" {
  source = `part p(a) { flap f { width: 1, height: 1 } } use x = p`
  expect outcome("{source}(x.width)")
    == "1:56 'x' is a use of a part, so name one of its panels or flaps too"
  expect outcome("{source}(x.f.width)")
    == "1:56 no panel or flap named 'x.f' is declared before this"
}

test "parts that are nested too deeply are refused" {
  var source = "part p0() \{}\n"
  for i in 1..=1100 { source.add("part p{i}() \{ use u = p{i - 1}() }\n") }
  expect outcome(source + "use u = p999()") == ""
  expect outcome(source + "use u = {each("p1000", "p1100")}()")
    .lines()[0]
    .ends_with("parts are nested too deeply here")
}

// Describes the features that follow two panels, or else gives the fault.
fn features(declarations: Str) -> Text {
  source = `panel a { width: 9, height: 8 } panel b { width: 7, height: 6 }` + "\n{declarations}"
  design = design_of(source) catch fault { return testing.summary(fault, source) }
  design.features
    .map(feature => match feature.form {
      :cutout(low, high, radius) => "{feature.piece} {low.x},{low.y} {high.x},{high.y} r{radius}"
      :slit(from, to) => "{feature.piece} {from.x},{from.y}-{to.x},{to.y}"
    })
    .join("; ")
}

test "a cutout surrounds its center, and a slit joins two points" {
  expect features(`cutout in b { center: [b.width, -1], width: 3, height: 4 }`)
    == "1 5.5,-3 8.5,1 r0"
  expect features(`cutout in a { round: 1.5 height: 4 width: 3 center: [0, 0] }`)
    == "0 -1.5,-2 1.5,2 r1.5"
  expect features(`slit in b { to: [1, 2] from: [-3, a.height] }`) == "1 -3,8-1,2"
}

test "a feature names its piece as a crease does" {
  ends = `{ from: [0, 0], to: [1, 1] }`
  part = "part p() \{ flap f \{ width: 1, height: 1 } slit in f {ends} } use x = p()"
  expect features("{part} slit in x.f {ends}") == "2 0,0-1,1; 2 0,0-1,1"
  expect features("slit in c {ends}") == "2:9 no panel or flap named 'c' is declared before this"
  expect features("{part}\nslit in x {ends}").starts_with("3:9 'x' is a use of a part")
  expect features("part p() \{ slit in a {ends} } use x = p()").starts_with("2:20 no panel or flap")
}

test "a feature that has no size, or too round a corner, is refused" {
  cutout = "cutout in a \{ center: [1, 1],\n"
  expect features(cutout + "width: 0, height: 1 }")
    == "3:8 the width of this cutout is 0 mm, but has to be more than zero"
  expect features(cutout + "width: 1, height: -1 }")
    == "3:19 the height of this cutout is -1 mm, but has to be more than zero"
  expect features(cutout + "width: 2, height: 3, round: -1 }")
    == "3:29 'round' is -1 mm, but can't be negative"
  expect features(cutout + "width: 2, height: 3, round: 1.0000001 }")
    == "3:29 'round' is 1.0000001 mm, but half of this cutout's width is only 1 mm"
  expect features(cutout + "width: 4, height: 3, round: 2 }")
    == "3:29 'round' is 2 mm, but half of this cutout's height is only 1.5 mm"
  expect features(`slit in a { from: [1 / 2, 3], to: [0.5, 3] }`) == "2:1 this slit has no length"
}

// Describes the scores that follow a panel, or else gives the fault.
fn scores(declarations: Str) -> Text {
  source = `panel a { width: 9, height: 8 }` + "\n{declarations}"
  design = design_of(source) catch fault { return testing.summary(fault, source) }
  design.scores.map(s => "{s.piece} {s.from.x},{s.from.y}-{s.to.x},{s.to.y}").join("; ")
}

test "scores are in the order declared, with a part's where it's used" {
  source = `
    part p(x) { flap f { width: 1, height: 1 } crease in f { from: [x, 0], to: [1, 1] } }
    crease in a { to: [a.width / 2, a.height], from: [-1, 0] }
    use u = p(5)
    crease in u.f { from: [0, 0], to: [2, 3] }
    `
  expect scores(source) == "0 -1,0-4.5,8; 1 5,0-1,1; 1 0,0-2,3"
}

test "a score needs a piece and a length" {
  expect scores(`crease in b { from: [0, 0], to: [1, 1] }`)
    == "2:11 no panel or flap named 'b' is declared before this"
  expect scores(`crease in a { from: [1 / 2, 3], to: [0.5, 3] }`) == "2:1 this crease has no length"
}
