// Follows cartons with creases inside their pieces from their text to the SVG.
import ./carton
import ./testing { paths, refusal }

const card = `
  panel front { width: 60, height: 40 }
  flap lid { width: 60, height: 20, chamfer: 10 }
  crease front.top to lid.bottom

  `

const hair = "0.000000000000000000001"

fn crease(piece: Str, from: Str, to: Str) -> Text {
  "crease in {piece} \{ from: [{from}], to: [{to}] }\n"
}

test "a gable's folds follow a setting, and come after the crease that joins it" {
  source = `
    param rise = 10
    panel wall { width: 60, height: 40 }
    panel gable { width: wall.width, height: rise }
    crease in gable { from: [0, 0], to: [gable.width / 2, gable.height] }
    crease in gable { to: [gable.width / 2, gable.height], from: [gable.width, 0] }
    crease wall.top to gable.bottom
    `
  expect carton.draw(source, ["rise=25"]) == `
    <svg xmlns="http://www.w3.org/2000/svg" width="70mm" height="75mm" viewBox="0 0 70 75">
      <g id="creases" fill="none" stroke="#0000ff" stroke-width="0.25" stroke-dasharray="2 1">
        <path d="M 65 30 L 5 30"/>
        <path d="M 5 30 L 35 5"/>
        <path d="M 65 30 L 35 5"/>
      </g>
      <g id="cuts" fill="none" stroke="#ff0000" stroke-width="0.25">
        <path d="M 5 70 L 5 5 L 65 5 L 65 70 Z"/>
      </g>
    </svg>

    `
}

test "a score turns with its piece, and stops at a taper or an edge" {
  source = `
    part lock(span) {
      flap tab { width: span, height: 30, taper: [0, 15] }
      crease in tab { from: [40, 0], to: [100, 60] }
    }
    panel front { width: 60, height: 40 }
    use base = lock(front.width)
    crease front.bottom to base.tab.bottom
    crease in front { from: [10, 50], to: [10, -20] }
    `
  expect carton.draw(source) == `
    <svg xmlns="http://www.w3.org/2000/svg" width="70mm" height="80mm" viewBox="0 0 70 80">
      <g id="creases" fill="none" stroke="#0000ff" stroke-width="0.25" stroke-dasharray="2 1">
        <path d="M 5 45 L 65 45"/>
        <path d="M 25 45 L 11.666667 58.333333"/>
        <path d="M 15 5 L 15 45"/>
      </g>
      <g id="cuts" fill="none" stroke="#ff0000" stroke-width="0.25">
        <path d="M 65 75 L 20 75 L 5 45 L 5 5 L 65 5 Z"/>
      </g>
    </svg>

    `
}

test "scores may cross or meet end to end, in pieces named `in` and `from`" {
  source = `
    panel in { width: 40, height: 20 }
    flap from { width: 20, height: 10 }
    crease in.right to from.bottom
    cutout in in { center: [6, 10], width: 4, height: 4 }
    crease in in { from: [10, 0], to: [20, 10] }
    crease in from { from: [2, 4], to: [12, 4] }
    crease in in { from: [30, 20], to: [20, 10] }
    crease in in { from: [12, 5], to: [45, 5] }
    `
  expect carton.draw(source) == `
    <svg xmlns="http://www.w3.org/2000/svg" width="60mm" height="30mm" viewBox="0 0 60 30">
      <g id="creases" fill="none" stroke="#0000ff" stroke-width="0.25" stroke-dasharray="2 1">
        <path d="M 45 25 L 45 5"/>
        <path d="M 15 25 L 25 15"/>
        <path d="M 49 7 L 49 17"/>
        <path d="M 35 5 L 25 15"/>
        <path d="M 17 20 L 45 20"/>
      </g>
      <g id="cuts" fill="none" stroke="#ff0000" stroke-width="0.25">
        <path d="M 9 13 L 9 17 L 13 17 L 13 13 Z"/>
        <path d="M 5 25 L 5 5 L 55 5 L 55 25 Z"/>
      </g>
    </svg>

    `
}

test "a score stops at a rounded corner's straight cuts, and counts allowances" {
  source = `allowance fold = 1 panel a { width: 19 allow fold, height: 20, round: 10 } `
  svg = carton.draw(
    source + crease("a", "0, 0", "a.width, 20") + crease("a", "9.51, 30", "9.51, 15")
  )
  expect paths(svg, "creases") == ["M 5 25 L 22.071 7.929", "M 14.51 5.024 L 14.51 10"]
}

expect refusal(card + crease("lid", "30, 10", "lid.width / 2, lid.height / 2"))
  == "4:1 this crease has no length"

test "a score has to reach inside its piece, and not just touch or follow the outline" {
  (from, to) = each(
    ("0, 20", "5, 15"),
    ("-5, 5", "15, 25"),
    ("10, 0", "20, 0"),
    ("10, 0", "10, -20"),
    ("55, -5", "65, 5"),
    ("70, 5", "80, 5"),
  )
  expect refusal(card + crease("lid", from, to))
    == "4:1 this crease never reaches inside flap 'lid'\n2:1 flap 'lid' is declared here"
}

test "a score has as many places as it takes to tell its ends apart" {
  (from, to, path) = each(
    ("-5, 10", "{hair}, 10", "M 5 55 L 5.000000000000000000001 55"),
    ("1, -1", "2, 2", "M 6.333333 65 L 7 63"),
    // This is in whole millimeters, but only clips the very tip of a corner.
    ("-1, 1", "9999999, -9999998", "M 5 64.9999999 L 5.0000001 65"),
  )
  expect paths(carton.draw(card + crease("front", from, to)), "creases")[1] == path
}

// Returns the words of an SVG's lines, with each number rounded.
fn at_six_places(lines: [Str]) -> List<Text> {
  spaced = lines.join(" ").replace("mm", " mm").replace("\"", " ")
  spaced.words().map(word => if word.to_float() is some(mm) { mm.to_fixed(6) } else { copy word })
}

test "however fine a score is, it only adds places to the rest of the page" {
  plain = `
    panel front { width: 100 / 3, height: 200 / 7 }
    flap lid { width: 100 / 3, height: 10, taper: 1 }
    crease front.top to lid.bottom
    `
    + each("", ` slit in front { from: [1, -1], to: [2, 10] }`)
  score = each(
    ` crease in front { from: [10.00000001, 5], to: [20, 5] }`,
    ` crease in front { from: [0, 20], to: [1, 1000000000] }`,
  )
  (before, after) = (carton.draw(plain), carton.draw(plain + score))
  (wanted, lines) = (before.lines(), after.lines())
  expect at_six_places(lines[..3] + lines[4..]) == at_six_places(wanted)
}

const third = `panel a { width: 100 / 3, height: 20 } `

test "a score that's a hair from an edge isn't written on it" {
  expect carton.draw(third + crease("a", "33.333333, 0", "33.333333, 20")) == `
    <svg xmlns="http://www.w3.org/2000/svg" width="43.3333333mm" height="30mm" viewBox="0 0 43.3333333 30">
      <g id="creases" fill="none" stroke="#0000ff" stroke-width="0.25" stroke-dasharray="2 1">
        <path d="M 38.333333 25 L 38.333333 5"/>
      </g>
      <g id="cuts" fill="none" stroke="#ff0000" stroke-width="0.25">
        <path d="M 5 25 L 5 5 L 38.3333333 5 L 38.3333333 25 Z"/>
      </g>
    </svg>

    `
}

test "a score that stops at an edge isn't written beyond it" {
  svg = carton.draw(third + crease("a", "0, 0", "86.602540378, 50"))
  expect svg.contains(`width="43.3333333333mm" height="30mm" viewBox="0 0 43.3333333333 30"`)
  expect paths(svg, "creases") == ["M 5 25 L 38.3333333333 5.7549910269"]
  expect paths(svg, "cuts") == ["M 5 25 L 5 5 L 38.3333333333 5 L 38.3333333333 25 Z"]
}

test "a score that's a hair from a slanted cut isn't written on it" {
  source = `panel a { width: 1000, height: 10 } slit in a { from: [0, 0], to: [900, 0.9] } `
  svg = carton.draw(source + crease("a", "1, 10 / 9999", "2, 20 / 9999"))
  expect paths(svg, "cuts")[0] == "M 5 15 L 905 14.1"
  expect paths(svg, "creases") == ["M 6 14.9989999 L 7 14.9979998"]
}

const repeated = "5:1 this crease runs along another one\n4:1 that one is declared here"

test "a score may not run along another, however short the stretch" {
  first = crease("front", "0, 0", "30, 20")
  (from, to) = each(
    ("60, 40", "27, 18"),
    ("30, 20", "0, 0"),
    ("3, 2", "6, 4"),
    ("-3, -2", "3 * {hair}, 2 * {hair}"),
  )
  expect refusal(card + first + crease("front", from, to)) == repeated
  expect refusal(card + first + crease("front", "0, 0", "30, 20 + {hair}")) == "accepted"
}

test "scores in neighboring pieces may be one line, and stay two paths" {
  source = card + crease("front", "30, 0", "30, 60") + crease("lid", "30, -40", "30, 20")
  expect paths(carton.draw(source), "creases")[1..] == ["M 35 65 L 35 25", "M 35 25 L 35 5"]
}

test "an error points to the uses that its scores came from" {
  line = crease("a", "0, y", "9, y")
  source = "part p(y) \{\npanel a \{ width: 9, height: 9 }\n{line}}\nuse u = p"
  use = "5:1 'u' is this use of part 'p'"
  expect refusal(source + "(9)")
    == "3:1 this crease never reaches inside panel 'u.a'\n{use}\n2:1 panel 'u.a' is declared here"
  expect refusal(source + "(1)\n" + crease("u.a", "1, 1", "2, 1"))
    == "6:1 this crease runs along another one\n3:1 that one is declared here\n{use}"
}

test "a feature may not cover or run along any stretch of a score in its piece" {
  score = crease("front", "10, 20", "99, 20")
  (noun, properties) = each(
    ("cutout", "center: [30, {each("20", "25", "15")}], width: 10, height: 10"),
    ("cutout", "center: [60, 20], width: 10, height: 10, round: 5"),
    ("cutout", "center: [30, 25 - {hair}], width: 10, height: 10, round: 5"),
    ("slit", "from: [5, 20], to: [10 + {hair}, 20]"),
    ("slit", "from: [60, 20], to: [0, 20]"),
  )
  feature = "{noun} in front \{ {properties} }\n"
  message = "this {noun} would cut away part of a crease of panel 'front'"
  expect refusal(card + score + feature) == "5:1 {message}\n4:1 the crease is declared here"
  expect refusal(card + feature + score) == "4:1 {message}\n5:1 the crease is declared here"
}

test "a feature may touch or cross a score, and is cut as before" {
  feature = each(
    `cutout in front { center: [30, 5], width: 4, height: 4 }`,
    `cutout in front { center: [35, 20], width: 10, height: 10, round: 5 }`,
    `slit in front { from: [20, 20], to: [40, 23] }`,
    `slit in lid { from: [30, 0], to: [30, 10] }`,
  )
  svg = carton.draw(card + crease("front", "30, 7", "30, 200") + feature)
  expect paths(svg, "creases") == ["M 65 25 L 5 25", "M 35 58 L 35 25"]
  expect paths(svg, "cuts") == paths(carton.draw(card + feature), "cuts")
}

test "a notch may cover the part of a score that's beyond the piece" {
  notch = `cutout in front { center: [60, 25], width: 20, height: 10 }`
  expect refusal(card + crease("front", "50, 10", "70, 30") + notch) == "accepted"
}
