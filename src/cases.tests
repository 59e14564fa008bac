// Whole cartons, each with the whole answer that the owner expects.
import ./carton
import ./overrides { BadOverride }
import ./testing { refusal }

// Two tabs share the top of a wall. The last line joins the second, after this inset.
fn two_tabs(inset: Str) -> Text {
  `
    param thickness = 0.5
    allowance fold = thickness / 2
    part tab(w, h) { flap f { width: w allow fold, height: h } }
    panel wall { width: 40 allow fold + fold, height: 20 }
    use a = tab(20, 10)
    use b = tab(20, 15)
    crease wall.top inset [0, b.f.width] to a.f.bottom
    crease wall.top inset INSET to b.f.bottom
    `.replace("INSET", inset)
}

test "tabs that touch are parted by one cut, at another thickness too" {
  expect carton.draw(two_tabs("[a.f.width, 0]"), ["thickness=1"]) == `
    <svg xmlns="http://www.w3.org/2000/svg" width="51mm" height="45mm" viewBox="0 0 51 45">
      <g id="creases" fill="none" stroke="#0000ff" stroke-width="0.25" stroke-dasharray="2 1">
        <path d="M 25.5 20 L 5 20"/>
        <path d="M 46 20 L 25.5 20"/>
      </g>
      <g id="cuts" fill="none" stroke="#ff0000" stroke-width="0.25">
        <path d="M 25.5 20 L 25.5 5 L 46 5 L 46 40 L 5 40 L 5 10 L 25.5 10"/>
      </g>
    </svg>

    `
}

test "an inset that leaves out a tab's allowance is a mismatch" {
  expect refusal(two_tabs("[20, 0]"), ["thickness=1"]) == """
    8:1 this crease joins edges of different lengths, 21 mm and 20.5 mm
    4:1 wall.top is 21 mm: width 40 + fold 0.5 + fold 0.5 - inset 20
    3:18 b.f.bottom is 20.5 mm: width 20 + fold 0.5
    6:1 'b' is this use of part 'tab'
    """
}

test "a tab that starts within another's allowance overlaps it" {
  expect refusal(two_tabs("[20, 0.25]")) == """
    3:18 flap 'b.f' overlaps flap 'a.f' when the carton is laid flat
    6:1 'b' is this use of part 'tab'
    3:18 flap 'a.f' is declared here
    5:1 'a' is this use of part 'tab'
    """
}

expect carton.draw(two_tabs("[a.f.width, 0]"), ["fold=1"]) fails BadOverride {
  message: "'fold' isn't a parameter; the file has thickness",
}

test "a loop of creases closes, in a file whose lines end with a lone CR" {
  source = `
    panel a { width: 10, height: 10 } panel b { width: 20, height: 10 }
    panel c { width: 20, height: 15, chamfer: [0, 5] } panel d { width: 10, height: 15 }
    crease a.right to b.left crease b.top to c.bottom crease c.left to d.right
    # This one closes the loop.
    crease d.bottom to a.top

    `
  expect carton.draw(source.replace("\n", "\r")) == `
    <svg xmlns="http://www.w3.org/2000/svg" width="40mm" height="35mm" viewBox="0 0 40 35">
      <g id="creases" fill="none" stroke="#0000ff" stroke-width="0.25" stroke-dasharray="2 1">
        <path d="M 15 30 L 15 20"/>
        <path d="M 35 20 L 15 20"/>
        <path d="M 15 5 L 15 20"/>
        <path d="M 5 20 L 15 20"/>
      </g>
      <g id="cuts" fill="none" stroke="#ff0000" stroke-width="0.25">
        <path d="M 5 30 L 5 5 L 30 5 L 35 10 L 35 30 Z"/>
      </g>
    </svg>

    `
}

test "the page gets a seventh place to keep a crease off a slanted slit" {
  source = `
    panel a { width: 1000, height: 10 }
    slit in a { from: [0, 0], to: [900, 0.9] }
    crease in a { from: [2, 20 / 9999], to: [3, 30 / 9999] }
    `
  expect carton.draw(source) == `
    <svg xmlns="http://www.w3.org/2000/svg" width="1010mm" height="20mm" viewBox="0 0 1010 20">
      <g id="creases" fill="none" stroke="#0000ff" stroke-width="0.25" stroke-dasharray="2 1">
        <path d="M 7 14.9979998 L 8 14.9969997"/>
      </g>
      <g id="cuts" fill="none" stroke="#ff0000" stroke-width="0.25">
        <path d="M 5 15 L 905 14.1"/>
        <path d="M 5 15 L 5 5 L 1005 5 L 1005 15 Z"/>
      </g>
    </svg>

    `
}

test "a cutout and a slit that each cross a panel leave three bits" {
  source = `
    panel a { width: 60, height: 40 }
    cutout in a { center: [20, 20], width: 4, height: 50 }
    slit in a { from: [40, 0], to: [50, 40] }
    `
  expect refusal(source)
    == "1:1 panel 'a' would fall into 3 bits\n2:1 this cutout borders the break"
}

test "an invisible character inside a property is noted" {
  expect refusal("panel a \{ wid\u{200b}th: 10, height: 10 }\n") == """
    1:11 'wid' isn't a property; there are width, height, taper, chamfer, round
    1:14 '\u{200b}' (U+200B) isn't allowed here
    """
}
