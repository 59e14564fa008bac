// Follows cartons with cutouts and slits from their text to the SVG.
import ./carton
import ./testing { float, lines_in, paths, refusal }

const card = `
  panel front { width: 60, height: 40 }
  flap lid { width: 60, height: 20 }
  crease front.top to lid.bottom

  `

fn length(svg: Str, group: Str) -> Text {
  var total = 0.0
  for (from, to) in lines_in(svg, group, (x, y) => (float(x), float(y))) {
    (across, up) = (to.0 - from.0, to.1 - from.1)
    total += (across * across + up * up).sqrt()
  }

  total.to_fixed(3)
}

fn lengths(source: Str) -> Text {
  svg = carton.draw(source)
  "cuts {length(svg, "cuts")}, creases {length(svg, "creases")}"
}

test "a window, a notch and two slits" {
  source = card + `
    cutout in front { center: [front.width / 2, 24], width: 20, height: 10 }
    cutout in front { center: [30, 0], width: 10, height: 8 }
    slit in lid { from: [10, 0], to: [13, 4] }
    slit in lid { from: [50, 15], to: [50, 30] }
    `
  expect lengths(source) == "cuts 318.000, creases 60.000"
}

test "a turned notch, and a slit through two cutouts that overlap" {
  source = `
    part wing() { flap tab { width: 40, height: 20 } }
    panel front { width: 60, height: 40 }
    use side = wing()
    crease front.right inset [0, 20] to side.tab.bottom inset [20, 0]
    cutout in side.tab { center: [10, 0], width: 6, height: 8 }
    cutout in front { center: [30, 20], width: 20, height: 4 }
    cutout in front { center: [30, 23], width: 4, height: 6 }
    slit in front { from: [15, 20], to: [45, 20] }
    `
  expect lengths(source) == "cuts 340.000, creases 20.000"
}

test "a circle that touches a crease, and a thumb notch" {
  source = card + `
    cutout in front { center: [30, 35], width: 10, height: 10, round: 5 }
    cutout in lid { center: [30, lid.height], width: 16, height: 16, round: 8 }
    `
  expect lengths(source) == "cuts 280.526, creases 60.000"
}

test "a setting can move a window onto a crease" {
  source =
    "param rise = 20\n{card}" + `cutout in front { center: [30, rise], width: 20, height: 10 }`
  expect refusal(source) == "accepted"
  expect refusal(source, ["rise=35"])
    == "5:1 this cutout would cut away part of a crease of panel 'front'\n"
      + "4:1 the crease is declared here"
}

test "features that part a piece together are refused" {
  expect refusal(
    card + `
      cutout in front { center: [30, 20], width: 20, height: 10 }
      slit in front { from: [0, 20], to: [20, 20] }
      slit in front { from: [40, 20], to: [60, 10] }
      `
  ) == "1:1 panel 'front' would fall into 2 bits\n4:1 this cutout borders the break"
  expect refusal(
    card + `
      cutout in lid { center: [5, 10], width: 10, height: 4 }
      cutout in lid { center: [12, 16], width: 4, height: 8 }
      `
  ) == "2:1 flap 'lid' would fall into 2 bits\n4:1 this cutout borders the break"
}

expect refusal(card + `cutout in lid { center: [65, 10], width: 10, height: 4 }`)
  == "4:1 this cutout never reaches inside flap 'lid'\n2:1 flap 'lid' is declared here"

test "the new words are still names" {
  source = `
    param slit = 0.5
    allowance cutout = slit
    panel in { width: 30 allow cutout + cutout, height: 20 }
    flap from { width: in.width, height: in.height / 2 }
    crease in.top to from.bottom
    `
  expect carton.draw(source) == `
    <svg xmlns="http://www.w3.org/2000/svg" width="41mm" height="40mm" viewBox="0 0 41 40">
      <g id="creases" fill="none" stroke="#0000ff" stroke-width="0.25" stroke-dasharray="2 1">
        <path d="M 36 15 L 5 15"/>
      </g>
      <g id="cuts" fill="none" stroke="#ff0000" stroke-width="0.25">
        <path d="M 5 35 L 5 5 L 36 5 L 36 35 Z"/>
      </g>
    </svg>

    `
}

test "a notch's mouth is cut only where another piece's board touches it" {
  source = `
    panel wall { width: 20, height: 10 }
    flap a { width: 10, height: 10 } flap b { width: 10, height: 10 }
    crease wall.top inset [0, 10] to a.bottom  crease wall.top inset [10, 0] to b.bottom
    cutout in a { center: [10, 5], width: 2, height: 4 }

    `
  expect lengths(source) == "cuts 96.000, creases 20.000"
  expect lengths(source + `cutout in b { center: [0, 6], width: 2, height: 4 }`)
    == "cuts 99.000, creases 20.000"
}

test "openings and slits that meet no outline are cut first" {
  cuts = paths(
    carton.draw(
      card + `
        slit in front { from: [0, 10], to: [10, 10] }
        cutout in front { center: [12, 10], width: 4, height: 4 }
        cutout in lid { center: [30, 10], width: 4, height: 4 }
        slit in front { from: [40, 10], to: [50, 20] }
        `
    ),
    "cuts",
  )
  expect cuts[..2] == ["M 45 55 L 55 45", "M 33 13 L 33 17 L 37 17 L 37 13 Z"]
}

test "the page fits what's left" {
  svg = carton.draw(card + `cutout in lid { center: [30, 20], width: 99, height: 15 }`)
  expect svg.contains(`width="70mm" height="62.5mm"`)
}

test "a crossing between the grid's steps has six places, unless it takes more to tell it apart" {
  slit = "slit in front \{ from: [1, -1], to: [2, 2] }\n"
  expect paths(carton.draw(card + slit), "cuts")[0] == "M 6.333333 65 L 7 63"

  // These cross the bottom edge at 2 - 1 / 2000 and 2 - 1 / 2001, and part as they rise.
  close = `
    slit in front { from: [2, -1], to: [1, 1999] }
    slit in front { from: [2, -1], to: [1, 2000] }
    `
  tall = `panel front { width: 60, height: 3000 }`
  expect paths(carton.draw(tall + close), "cuts")[..2]
    == ["M 6 1006 L 6.9995 3005", "M 6 1005 L 6.9995002 3005"]
}
