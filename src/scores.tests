// Follows cartons with creases inside their pieces from their text to the SVG.
import ./carton
import ./testing { paths }

test "however fine a score is, the rest of the page is rounded as it would be without it" {
  plain = `
    panel front { width: 100 / 3, height: 200 / 7 }
    flap lid { width: 100 / 3, height: 10, taper: 1 }
    crease front.top to lid.bottom
    `
    + each("", ` slit in front { from: [1, -1], to: [2, 10] }`)
  score = each(
    ` crease in front { from: [10.00000001, 5], to: [20, 5] }`,
    ` crease in front { from: [0, 20], to: [1, 1000000000] }`,
  )
  (before, after) = (carton.draw(plain), carton.draw(plain + score))
  expect after.lines()[0] == before.lines()[0]
  expect paths(after, "creases")[0] == paths(before, "creases")[0]
  expect paths(after, "cuts") == paths(before, "cuts")
}
