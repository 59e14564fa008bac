const tuck_end: Str = embed "../examples/tuck-end.carton"
const tray: Str = embed "../examples/tray.carton"

test "the tuck end carton has the size that its formulas give" {
  // Across: 12 + 2 * 80.5 + 2 * 50.5. Down: 120.5 + 2 * (50.5 + 15). The margins add 10 to each.
  expect draw(tuck_end).contains(`width="284mm" height="261.5mm"`)
  expect draw(tuck_end, ["thickness=0"]).contains(`width="282mm" height="260mm"`)
}

test "the tuck end carton is one cut around 12 creases, at any size" {
  settings: List<Text> = [
    "length={each("20", "80", "333.33")}",
    "width={each("7.1", "200")}",
    "height={each("10", "1000")}",
    "thickness={each("0.35", "3")}",
  ]
  (creases, cuts) = draw(tuck_end, settings).cut_text(`id="cuts"`)
  expect creases.count("<path") == 12
  expect cuts is some(paths) and paths.count("<path") == 1 and paths.contains(" Z")
}

test "the tray is cut around its outside, and nowhere else" {
  expect draw(tray).contains(
    "\"M 155.9 146.2 L 35.3 146.2 L 35.3 115.9 L 31.3 130.9 L 9 130.9 L 5 115.9 L 5 35.3 L 9 20.3 "
      + "L 31.3 20.3 L 35.3 35.3 L 35.3 5 L 155.9 5 L 155.9 35.3 L 159.9 20.3 L 182.2 20.3 "
      + "L 186.2 35.3 L 186.2 115.9 L 182.2 130.9 L 159.9 130.9 L 155.9 115.9 Z\"/>\n  </g>\n</svg>"
  )
}
