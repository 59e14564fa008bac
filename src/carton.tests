import ./fault { Fault }
import ./fraction { Fraction }

const tuck_end: Str = embed "../examples/tuck-end.carton"
const tray: Str = embed "../examples/tray.carton"

test "the tuck end carton has the size that its formulas give" {
  // Across: 12 + 2 * 80.5 + 2 * 50.5. Down: 120.5 + 2 * (50.5 + 15). The margins add 10 to each.
  expect draw(tuck_end).contains(`width="284mm" height="261.5mm"`)
  expect draw(tuck_end, ["thickness=0"]).contains(`width="282mm" height="260mm"`)
}

test "the tuck end carton has a thumb notch, and a slit lock at each end of both tucks" {
  svg = draw(tuck_end)
  expect svg.contains("L 67.25 70.5 L 67.202 71.48") and svg.contains("L 57.25 80.5 ")
  for lock in ["219.75 22 L 219.75 20", "156.75 22 L 156.75 20"] { expect svg.contains(lock) }
  for lock in ["25.75 241.5 L 25.75 239.5", "88.75 241.5 L 88.75 239.5"] {
    expect svg.contains(lock)
  }
}

// Each lock has two loose ends: the tip of its slit, and the foot of the tuck's side.
test "the tuck end carton is four cuts around 12 creases, at any size" {
  settings: List<Text> = [
    "length={each("20", "80", "333.33")}",
    "width={each("7.1", "200")}",
    "height={each("10", "1000")}",
    "thickness={each("0.35", "3")}",
  ]
  (creases, cuts) = draw(tuck_end, settings).cut_text(`id="cuts"`)
  expect creases.count("<path") == 12
  expect cuts is some(paths) and paths.count("<path") == 4 and not paths.contains(" Z")
}

test "the tray is cut around its outside, and nowhere else" {
  expect draw(tray).contains(
    "\"M 155.9 146.2 L 35.3 146.2 L 35.3 115.9 L 31.3 130.9 L 9 130.9 L 5 115.9 L 5 35.3 L 9 20.3 "
      + "L 31.3 20.3 L 35.3 35.3 L 35.3 5 L 155.9 5 L 155.9 35.3 L 159.9 20.3 L 182.2 20.3 "
      + "L 186.2 35.3 L 186.2 115.9 L 182.2 130.9 L 159.9 130.9 L 155.9 115.9 Z\"/>\n  </g>\n</svg>"
  )
}

type Term = Int where 1 <= it <= 1000
type Places = Int where 0 <= it <= 12

// Returns each length that the error gives, in order.
fn lengths_in_error(source: Str) -> List<Fraction> {
  _ = draw(source) catch Fault(fault) {
    words = fault.message.words().list()
    return words.filter_map(word => Fraction.parse(word))
  }

  panic("a faulty carton was drawn")
}

test "an error that compares two lengths shows which is the longer" (
  top: Term,
  bottom: Term,
  places: Places,
) {
  // These are the decimals on either side of a fraction, as a designer might type them.
  scale = Int(10).pow(places)
  (exact, below, above) = (
    "1 + {top} / {bottom}",
    "1 + {(top * scale - 1) / bottom} / {scale}",
    "1 + {top * scale / bottom + 1} / {scale}",
  )
  (longer, shorter) = each((exact, below), (above, exact))
  source = each(
    "panel a \{ width: 9999, height: {shorter}, chamfer: {longer} }",
    "panel a \{ width: 9999, height: {shorter}, round: {longer} }",
    "panel a \{ width: {shorter}, height: 1, taper: [{longer}, 0] }",
    "panel a \{ width: {longer}, height: 1 } flap b \{ width: {shorter}, height: 1 }"
      + " crease a.top to b.bottom",
  )
  expect lengths_in_error(source) is [first, second] and second.is_less_than(first)
}
