// Reads the SVG back, and compares it with the exact drawing. The cartons have thirds and sevenths,
// and lines that end at those or at decimals very near them.
import random { Rng }
import ./border { Place }
import ./carton
import ./fault { Fault }
import ./fraction { Fraction }
import ./testing { lines_in }

// All in millimeters from the top left corner of the page.
type Line = (Place, Place)
data Picture { creases: List<Line>, cuts: List<Line> }

fn exact_picture(source: Str) -> Picture {
  exact = testing.drawing_of(source)
  steps_per_mm = exact.grid.coarse.steps(Fraction.whole(1)).mul(exact.grid.scale)
  margin = Fraction.whole(5)

  var low = exact.cuts[0].from, high = low
  for cut in exact.cuts {
    low = low.lowest(cut.from).lowest(cut.to)
    high = high.highest(cut.from).highest(cut.to)
  }

  var lines = List<Line>()
  groups: List<[Segment]> = [exact.cuts[..], exact.folds[..], exact.scores[..]]
  for group in groups {
    for line in group {
      ends = [line.from, line.to][..].map(point => Place {
        x: Fraction.ratio(point.x.sub(low.x), steps_per_mm).add(margin),
        y: Fraction.ratio(high.y.sub(point.y), steps_per_mm).add(margin),
      })

      lines.push((ends[0], ends[1]))
    }
  }

  Picture { creases: lines[exact.cuts.size..], cuts: lines[..exact.cuts.size] }
}

fn written_picture(svg: Str) -> Picture {
  Picture { creases: written_lines(svg, "creases"), cuts: written_lines(svg, "cuts") }
}

fn written_lines(svg: Str, group: Str) -> List<Line> {
  lines_in(svg, group, (x, y) => Place { x: decimal(x), y: decimal(y) })
}

fn decimal(number: Str) -> Fraction { Fraction.parse(number) else panic("'{number}' is a number") }

// Returns the different numbers that it has along one axis, in order.
fn Picture.levels(self, coordinate: fn(Place) -> Fraction) -> List<Fraction> {
  var levels = (@creases + @cuts).flat_map(((from, to)) => [coordinate(from), coordinate(to)])
  levels.sort_with((a, b) => a.is_less_than(b))
  levels.dedup()
  levels
}

// Gives each end by its rank along each axis, so two pictures agree unless an end has moved onto
// another one, past it or off it.
fn Picture.ranks(self, lines: [Line]) -> List<Text> {
  (xs, ys) = (@levels(place => place.x), @levels(place => place.y))
  lines
    .map(((from, to)) => {
      ends = [from, to][..].map(end => "{xs.find(end.x) else -1} {ys.find(end.y) else -1}")
      ends.sorted().join(" to ")
    })
    .sorted()
}

fn expect_close(written: [Fraction], exact: [Fraction]) {
  most = decimal("0.0000005")
  expect written.size == exact.size
  for i, number in written {
    expect not most.is_less_than(number.sub(exact[i]).greater(exact[i].sub(number)))
  }
}

fn is_in_line(line: Line, place: Place) -> Bool {
  (a, b) = line
  b.x.sub(a.x).mul(place.y.sub(a.y)) == b.y.sub(a.y).mul(place.x.sub(a.x))
}

fn forward(line: Line) -> Line {
  if line.1.is_before(line.0) { (line.1, line.0) } else { line }
}

fn share_a_stretch(first: Line, second: Line) -> Bool {
  ((a, b), (c, d)) = (forward(first), forward(second))
  is_in_line(first, c) and is_in_line(first, d) and a.is_before(d) and c.is_before(b)
}

fn expect_faithful(source: Str) {
  (written, exact) = (written_picture(carton.draw(source)), exact_picture(source))
  for crease in written.creases {
    expect not written.cuts.any(cut => share_a_stretch(crease, cut))
  }

  expect written.ranks(written.creases) == exact.ranks(exact.creases)
  expect written.ranks(written.cuts) == exact.ranks(exact.cuts)
  expect_close(written.levels(place => place.x), exact.levels(place => place.x))
  expect_close(written.levels(place => place.y), exact.levels(place => place.y))
}

// Returns some halves of top / bottom, or a decimal that's just to one side of that.
fn random_number(edit rng: Rng, top: Int, bottom: Int) -> Text {
  halves = rng.below(4) * top
  if rng.below(2) == 0 { return "{halves} / {2 * bottom}" }

  scale = Int(10).pow(4 + rng.below(9))
  "{halves * scale / (2 * bottom) + rng.below(2)} / {scale}"
}

fn random_point(edit rng: Rng) -> Text {
  "[{random_number(edit rng, 100, 3)}, {random_number(edit rng, 200, 7)}]"
}

fn is_drawn(source: Str) -> Bool {
  _ = carton.draw(source) catch Fault(_) { return false }
  true
}

test "rounding keeps different points apart and each point together, and barely moves any" (
  seed: Int,
) {
  var rng = random.new(seed)
  var source = `
    panel a { width: 100 / 3, height: 200 / 7 }
    flap b { width: 100 / 3, height: 200 / 7, taper: [50 / 3, 0] }
    crease a.SIDE to b.bottom
    `.replace("SIDE", ["top", "bottom"][rng.below(2)])
  for _ in 0..8 {
    (noun, piece) = (["crease", "crease", "slit"][rng.below(3)], ["a", "b"][rng.below(2)])
    ends = "from: {random_point(edit rng)}, to: {random_point(edit rng)}"
    longer = "{source}\n{noun} in {piece} \{ {ends} }"
    if not is_drawn(longer) { continue }

    source = longer
    expect_faithful(source)
  }
}

type Slope = Int where 1 <= it <= 9
type Stop = Int where 1 <= it <= 20

test "a crease that all but follows a slit or a taper is never written on it" (
  slope: Slope,
  start: Stop,
  length: Stop,
) {
  (near, far) = (start, start + length)
  exact = "{slope} / {each(10, 1000, 100_000)}"
  nines = each(99, 9999, 999_999)
  nearly = "{exact} * {nines + 1} / {nines}"
  source = each(
    `panel a { width: 9000, height: 9000 } slit in a { from: [0, 0], to: [1000 * EXACT, 1000] }`,
    `panel a { width: 9000, height: 1000, taper: [1000 * EXACT, 0] }`,
  ).replace("EXACT", exact)
  expect_faithful(
    "{source} crease in a \{ from: [{near} * {nearly}, {near}], to: [{far} * {nearly}, {far}] }"
  )
}
