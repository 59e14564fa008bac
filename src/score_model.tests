// Checks scores against a model that's written from README.md and NOTES.md. It breaks a score
// wherever it meets another line, and asks where the middle of each fragment lies. The coordinates
// are so small that floats can tell that.
import random { Rng }
import ./carton
import ./testing { float, lines_in, refusal }

type Spot = (F64, F64)
type Line = (Spot, Spot)

const noise = 0.000000001

// A wall of 8 by 8 has a flap with a window, a notch and a slit. The scores start on line 7.
fn plain_source(side: Str) -> Text {
  `
    panel wall { width: 8, height: 8 }
    flap tab { width: 8, height: 6, taper: [3, 0], chamfer: [0, 2] }
    crease wall.SIDE to tab.bottom
    cutout in tab { center: [4.5, 1.5], width: 1, height: 1 }
    cutout in tab { center: [9, 2], width: 4, height: 2 }
    slit in tab { from: [0, 6], to: [3, 3] }

    `.replace("SIDE", side)
}

// These are in the flap's own frame, and go counterclockwise.
const outline: List<Spot> = [(0.0, 0.0), (8.0, 0.0), (8.0, 4.0), (6.0, 6.0), (3.0, 6.0)]

const features: List<List<Spot>> = [
  [(4.0, 1.0), (5.0, 1.0), (5.0, 2.0), (4.0, 2.0)],
  [(7.0, 1.0), (11.0, 1.0), (11.0, 3.0), (7.0, 3.0)],
  [(0.0, 6.0), (3.0, 3.0)],
]

type Side = top | left | bottom | right

fn on_page(spot: Spot, side: Side) -> List<F64> {
  (x, y) = spot
  match side {
    :top => [5.0 + x, 11.0 - y]
    :left => [11.0 - y, 13.0 - x]
    :bottom => [13.0 - x, 13.0 + y]
    :right => [13.0 + y, 5.0 + x]
  }
}

fn sides_of(corners: [Spot]) -> List<Line> {
  List.filled_by(corners.size, i => (corners[i], corners[(i + 1) % corners.size]))
}

fn leftness(line: Line, spot: Spot) -> F64 {
  (a, b) = line
  (b.0 - a.0) * (spot.1 - a.1) - (b.1 - a.1) * (spot.0 - a.0)
}

fn spot_at(line: Line, along: F64) -> Spot {
  (a, b) = line
  (a.0 + along * (b.0 - a.0), a.1 + along * (b.1 - a.1))
}

// Returns how far along the line it comes nearest to the spot.
fn nearest(line: Line, spot: Spot) -> F64 {
  (a, b) = line
  (across, up) = (b.0 - a.0, b.1 - a.1)
  ((spot.0 - a.0) * across + (spot.1 - a.1) * up) / (across * across + up * up)
}

// Whether the spot is in the shape or on its edge. A shape with two corners is a line.
fn touches(corners: [Spot], spot: Spot) -> Bool {
  sides_of(corners).all(side => {
    leftness(side, spot) > -noise and (corners.size > 2 or nearest(side, spot) > -noise)
  })
}

// Returns the fragments that are strictly inside the outline, starting from the score's first end.
fn fragments_inside(score: Line, others: [Line]) -> List<Line> {
  var stops: List<F64> = [0.0, 1.0]
  for line in sides_of(outline) + features.flat_map(corners => sides_of(corners)) + others {
    (first, last) = (leftness(line, score.0), leftness(line, score.1))
    if first != last { stops.push(first / (first - last)) }
    stops += [nearest(score, line.0), nearest(score, line.1)]
  }

  stops = stops.filter(stop => 0.0 <= stop <= 1.0).sorted_by(stop => stop)
  var fragments = List<Line>()
  for i in 1..stops.size {
    fragment = (spot_at(score, stops[i - 1]), spot_at(score, stops[i]))
    is_inside = sides_of(outline).all(side => leftness(side, spot_at(fragment, 0.5)) > noise)
    if is_inside and stops[i] - stops[i - 1] > noise { fragments.push(fragment) }
  }

  fragments
}

// Returns the error for one more score, which has these fragments, or none if it's fine.
fn expected_error(fragments: [Line], earlier: [Line]) -> Text? {
  own = 7 + earlier.size
  middles = fragments.map(fragment => spot_at(fragment, 0.5))
  if middles.is_empty() {
    return "{own}:1 this crease never reaches inside flap 'tab'\n2:1 flap 'tab' is declared here"
  }

  if features.find_where(corners => middles.any(spot => touches(corners, spot))) is some(i) {
    noun = if features[i].size == 2 { "slit" } else { "cutout" }
    return "{4 + i}:1 this {noun} would cut away part of a crease of flap 'tab'\n"
      + "{own}:1 the crease is declared here"
  }

  other = try earlier.find_where(((from, to)) => middles.any(spot => touches([from, to], spot)))
  "{own}:1 this crease runs along another one\n{7 + other}:1 that one is declared here"
}

fn random_spot(edit rng: Rng) -> Spot { (F64(rng.below(12) - 1), F64(rng.below(9) - 1)) }

// Many are on the same endless line as an earlier one, which chance would seldom give.
fn random_score(edit rng: Rng, earlier: [Line]) -> Line {
  if rng.below(3) == 0 and rng.choice(earlier) is some(other) {
    (start, end) = (F64(rng.below(7) - 2) / 2.0, F64(rng.below(7) - 2) / 2.0)
    return (spot_at(other, start), spot_at(other, end))
  }

  (random_spot(edit rng), random_spot(edit rng))
}

test "scores and their faults are as the model has them" (seed: Int, side: Side) {
  var rng = random.new(seed), source = plain_source(side.name)
  var scores = List<Line>(), wanted = List<F64>()
  plain = carton.draw(source)
  for _ in 0..20 {
    (from, to) = random_score(edit rng, scores)
    longer = "{source}crease in tab \{ from: [{from.0}, {from.1}], to: [{to.0}, {to.1}] }\n"
    if from == to {
      expect refusal(longer) == "{7 + scores.size}:1 this crease has no length"
      continue
    }

    fragments = fragments_inside((from, to), scores)
    if expected_error(fragments, scores) is some(error) {
      expect refusal(longer) == error
      continue
    }

    source = longer
    scores.push((from, to))
    wanted += on_page(fragments[0].0, side) + on_page(fragments[fragments.size - 1].1, side)
  }

  svg = carton.draw(source)
  creases = lines_in(svg, "creases", (x, y) => (float(x), float(y)))
  drawn = creases[1..].flat_map(((from, to)) => [from.0, from.1, to.0, to.1])
  expect drawn.size == wanted.size
  for i, number in drawn { expect (number - wanted[i]).abs() < 0.0000005 + noise }

  lines = svg.lines()
  expect lines[..3] + lines[3 + scores.size..] == plain.lines()
}
