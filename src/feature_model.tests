// Checks cutouts and slits against a model that's written from README.md and NOTES.md. Each square
// of its paper is four triangles, which are board or waste. Slits run along the squares' edges and
// diagonals.
import graph { UnionFind }
import random { Rng }
import ./carton
import ./fault { Fault }
import ./testing { float, lines_in }

// Spots are in quarters of a square. A triangle is known by a spot inside it.
type Spot = (Int, Int)

// The edge between two triangles.
data Mark { middle: Spot, ends: [Spot; 2], sides: [Spot; 2] }

fn Mark.at(x: Int, y: Int) -> Mark? {
  (cx, cy) = (x / 4 * 4 + 2, y / 4 * 4 + 2)
  (ends, sides) = match (x % 4, y % 4) {
    (2, 0) => ([(x - 2, y), (x + 2, y)], [(x, y - 1), (x, y + 1)])
    (0, 2) => ([(x, y - 2), (x, y + 2)], [(x - 1, y), (x + 1, y)])
    (1 | 3, 1 | 3) => ([(cx, cy), (2 * x - cx, 2 * y - cy)], [(cx, y), (x, cy)])
    else => return none
  }

  Mark { middle: (x, y), ends, sides }
}

const paper_size = 32

fn all_marks() -> List<Mark> {
  var marks = List<Mark>()
  for x in 0..=paper_size {
    for y in 0..=paper_size {
      if Mark.at(x, y) is some(mark) { marks.push(mark) }
    }
  }

  marks
}

fn Mark.is_on(self, from: Spot, to: Spot) -> Bool {
  min(from, to) < @middle < max(from, to)
    and @ends[..].all(((x, y)) => (x - from.0) * (to.1 - from.1) == (y - from.1) * (to.0 - from.0))
}

// `turn` is how far it's turned from its own frame. An upright flap has its top corners chamfered.
data Piece { low: Spot, high: Spot, turn: Int, creases: List<(Spot, Spot)> }

fn Piece.is_chamfered(self) -> Bool { @turn == 0 and @low.1 > 0 }

fn Piece.has(self, spot: Spot) -> Bool {
  from_corner = @high.1 - spot.1 + min(spot.0 - @low.0, @high.0 - spot.0)
  is_inside(spot, @low, @high) and not (@is_chamfered() and from_corner < 4)
}

fn is_inside(spot: Spot, low: Spot, high: Spot) -> Bool {
  low.0 < spot.0 < high.0 and low.1 < spot.1 < high.1
}

fn Piece.is_creased(self, mark: Mark) -> Bool { @creases.any(((from, to)) => mark.is_on(from, to)) }

// Writes a spot as it is in the piece's own frame.
fn Piece.point(self, spot: Spot) -> Text {
  (x, y) = match @turn {
    0 => (spot.0 - @low.0, spot.1 - @low.1)
    1 => (spot.1 - @low.1, @high.0 - spot.0)
    2 => (@high.0 - spot.0, @high.1 - spot.1)
    else => (@high.1 - spot.1, spot.0 - @low.0)
  }

  "[{x} / 4, {y} / 4]"
}

fn Piece.size(self, low: Spot, high: Spot) -> Text {
  (across, up) = ((high.0 - low.0) / 4, (high.1 - low.1) / 4)
  if @turn % 2 == 0 { "width: {across}, height: {up}" } else { "width: {up}, height: {across}" }
}

// A cutout's `from` and `to` are its bottom left and top right corners.
data Feature { piece: Int, is_slit: Bool, from: Spot, to: Spot }

fn Feature.random(edit rng: Rng, pieces: [Piece], number: Int) -> Feature {
  Piece { low, high, .. } = pieces[number]
  from = (
    low.0 - 4 + 4 * rng.below((high.0 - low.0) / 4 + 2),
    low.1 - 4 + 4 * rng.below((high.1 - low.1) / 4 + 2),
  )
  (is_slit, length) = (rng.below(2) == 0, 4 + 4 * rng.below(1 + rng.below(5)))
  (dx, dy) = [(1, 0), (0, 1), (1, 1), (1, -1), (-1, 1), (-1, -1), (-1, 0), (0, -1)][rng.below(8)]
  shift = if is_slit {
    (dx * length, dy * length)
  } else {
    (length, 4 + 4 * rng.below(1 + rng.below(5)))
  }

  Feature { piece: number, is_slit, from, to: (from.0 + shift.0, from.1 + shift.1) }
}

fn Feature.removes(self, triangle: Spot) -> Bool {
  not @is_slit and is_inside(triangle, @from, @to)
}

// Whether it's a cutout that has the spot, counting its edges.
fn Feature.opens_at(self, spot: Spot) -> Bool {
  not @is_slit and @from.0 <= spot.0 <= @to.0 and @from.1 <= spot.1 <= @to.1
}

fn Feature.covers(self, mark: Mark) -> Bool {
  if @is_slit { mark.is_on(@from, @to) } else { mark.sides[..].any(side => @removes(side)) }
}

fn Feature.reaches_inside(self, piece: Piece, mark: Mark) -> Bool {
  @covers(mark) and mark.sides[..].all(side => piece.has(side))
}

fn Feature.declaration(self, piece: Piece) -> Text {
  if @is_slit {
    return "slit in p{@piece} \{ from: {piece.point(@from)}, to: {piece.point(@to)} }"
  }

  center = piece.point(((@from.0 + @to.0) / 2, (@from.1 + @to.1) / 2))
  "cutout in p{@piece} \{ center: {center}, {piece.size(@from, @to)} }"
}

// A wall with two flaps on top, which touch each other. The pieces are declared on lines 0 to 2,
// the creases on 3 and 4, and the features from 5 on.
data Paper { pieces: List<Piece>, features: List<Feature> = [], marks: List<Mark> }

fn Paper.new(left_turn: Int, right_turn: Int) -> Paper {
  left = ((4, 16), (12, 16))
  right = ((20, 16), (28, 16))
  pieces: List<Piece> = [
    Piece { low: (0, 0), high: (32, 16), turn: 0, creases: [left, right] },
    Piece { low: (0, 16), high: (16, 32), turn: left_turn, creases: [left] },
    Piece { low: (16, 16), high: (32, 28), turn: right_turn, creases: [right] },
  ]
  Paper { pieces, marks: all_marks() }
}

fn Paper.source(self) -> Text {
  var lines = List<Text>()
  for i, piece in @pieces {
    chamfer = if piece.is_chamfered() { 1 } else { 0 }
    lines.push("panel p{i} \{ {piece.size(piece.low, piece.high)}, chamfer: {chamfer} }")
  }

  for (i, inset) in [(1, "[1, 5]"), (2, "[5, 1]")] {
    side = ["bottom", "left", "top", "right"][@pieces[i].turn]
    lines.push("crease p0.top inset {inset} to p{i}.{side} inset 1")
  }

  (lines + @features.map(feature => feature.declaration(@pieces[feature.piece]))).join("\n")
}

fn Paper.is_board(self, piece: Int, triangle: Spot) -> Bool {
  @pieces[piece].has(triangle) and not @features.any(f => f.piece == piece and f.removes(triangle))
}

// Whether the piece's board is on one side of the mark, and doesn't carry on across it.
fn Paper.is_border(self, piece: Int, mark: Mark) -> Bool {
  match mark.sides[..].count(side => @is_board(piece, side)) {
    0 => false
    1 => true
    else => @features.any(feature => feature.piece == piece and feature.covers(mark))
  }
}

fn number_of(spot: Spot) -> Int { spot.0 * (paper_size + 1) + spot.1 }

// Numbers each triangle of a piece's board by the bit that it's in.
fn Paper.bits(self, piece: Int) -> Map<Spot, Int> {
  var joined = UnionFind.new(), triangles = Set<Spot>()
  for mark in @marks {
    board = mark.sides[..].filter(side => @is_board(piece, side))
    triangles.extend(board)
    if board is [a, b] and not @is_border(piece, mark) {
      _ = joined.union(number_of(a), number_of(b))
    }
  }

  Map.of(triangles.keys(), triangle => (triangle, Int(joined.find(number_of(triangle)))))
}

// What an error has to say. It has to point to `first`, and then to one of `seconds`.
data Blame { words: Text, first: Int, seconds: List<Int> }

fn Paper.misplaced(self) -> Blame? {
  for i, feature in @features {
    piece = @pieces[feature.piece]
    if @marks.first_where(mark => piece.is_creased(mark) and feature.covers(mark)) is some(mark) {
      return Blame { words: "crease", first: 5 + i, seconds: [3 + mark.middle.0 / 16] }
    }

    if not @marks.any(mark => feature.reaches_inside(piece, mark)) {
      return Blame { words: "never reaches", first: 5 + i, seconds: [feature.piece] }
    }
  }

  none
}

// Returns the bits that the feature borders. A slit's are only those that it parts from another.
fn Paper.bits_beside(self, feature: Feature, bits: Map<Spot, Int>) -> List<Int> {
  var beside = Set<Int>()
  for mark in @marks.filter(mark => feature.covers(mark)) {
    sides = mark.sides[..].filter_map(side => bits.get(side))
    if not feature.is_slit or (sides is [a, b] and a != b) { beside.extend(sides) }
  }

  beside.keys()
}

// Numbers each feature. Cutouts that overlap or touch within their piece have the same number.
fn Paper.openings(self, piece: Int) -> List<Int> {
  var joined = UnionFind.new()
  for mark in @marks.filter(mark => mark.sides[..].any(side => @pieces[piece].has(side))) {
    for end in mark.ends {
      var first: Int? = none
      for i, feature in @features {
        if feature.piece != piece or not feature.opens_at(end) { continue }
        if first is some(other) { _ = joined.union(other, i) } else { first = i }
      }
    }
  }

  List.filled_by(@features.size, i => Int(joined.find(i)))
}

// The blame goes to a slit with different bits on its sides, or a cutout whose opening borders two.
// Where some feature borders two bits by itself, it's one of those.
fn Paper.broken(self) -> Blame? {
  for piece in 0..@pieces.size {
    bits = @bits(piece)
    count = Set.of(bits.values()).size
    if count == 1 { continue }

    beside = @features.map(f => if f.piece == piece { @bits_beside(f, bits) } else { List<Int>() })
    openings = @openings(piece)
    var around = List.filled(@features.size, Set<Int>())
    for i, own in beside { around[openings[i]].extend(own) }

    var together = List<Int>(), alone = List<Int>()
    for i, own in beside {
      if not own.is_empty() and around[openings[i]].size > 1 { together.push(5 + i) }
      if own.size > 1 { alone.push(5 + i) }
    }

    seconds = if alone.is_empty() { together } else { alone }
    return Blame { words: "would fall into {count} bits", first: piece, seconds }
  }

  none
}

fn Paper.expect_refused(self, blame: Blame) {
  source = @source()
  _ = carton.draw(source) catch Fault(fault) {
    expect fault.message.contains(blame.words)
    lines = fault.remarks().map(remark => Int(source[..remark.at].count("\n")))
    expect lines is [first, second] and first == blame.first and blame.seconds.has(second)
    return
  }

  panic("a faulty carton was drawn")
}

// Returns the middles of the cuts that never lead to an outline.
fn Paper.inner(self, cuts: [Mark]) -> List<Spot> {
  outlines = @marks.filter(mark => @pieces.any(p => p.has(mark.sides[0]) != p.has(mark.sides[1])))
  var joined = UnionFind.new()
  for mark in outlines + cuts {
    _ = joined.union(number_of(mark.ends[0]), number_of(mark.ends[1]))
  }

  cuts
    .filter(mark => joined.find(number_of(mark.ends[0])) != joined.find(0))
    .map(mark => mark.middle)
}

// Returns the middles of the marks that a group's paths pass along, in order.
fn Paper.read(self, svg: Str, group: Str, top_left: Spot) -> List<Spot> {
  (left, top) = top_left
  lines = lines_in(svg, group, (x, y) => (left + quarters(x) - 20, top + 20 - quarters(y)))

  var middles = List<Spot>()
  for (from, to) in lines {
    passed = @marks.filter(mark => mark.is_on(from, to))
    expect min(from, to) == passed.flat_map(mark => copy mark.ends[..]).min()
    expect max(from, to) == passed.flat_map(mark => copy mark.ends[..]).max()
    middles += passed.map(mark => mark.middle)
  }

  middles
}

fn quarters(number: Str) -> Int {
  mm = float(number)
  expect (4.0 * mm).round() == 4.0 * mm
  (4.0 * mm).to_int() else panic("it's a small number")
}

fn Paper.expect_drawn(self) {
  svg = carton.draw(@source())
  creases = @marks.filter(mark => @pieces[0].is_creased(mark))
  cuts =
    @marks.filter(mark => not creases.has(mark) and [0, 1, 2][..].any(i => @is_border(i, mark)))

  ends = cuts.flat_map(mark => copy mark.ends[..])
  (xs, ys) = (ends.map(end => end.0).sorted(), ends.map(end => end.1).sorted())
  (left, top) = (xs[0], ys[ys.size - 1])
  (width, height) = (F64(xs[xs.size - 1] - left) / 4.0 + 10.0, F64(top - ys[0]) / 4.0 + 10.0)
  expect svg.contains("viewBox=\"0 0 {width} {height}\"")

  (drawn, inner) = (@read(svg, "cuts", (left, top)), @inner(cuts))
  expect @read(svg, "creases", (left, top)).sorted() == creases.map(mark => mark.middle)
  expect drawn.sorted() == cuts.map(mark => mark.middle)
  expect drawn[..inner.size].sorted() == inner
}

type Quarter = Int where 0 <= it <= 3
type Steps = Int where 0 <= it <= 24

test "cutouts, slits and their faults are as they are on paper" (
  seed: Int,
  steps: Steps,
  turns: (Quarter, Quarter),
) {
  var rng = random.new(seed), paper = Paper(turns.0, turns.1)
  favorite = rng.below(3)
  for _ in 0..steps {
    piece = if rng.below(2) == 0 { favorite } else { rng.below(3) }
    paper.features.push(Feature.random(edit rng, paper.pieces, piece))

    // A break is sometimes kept, since a later cutout may remove what has come loose.
    if paper.misplaced() is some(blame) {
      paper.expect_refused(blame)
      _ = paper.features.pop()
    } else if paper.broken() is some(blame) {
      paper.expect_refused(blame)
      if rng.below(8) > 0 { _ = paper.features.pop() }
    } else {
      paper.expect_drawn()
    }
  }
}

// Chance would seldom give a break that no one feature spans, so this starts with one. It's between
// the wall's creases, with a slit across it. Each new feature may be declared before any other.
test "a break that's two cutouts wide is blamed as it is on paper" (seed: Int) {
  var rng = random.new(seed), paper = Paper(0, 0)
  for x in [12, 16] {
    paper.features.push(Feature { piece: 0, is_slit: false, from: (x, -4), to: (x + 4, 20) })
  }

  level = 4 + 4 * rng.below(3)
  paper.features.push(Feature { piece: 0, is_slit: true, from: (4, level), to: (28, level) })
  for _ in 0..12 {
    var longer = copy paper
    feature = Feature.random(edit rng, paper.pieces, 0)
    longer.features.insert(rng.below(paper.features.size + 1), feature)
    if longer.misplaced() is not none { continue }

    blame = longer.broken() else continue
    longer.expect_refused(blame)
    if blame.words == "would fall into 2 bits" { paper = longer }
  }
}
