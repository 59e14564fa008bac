// Checks the whole program against a model of cartons with tapers, chamfers, rounds, parts and
// loops, in sizes that aren't whole millimeters. The model is written from README.md. It lays the
// pieces out as polygons, describes them in the language, and compares the SVG's lines with its
// own.
import random { Rng }
import ./carton
import ./fault { Fault }
import ./polygons { Line, Spot, fragments, share_area, sides_of, square }
import ./testing { float, lines_in }

type Style = plain | taper | chamfer | round
type Side = bottom | right | top | left

// Sizes are in squares.
data Corner { style: Style, size: Int }
data Blank { width: Int, height: Int, left: Corner, right: Corner }

fn Corner.random(edit rng: Rng, room: Int, height: Int) -> Corner {
  style = [Style.plain, :plain, :taper, :taper, :chamfer, :chamfer, :round][rng.below(7)]
  if style is :plain or room == 0 { return Corner { style: :plain, size: 0 } }
  Corner { style, size: 1 + rng.below(if style is :taper { room } else { min(room, height) }) }
}

fn Blank.random(edit rng: Rng) -> Blank {
  (width, height) = (1 + rng.below(4), 1 + rng.below(3))
  first = Corner.random(edit rng, width, height)
  second = Corner.random(edit rng, width - first.size, height)
  (left, right) = if rng.below(2) == 0 { (first, second) } else { (second, first) }
  Blank { width, height, left, right }
}

// Returns how high the side below this corner stays upright.
fn Corner.shoulder(self, height: Int) -> Int {
  if @style is :taper { 0 } else { height - @size }
}

// Returns the way from the shoulder to the top edge, as it would be on the left.
fn Corner.path(self, height: Int) -> List<Spot> {
  shoulder = @shoulder(height) * square
  if @style is not :round { return [(0, shoulder), (@size * square, height * square)] }

  List.filled_by(17, i => {
    angle = (90.0 * F64(i) / 16.0).to_radians()
    (across, up) = (nearest(F64(square) * angle.cos()), nearest(F64(square) * angle.sin()))
    (@size * (square - across), shoulder + @size * up)
  })
}

fn nearest(number: F64) -> Int { number.round().to_int() else panic("it's a small number") }

fn Blank.corners(self) -> List<Spot> {
  right = @right.path(@height).map(((x, y)) => (@width * square - x, y))
  var corners = List<Spot>()
  for spot in [(0, 0), (@width * square, 0)] + right + @left.path(@height).reversed() {
    _ = corners.push_unique(spot)
  }

  corners
}

// Returns the length of a side's straight part.
fn Blank.straight(self, side: Side) -> Int {
  match side {
    :bottom => @width
    :top => @width - @left.size - @right.size
    :left => @left.shoulder(@height)
    :right => @right.shoulder(@height)
  }
}

// A stretch of a piece's side, which starts `skip` squares from its left or bottom end.
data Stretch { piece: Int, side: Side, skip: Int, length: Int }

// Returns a stretch's ends, with the piece to their left.
fn Blank.line(self, stretch: Stretch) -> Line {
  (near, far) = (stretch.skip * square, (stretch.skip + stretch.length) * square)
  (width, height, start) = (@width * square, @height * square, @left.size * square)
  match stretch.side {
    :bottom => ((near, 0), (far, 0))
    :right => ((width, near), (width, far))
    :top => ((start + far, height), (start + near, height))
    :left => ((0, far), (0, near))
  }
}

data Pose { turns: Int = 0, shift: Spot = (0, 0) }

fn Pose.spot(self, own: Spot) -> Spot {
  var spot = own
  for _ in 0..@turns { spot = (-spot.1, spot.0) }
  (spot.0 + @shift.0, spot.1 + @shift.1)
}

// Tries each turn, to find the one that lays a line backward along the target.
fn Pose.against(own: Line, target: Line) -> Pose {
  for turns in 0..4 {
    start = Pose { turns }.spot(own.0)
    pose = Pose { turns, shift: (target.1.0 - start.0, target.1.1 - start.1) }
    if pose.spot(own.1) == target.0 { return pose }
  }

  panic("the lines are equally long")
}

// `origin` is the line that declares it, and those of the uses that it came from.
data Piece { name: Text = "", blank: Blank, pose: Pose, origin: List<Text> = [] }
data Crease { line: Line, origin: List<Text> }

fn Piece.corners(self) -> List<Spot> { @blank.corners().map(spot => @pose.spot(spot)) }

const preamble = `
  param numerator = 1
  param denominator = 1
  let unit = numerator / denominator
  param thickness = unit / 7
  allowance fold = thickness * 2
  part shaped(w, h, extra, tl, tr, cl, cr, rl, rr) {
  flap f { width: w * unit - extra allow extra, height: h * unit - 2 * fold allow fold + extra
    taper: [tl * unit, tr * unit], chamfer: [cl * unit, cr * unit], round: [rl * unit, rr * unit] }
  }
  `

// `parts` and `body` are the lines of the file, after the preamble.
data Carton {
  pieces: List<Piece> = [],
  creases: List<Crease> = [],
  parts: List<Text> = [],
  body: List<Text> = [],
}

fn Carton.source(self) -> Text { "{preamble}\n" + (@parts + @body).join("\n") }

fn Carton.line(self, stretch: Stretch) -> Line {
  piece = @pieces[stretch.piece]
  (from, to) = piece.blank.line(stretch)
  (piece.pose.spot(from), piece.pose.spot(to))
}

fn Carton.add_piece(edit self, blank: Blank, pose: Pose, is_from_part: Bool) {
  name = "p{@pieces.size}"
  size = [Style.taper, :chamfer, :round].flat_map(style => {
    [blank.left, blank.right][..].map(corner => if corner.style == style { corner.size } else { 0 })
  })

  @body.push(
    if is_from_part {
      "use {name} = shaped({blank.width}, {blank.height}, fold, {size.map(n => "{n}").join(", ")})"
    } else {
      "panel {name} \{ width: {blank.width} * unit, height: {blank.height} * unit - fold allow fold"
        + ", taper: [{size[0]} * unit, {size[1]} * unit]"
        + ", chamfer: [{size[2]} * unit, {size[3]} * unit]"
        + ", round: [{size[4]} * unit, {size[5]} * unit] }"
    }
  )
  declared = @body[@body.size - 1]
  @pieces.push(
    if is_from_part {
      Piece { name: "{name}.f", blank, pose, origin: [preamble.lines()[6], declared] }
    } else {
      Piece { name, blank, pose, origin: [declared] }
    }
  )
}

fn Carton.edge(self, stretch: Stretch) -> Text {
  piece = @pieces[stretch.piece]
  rest = piece.blank.straight(stretch.side) - stretch.skip - stretch.length
  "{piece.name}.{stretch.side.name} inset [{stretch.skip} * unit, {rest} * unit]"
}

fn Carton.add_crease(edit self, first: Stretch, second: Stretch) {
  declared = "crease {@edge(first)} to {@edge(second)}  # {@creases.size}"
  @body.push(declared)
  @creases.push(Crease { line: @line(first), origin: [declared] })
}

// Moves all that's declared so far into a part, and uses that.
fn Carton.wrap(edit self) {
  name = "w{@parts.size}"
  @parts += ["part {name}() \{"] + @body + ["}"]
  @body = ["use {name} = {name}()"]
  for edit crease in @creases { crease.origin += @body }
  for edit piece in @pieces {
    piece.name = "{name}.{piece.name}"
    piece.origin += @body
  }
}

fn Blank.stretches(self, piece: Int, length: Int) -> List<Stretch> {
  var stretches = List<Stretch>()
  for side in Side.all {
    for skip in 0..=@straight(side) - length {
      stretches.push(Stretch { piece, side, skip, length })
    }
  }

  stretches
}

fn Carton.stretches(self, length: Int) -> List<Stretch> {
  var stretches = List<Stretch>()
  for i, piece in @pieces { stretches += piece.blank.stretches(i, length) }
  stretches
}

// A new piece, and the two stretches that would join it to the carton.
data Addition { piece: Piece, held: Stretch, free: Stretch }

fn Carton.propose(self, edit rng: Rng) -> Addition? {
  (blank, length) = (Blank.random(edit rng), 1 + rng.below(2))
  (held_choices, free_choices) = (@stretches(length), blank.stretches(@pieces.size, length))
  (held, free) = (try rng.choice(held_choices), try rng.choice(free_choices))
  Addition { piece: Piece { blank, pose: Pose.against(blank.line(free), @line(held)) }, held, free }
}

fn Carton.find_under(self, added: Piece) -> Size? {
  corners = added.corners()
  @pieces.find_where(piece => share_area(piece.corners(), corners))
}

fn Carton.attach(edit self, addition: Addition, edit rng: Rng) {
  Addition { piece, held, free } = addition
  @add_piece(piece.blank, piece.pose, rng.below(2) == 0)
  if rng.below(2) == 0 { @add_crease(held, free) } else { @add_crease(free, held) }
}

// Returns the pairs of stretches that lie against each other.
fn Carton.contacts(self, length: Int) -> List<(Stretch, Stretch)> {
  stretches = @stretches(length)
  by_line = Map.of(stretches, stretch => (@line(stretch), stretch))
  stretches.filter_map(stretch => {
    (from, to) = @line(stretch)
    by_line.get((to, from)).map(facing => (stretch, facing))
  })
}

fn Carton.find_crease_along(self, line: Line) -> Size? {
  @creases.find_where(crease => {
    spots = ends_of([crease.line, line])
    creased = fragments([crease.line], spots)
    fragments([line], spots).any(fragment => creased.has(fragment))
  })
}

// Creases two pieces that touch, which makes a loop.
fn Carton.close_loop(edit self, edit rng: Rng) {
  open =
    @contacts(1 + rng.below(2)).filter(((first, _)) => @find_crease_along(@line(first)) is none)
  if rng.choice(open) is some((first, second)) { @add_crease(first, second) }
}

fn Carton.random(edit rng: Rng, steps: Int) -> Carton {
  var made = Carton {}
  made.add_piece(Blank.random(edit rng), Pose {}, false)
  for _ in 0..steps {
    match rng.below(20) {
      0 => made.wrap()
      1 | 2 => made.close_loop(edit rng)
      else => if made.propose(edit rng) is some(addition) {
        if made.find_under(addition.piece) is none { made.attach(addition, edit rng) }
      }
    }
  }

  made
}

fn ends_of(lines: [Line]) -> List<Spot> {
  Set.of(lines.map(line => line.0) + lines.map(line => line.1)).keys().sorted()
}

// Turns the SVG's numbers back into spots. `left` and `top` are the carton's own limits.
data Page { unit_mm: F64, left: Int, top: Int }

// Takes off a margin, and expects what's left to be a whole number of units, to six places.
fn Page.units(self, number: Str, margin_mm: F64) -> Int {
  mm = float(number) - margin_mm
  units = nearest(mm / @unit_mm)
  expect (F64(units) * @unit_mm - mm).abs() < 0.00000051
  units
}

fn Page.lines(self, svg: Str, group: Str) -> List<Line> {
  lines_in(svg, group, (x, y) => (@left + @units(x, 5.0), @top - @units(y, 5.0)))
}

fn Carton.expect_drawn(self, numerator: Int, denominator: Int) {
  svg = carton.draw(@source(), ["numerator={numerator}", "denominator={denominator}"])
  edges = @pieces.flat_map(piece => sides_of(piece.corners()))
  (across, up) = (edges.map(edge => edge.0.0).sorted(), edges.map(edge => edge.0.1).sorted())
  unit_mm = F64(numerator) / F64(denominator * square)
  page = Page { unit_mm, left: across[0], top: up[up.size - 1] }

  // The opening tag's values are its namespace, its width, its height and its view box.
  tag = svg.lines()[0].split('"').list()
  (width, height) = (tag[3].trim_suffix("mm"), tag[5].trim_suffix("mm"))
  expect page.units(width, 10.0) == across[across.size - 1] - page.left
  expect page.units(height, 10.0) == page.top - up[0]
  expect tag[7] == "0 0 {width} {height}"

  (creases, cuts) = (page.lines(svg, "creases"), page.lines(svg, "cuts"))
  expect creases == @creases.map(crease => crease.line)
  expect cuts.all(cut => cut.0 != cut.1)

  spots = ends_of(edges + creases + cuts)
  creased = fragments(creases, spots)
  var wanted = fragments(edges, spots).filter(fragment => not creased.has(fragment))
  wanted.dedup()
  expect fragments(cuts, spots) == wanted
}

type Steps = Int where 0 <= it <= 60
type Term = Int where 1 <= it <= 12

test "a shaped carton is drawn as the model lays it out" (
  seed: Int,
  steps: Steps,
  numerator: Term,
  denominator: Term,
) {
  var rng = random.new(seed)
  Carton.random(edit rng, steps).expect_drawn(numerator, denominator)
}

type Mistake = overlap | mismatch | open_loop | repeat

// What an error has to say, and the pieces and creases that it has to point to.
data Blame { words: Text, pieces: List<Int> = [], creases: List<Int> = [] }

// Returns none, and changes nothing, if this try doesn't make the mistake.
fn Carton.spoil(edit self, mistake: Mistake, edit rng: Rng) -> Blame? {
  (new_piece, new_crease) = (@pieces.size, @creases.size)
  match mistake {
    :overlap => {
      addition = try @propose(edit rng)
      under = try @find_under(addition.piece)
      @attach(addition, edit rng)
      Blame { words: "overlaps", pieces: [under, new_piece] }
    }
    :mismatch => {
      addition = try @propose(edit rng)
      others = addition.piece.blank.stretches(new_piece, 3 - addition.free.length)
      @attach(Addition { ..addition, free: try rng.choice(others) }, edit rng)
      pieces: List<Int> = [addition.held.piece, new_piece]
      Blame { words: "different lengths", pieces, creases: [new_crease] }
    }
    :open_loop => {
      // Half of the time, the two edges meet at one end.
      stretches = @stretches(1)
      first = try rng.choice(stretches)
      ((from, to), must_meet) = (@line(first), rng.below(2) == 0)
      others = stretches.filter(other => {
        (start, end) = @line(other)
        (start == to or end == from) == must_meet and (start, end) != (to, from)
      })

      second = try rng.choice(others)
      @add_crease(first, second)
      words = if first.piece == second.piece { "to itself" } else { "can't fold together" }
      Blame { words, pieces: [first.piece, second.piece], creases: [new_crease] }
    }
    :repeat => {
      contacts = @contacts(1 + rng.below(2))
      (first, second) = try rng.choice(contacts)
      earlier = try @find_crease_along(@line(first))
      @add_crease(first, second)
      Blame { words: "runs along another", creases: [earlier, new_crease] }
    }
  }
}

fn Carton.expect_refused(self, blame: Blame) {
  source = @source()
  wanted =
    blame.pieces.flat_map(i => @pieces[i].origin) + blame.creases.flat_map(i => @creases[i].origin)
  _ = carton.draw(source, ["denominator=3"]) catch Fault(fault) {
    expect fault.message.contains(blame.words)

    // Each declaration starts its line, so this tests the columns too.
    pointed_to = fault.remarks().map(remark => copy source[remark.at..].cut('\n').0)
    expect Set.of(pointed_to) == Set.of(wanted)
    return
  }

  panic("a faulty carton was drawn")
}

test "a mistake in a shaped carton is refused, and points to just what's involved" (
  seed: Int,
  steps: Steps,
  mistake: Mistake,
) {
  var rng = random.new(seed)
  var faulty = Carton.random(edit rng, steps)
  for _ in 0..20 {
    blame = faulty.spoil(mistake, edit rng) else continue
    for _ in 0..rng.below(3) { faulty.wrap() }
    faulty.expect_refused(blame)
    return
  }
}
