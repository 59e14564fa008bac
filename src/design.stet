// Works out a file's declarations: every formula becomes a number, and every name what it names.
part measures, proofs/design

import ./arc
import ./fault { Fault, Remark }
import ./fraction { Fraction }
import ./geometry { Span, Spot }
import ./grid { Grid }
import ./origin { Origin }
import ./scope as scopes { KnownPiece, Scope, Values, declared_twice, undeclared }
import ./syntax { Declaration, Formula, PieceKind, Side, TrimStyle }
import ./tokens { Name }

// All lengths are in millimeters.
pub data Design {
  pieces: List<Piece> = [],
  creases: List<Crease> = [],
  scores: List<Score> = [],
  features: List<Feature> = [],
}

pub type Piece {
  pub readonly origin: Origin,
  pub readonly kind: PieceKind,
  pub readonly name: Text,
  pub readonly width: Dimension,
  pub readonly height: Dimension,
  pub readonly top_left: Trim?,
  pub readonly top_right: Trim?,
}
  claim every grid: Grid {
    if @fits(grid) { @has_room_for_corners(grid) }
  }

pub type Dimension { pub readonly nominal: Fraction, pub readonly allowances: List<Allowance> }
  claim @nominal.top() > 0

pub type Allowance { pub readonly name: Text, pub readonly length: Fraction }
  claim @length.top() >= 0

// `size` is how much it takes off the top edge.
pub type Trim { pub readonly style: TrimStyle, pub readonly size: Fraction }
  claim @size.top() > 0

pub data Crease { origin: Origin, first: Edge, second: Edge }

// `piece` is a position in the design's pieces. `inset` starts with the left or the bottom end.
pub type Edge {
  pub readonly piece: Size,
  pub readonly side: Side,
  pub readonly inset: (Fraction, Fraction),
}
  claim @inset.0.top() >= 0 and @inset.1.top() >= 0

// A crease inside a piece. `piece` is a position in the design's pieces.
pub data Score { origin: Origin, piece: Size, from: Position, to: Position }

// A cutout or a slit. `piece` is a position in the design's pieces.
pub data Feature { origin: Origin, piece: Size, form: Form }

// `low` and `high` are a cutout's bottom left and top right corners, before they're rounded.
pub type Form =
  | cutout(low: Position, high: Position, radius: Fraction)
  | slit(from: Position, to: Position)

// It's measured right and up from the piece's bottom left corner, before the piece is turned.
pub data Position { x: Fraction, y: Fraction }

// Returns the length on the flat sheet.
pub fn Dimension.total(self) -> Fraction {
  claim every grid: Grid {
    if @fits(grid) { grid.fits(result) and grid.count(result) == @steps(grid) }
  }

  var total = @nominal
  for i, allowance in @allowances {
    invariant every grid: Grid {
      if @fits(grid) {
        grid.fits(total)
          and grid.count(total)
            == grid.count(@nominal) + @allowances[..i].sum(each_one => grid.count(each_one.length))
      }
    }

    longer = total.add(allowance.length)
    prove every grid: Grid { grid.adds_up(total, allowance.length, longer) } by {
      grid.sum_fits(total, allowance.length, longer)
    }

    total = longer
  }

  total
}

pub fn Piece.title(self) -> Text { "{@kind.name} '{@name}'" }

// Returns the notes that point to the piece.
pub fn Piece.declaration(self) -> List<Remark> { @origin.notes("{@title()} is declared here") }

pub fn Feature.noun(self) -> Str {
  if @form is :slit(_, _) { "slit" } else { "cutout" }
}

pub fn Design.edge_name(self, edge: Edge) -> Text { "{@pieces[edge.piece].name}.{edge.side.name}" }

// How many declarations the parts may expand to, in the whole carton.
const max_expansion = 100_000

// `outer` has the values that were declared above the part. `expansion` is how many declarations
// one use of it expands to, but the count stops once it has passed the limit.
data Part { declaration: syntax.Part, outer: Frozen<Values>, expansion: Int }

// `expansion` adds up that of each use so far that's outside any part.
data Builder {
  design: Design = Design {},
  parts: Map<Text, Frozen<Part>> = Map(),
  expansion: Int = 0,
}

pub fn evaluate(declarations: [Declaration]) -> Design {
  var builder = Builder {}, scope = Scope.of_file()
  builder.add_all(declarations, none, edit scope)
  builder.design
}

// `enclosing` is the name of the part that the declarations are in, if any.
fn Builder.add_all(edit self, declarations: [Declaration], enclosing: Name?, edit scope: Scope)
    fails Fault {
  for declaration in declarations {
    match declaration {
      :value(value) => scope.declare_value(value)
      :piece(piece) => @add_piece(piece, edit scope)
      :crease(crease) => @design.creases.push(crease_in(scope, crease))
      :score(score) => @design.scores.push(score_in(scope, score))
      :feature(feature) => @design.features.push(feature_in(scope, feature))
      :part(part) => @declare_part(part, scope)
      :use(use) => @add_use(use, enclosing, edit scope) catch TooDeep(_) {
        fail Fault { at: use.at, message: "parts are nested too deeply here" }
      }
    }
  }
}

// The name is only known after the piece's own formulas, so they can't read its size.
fn Builder.add_piece(edit self, declaration: syntax.Piece, edit scope: Scope) {
  name = declaration.name
  scope.refuse_known_member(name)
  piece = piece_in(scope, declaration)
  (width, height) = (piece.width.total(), piece.height.total())
  scope.add_piece(name, KnownPiece { position: @design.pieces.size, width, height })
  @design.pieces.push(piece)
}

fn Builder.declare_part(edit self, declaration: syntax.Part, scope: Scope) {
  name = declaration.name
  if @parts.get(name.text) is some(earlier) {
    fail declared_twice(name, earlier.declaration.name.at)
  }

  expansion = @expansion_of(declaration.body)
  @parts[name.text] = Frozen.of(Part { declaration, outer: Frozen.of(scope.values), expansion })
}

// A use of a part that isn't above this one is a fault, but only if it's ever evaluated.
fn Builder.expansion_of(self, body: [Declaration]) -> Int {
  var count: Int = body.size
  for declaration in body {
    if declaration is :use(use) and @parts.get(use.part.text) is some(part) {
      count += part.expansion
    }
  }

  min(count, max_expansion + 1)
}

// This comes before the use is expanded, so that a runaway one is refused at once.
fn Builder.count_expansion(edit self, use: syntax.Use, part: Part) {
  @expansion += part.expansion
  if @expansion > max_expansion {
    limit = "the limit of {max_expansion.with_commas()} declarations"
    fail Fault { at: use.at, message: "this use takes the carton's parts past {limit}" }
  }
}

// A part can only use the parts above it, so it can never contain itself.
fn Builder.find_part(self, name: Name, enclosing: Name?) -> Frozen<Part> {
  part = @parts.get(name.text) else fail undeclared(name, "part")
  if enclosing is some(user) and user.at <= part.declaration.name.at {
    fail Fault { at: name.at, message: "a part can only use the parts that are declared above it" }
  }

  part
}

fn Builder.add_use(edit self, use: syntax.Use, enclosing: Name?, edit scope: Scope) {
  max_depth 1000  // This keeps the stack from overflowing.

  scope.begin_use(use.name)
  part = @find_part(use.part, enclosing)
  var inner = scope.of_use(use, part.declaration, part.outer)
  if enclosing is none { @count_expansion(use, part) }

  @add_all(part.declaration.body, part.declaration.name, edit inner) catch fault {
    fail Fault { ..fault, notes: fault.notes + [scope.note_for(use)] }
  }

  scope.finish_use(use.name, inner)
}

fn piece_in(scope: Scope, piece: syntax.Piece) -> Piece {
  name = scope.path(piece.name)
  width = dimension_in(scope, piece.width, "the width of '{name}'")
  height = dimension_in(scope, piece.height, "the height of '{name}'")
  (across, up) = (width.total(), height.total())
  top_left = corner_in(scope, piece.trims.map(trim => (trim.style, trim.sizes.0)), up)
  top_right = corner_in(scope, piece.trims.map(trim => (trim.style, trim.sizes.1)), up)

  trimmed = total_trim(top_left, top_right)
  if across.is_less_than(trimmed) {
    (needed, room) = fraction.contrast(trimmed, across)
    message = "the corners of '{name}' take {needed} mm, but it's only {room} mm wide"
    fail Fault { at: piece.at, message }
  }

  prove every grid: Grid {
    if width.fits(grid)
        and height.fits(grid)
        and trim_fits(top_left, grid)
        and trim_fits(top_right, grid) {
      grid.count(trimmed) <= width.steps(grid)
        and shoulder(top_left, height.steps(grid), grid) >= 0
        and shoulder(top_right, height.steps(grid), grid) >= 0
    }
  } by {
    grid.keeps_order(across, trimmed)
    height.is_positive(grid)

    // Neither corner is higher than the piece.
    has_shoulder(top_left, up, grid)
    has_shoulder(top_right, up, grid)
  }

  Piece {
    origin: scope.origin(piece.at),
    kind: piece.kind,
    name,
    width,
    height,
    top_left,
    top_right,
  }
}

// Returns how much the two corners take off the top edge.
fn total_trim(top_left: Trim?, top_right: Trim?) -> Fraction {
  claim every grid: Grid {
    if trim_fits(top_left, grid) and trim_fits(top_right, grid) {
      grid.fits(result)
        and grid.count(result) == trim_steps(top_left, grid) + trim_steps(top_right, grid)
    }
  }

  zero = Fraction.whole(0)
  (left, right) = (top_left?.size else zero, top_right?.size else zero)
  total = left.add(right)
  prove every grid: Grid {
    grid.fits(zero) and grid.count(zero) == 0 and grid.adds_up(left, right, total)
  } by {
    grid.sum_fits(left, right, total)
  }

  total
}

// Returns the one trim, of those given for a corner, whose size isn't zero.
fn corner_in(scope: Scope, trims: [(TrimStyle, Formula)], height: Fraction) -> Trim? {
  claim if succeeds { is_no_higher(result, height) }

  var chosen: Trim? = none
  for (style, formula) in trims {
    size = scope.length(formula, "'{style.name}'")
    if size.sign() == 0 { continue }

    if chosen is some(earlier) {
      message = "one corner can't have both '{earlier.style.name}' and '{style.name}'"
      fail Fault { at: formula.at, message }
    }

    if style is not :taper and height.is_less_than(size) {
      (needed, room) = fraction.contrast(size, height)
      message = "'{style.name}' is {needed} mm, but the piece is only {room} mm high"
      fail Fault { at: formula.at, message }
    }

    chosen = Trim { style, size }
  }

  chosen
}

fn dimension_in(scope: Scope, dimension: syntax.Dimension, subject: Str) -> Dimension {
  nominal = scope.size(dimension.nominal, subject)
  Dimension { nominal, allowances: dimension.allowances.map(name => allowance_in(scope, name)) }
}

fn allowance_in(scope: Scope, name: Name) -> Allowance {
  value = scope.value(name)
  if value.kind is not :allowance {
    notes: List<Remark> = [Remark { at: value.at, message: "it's declared here" }]
    fail Fault { at: name.at, message: "'{name.text}' isn't an allowance", notes }
  }

  Allowance { name: name.text, length: value.number }
}

fn crease_in(scope: Scope, crease: syntax.Crease) -> Crease {
  Crease {
    origin: scope.origin(crease.at),
    first: edge_in(scope, crease.first),
    second: edge_in(scope, crease.second),
  }
}

fn edge_in(scope: Scope, edge: syntax.Edge) -> Edge {
  piece = scope.find_piece(edge.piece).position
  inset = match edge.inset {
    some((start, end)) => (scope.length(start, "this inset"), scope.length(end, "this inset"))
    none => (Fraction.whole(0), Fraction.whole(0))
  }

  Edge { piece, side: edge.side, inset }
}

fn score_in(scope: Scope, score: syntax.Score) -> Score {
  piece = scope.find_piece(score.piece).position
  (from, to) = (position_in(scope, score.from), position_in(scope, score.to))
  if from == to {
    fail Fault { at: score.at, message: "this crease has no length" }
  }

  Score { origin: scope.origin(score.at), piece, from, to }
}

fn feature_in(scope: Scope, feature: syntax.Feature) -> Feature {
  piece = scope.find_piece(feature.piece).position
  form: Form = match feature.form {
    :cutout(cutout) => cutout_in(scope, cutout)
    :slit(from, to) => :slit(position_in(scope, from), position_in(scope, to))
  }

  if form is :slit(from, to) and from == to {
    fail Fault { at: feature.at, message: "this slit has no length" }
  }

  Feature { origin: scope.origin(feature.at), piece, form }
}

fn cutout_in(scope: Scope, cutout: syntax.Cutout) -> Form {
  center = position_in(scope, cutout.center)
  across = scope.size(cutout.width, "the width of this cutout").half()
  up = scope.size(cutout.height, "the height of this cutout").half()

  var radius = Fraction.whole(0)
  if cutout.round is some(formula) {
    radius = scope.length(formula, "'round'")
    if across.lesser(up).is_less_than(radius) {
      (needed, room) = fraction.contrast(radius, across.lesser(up))
      side = if up.is_less_than(across) { "height" } else { "width" }
      message = "'round' is {needed} mm, but half of this cutout's {side} is only {room} mm"
      fail Fault { at: formula.at, message }
    }
  }

  low = Position { x: center.x.sub(across), y: center.y.sub(up) }
  :cutout(low, Position { x: center.x.add(across), y: center.y.add(up) }, radius)
}

fn position_in(scope: Scope, position: syntax.Position) -> Position {
  Position { x: scope.number(position.x), y: scope.number(position.y) }
}
