// Works out a file's declarations: every formula becomes a number, and every name what it names.
part measures, proofs/design

import ./arc
import ./fault { Fault, Remark }
import ./fraction { Fraction }
import ./geometry { Span, Spot }
import ./grid { Grid }
import ./origin { Origin }
import ./scope as scopes { KnownPiece, Scope, Values, declared_twice, undeclared }
import ./sizes
import ./syntax { Declaration, Formula, PieceKind, Side, TrimStyle }
import ./tokens { Name }

// All lengths are in millimeters.
pub data Design {
  pieces: List<Piece> = [],
  creases: List<Crease> = [],
  scores: List<Score> = [],
  features: List<Feature> = [],
}

pub type Piece {
  pub readonly origin: Origin,
  pub readonly kind: PieceKind,
  pub readonly name: Text,
  pub readonly width: Dimension,
  pub readonly height: Dimension,
  pub readonly top_left: Trim?,
  pub readonly top_right: Trim?,
}
  claim every grid: Grid {
    if @fits(grid) { @has_room_for_corners(grid) }
  }

pub type Dimension { pub readonly nominal: Fraction, pub readonly allowances: List<Allowance> }
  claim @nominal.top() > 0

pub type Allowance { pub readonly name: Text, pub readonly length: Fraction }
  claim @length.top() >= 0

// `size` is how much it takes off the top edge.
pub type Trim { pub readonly style: TrimStyle, pub readonly size: Fraction }
  claim @size.top() > 0

pub data Crease { origin: Origin, first: Edge, second: Edge }

// `piece` is a position in the design's pieces. `inset` starts with the left or the bottom end.
pub type Edge {
  pub readonly piece: Size,
  pub readonly side: Side,
  pub readonly inset: (Fraction, Fraction),
}
  claim @inset.0.top() >= 0 and @inset.1.top() >= 0

// A crease inside a piece. `piece` is a position in the design's pieces.
pub data Score { origin: Origin, piece: Size, from: Position, to: Position }

// A cutout or a slit. `piece` is a position in the design's pieces.
pub data Feature { origin: Origin, piece: Size, form: Form }

// `low` and `high` are a cutout's bottom left and top right corners, before they're rounded.
pub type Form =
  | cutout(low: Position, high: Position, radius: Fraction)
  | slit(from: Position, to: Position)

// It's measured right and up from the piece's bottom left corner, before the piece is turned.
pub data Position { x: Fraction, y: Fraction }

pub fn Piece.new(
  take origin: Origin,
  kind: PieceKind,
  take name: Text,
  take width: Dimension,
  take height: Dimension,
  take top_left: Trim?,
  take top_right: Trim?,
) -> Piece {
  proved require every grid: Grid { leaves_room(width, height, top_left, top_right, grid) }

  Piece { origin, kind, name, width, height, top_left, top_right }
}

pub fn Dimension.new(take nominal: Fraction, take allowances: List<Allowance>) -> Dimension {
  proved require nominal.top() > 0

  Dimension { nominal, allowances }
}

pub fn Allowance.new(take name: Text, take length: Fraction) -> Allowance {
  proved require length.top() >= 0

  Allowance { name, length }
}

pub fn Trim.new(style: TrimStyle, take size: Fraction) -> Trim {
  proved require size.top() > 0

  Trim { style, size }
}

pub fn Edge.new(piece: Size, side: Side, take inset: (Fraction, Fraction)) -> Edge {
  proved require inset.0.top() >= 0, inset.1.top() >= 0

  Edge { piece, side, inset }
}

// Returns the length on the flat sheet.
pub fn Dimension.total(self) -> Fraction {
  claim every grid: Grid {
    if @fits(grid) { grid.fits(result) and grid.count(result) == @steps(grid) }
  }

  var total = @nominal
  for i, allowance in @allowances {
    invariant every grid: Grid {
      if @fits(grid) {
        grid.fits(total)
          and grid.count(total)
            == grid.count(@nominal) + @allowances[..i].sum(each_one => grid.count(each_one.length))
      }
    }

    longer = total.add(allowance.length)
    prove every grid: Grid { grid.adds_up(total, allowance.length, longer) } by {
      grid.sum_fits(total, allowance.length, longer)
    }

    total = longer
  }

  total
}

pub fn Piece.title(self) -> Text { "{@kind.name} '{@name}'" }

// Returns the notes that point to the piece.
pub fn Piece.declaration(self) -> List<Remark> { @origin.notes("{@title()} is declared here") }

pub fn Feature.noun(self) -> Str {
  if @form is :slit(_, _) { "slit" } else { "cutout" }
}

pub fn Design.edge_name(self, edge: Edge) -> Text { "{@pieces[edge.piece].name}.{edge.side.name}" }

// How many declarations the parts may expand to, in the whole carton.
const max_expansion = 100_000

// `outer` has the values that were declared above the part. `expansion` is how many declarations
// one use of it expands to, but the count stops once it has passed the limit.
data Part { declaration: syntax.Part, outer: Frozen<Values>, expansion: Int }

// `expansion` adds up that of each use so far that's outside any part.
data Builder {
  design: Design = Design {},
  parts: Map<Text, Frozen<Part>> = Map(),
  expansion: Int = 0,
}

pub fn evaluate(declarations: [Declaration]) -> Design {
  var builder = Builder {}, scope = Scope.of_file()
  builder.add_all(declarations, none, edit scope)
  builder.design
}

// `enclosing` is the name of the part that the declarations are in, if any.
fn Builder.add_all(edit self, declarations: [Declaration], enclosing: Name?, edit scope: Scope)
    fails Fault {
  for declaration in declarations {
    match declaration {
      :value(value) => scope.declare_value(value)
      :piece(piece) => @add_piece(piece, edit scope)
      :crease(crease) => @design.creases.push(sizes.crease_in(scope, crease))
      :score(score) => @design.scores.push(sizes.score_in(scope, score))
      :feature(feature) => @design.features.push(sizes.feature_in(scope, feature))
      :part(part) => @declare_part(part, scope)
      :use(use) => @add_use(use, enclosing, edit scope) catch TooDeep(_) {
        fail Fault { at: use.at, message: "parts are nested too deeply here" }
      }
    }
  }
}

// The name is only known after the piece's own formulas, so they can't read its size.
fn Builder.add_piece(edit self, declaration: syntax.Piece, edit scope: Scope) {
  name = declaration.name
  scope.refuse_known_member(name)
  piece = sizes.piece_in(scope, declaration)
  (width, height) = (piece.width.total(), piece.height.total())
  scope.add_piece(name, KnownPiece { position: @design.pieces.size, width, height })
  @design.pieces.push(piece)
}

fn Builder.declare_part(edit self, declaration: syntax.Part, scope: Scope) {
  name = declaration.name
  if @parts.get(name.text) is some(earlier) {
    fail declared_twice(name, earlier.declaration.name.at)
  }

  expansion = @expansion_of(declaration.body)
  @parts[name.text] = Frozen.of(Part { declaration, outer: Frozen.of(scope.values), expansion })
}

// A use of a part that isn't above this one is a fault, but only if it's ever evaluated.
fn Builder.expansion_of(self, body: [Declaration]) -> Int {
  var count: Int = body.size
  for declaration in body {
    if declaration is :use(use) and @parts.get(use.part.text) is some(part) {
      count += part.expansion
    }
  }

  min(count, max_expansion + 1)
}

// This comes before the use is expanded, so that a runaway one is refused at once.
fn Builder.count_expansion(edit self, use: syntax.Use, part: Part) {
  @expansion += part.expansion
  if @expansion > max_expansion {
    limit = "the limit of {max_expansion.with_commas()} declarations"
    fail Fault { at: use.at, message: "this use takes the carton's parts past {limit}" }
  }
}

// A part can only use the parts above it, so it can never contain itself.
fn Builder.find_part(self, name: Name, enclosing: Name?) -> Frozen<Part> {
  part = @parts.get(name.text) else fail undeclared(name, "part")
  if enclosing is some(user) and user.at <= part.declaration.name.at {
    fail Fault { at: name.at, message: "a part can only use the parts that are declared above it" }
  }

  part
}

fn Builder.add_use(edit self, use: syntax.Use, enclosing: Name?, edit scope: Scope) {
  max_depth 1000  // This keeps the stack from overflowing.

  scope.begin_use(use.name)
  part = @find_part(use.part, enclosing)
  var inner = scope.of_use(use, part.declaration, part.outer)
  if enclosing is none { @count_expansion(use, part) }

  @add_all(part.declaration.body, part.declaration.name, edit inner) catch fault {
    fail Fault { ..fault, notes: fault.notes + [scope.note_for(use)] }
  }

  scope.finish_use(use.name, inner)
}
