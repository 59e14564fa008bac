// Turns a file's declarations into a design, in order, and expands each use of a part where it is.
import ./design { Design }
import ./fault { Fault }
import ./scope as scopes { KnownPiece, Scope, Values, declared_twice, undeclared }
import ./sizes
import ./syntax { Declaration }
import ./tokens { Name }

// How many declarations the parts may expand to, in the whole carton.
const max_expansion = 100_000

// `outer` has the values that were declared above the part. `expansion` is how many declarations
// one use of it expands to, but the count stops once it has passed the limit.
data Part { declaration: syntax.Part, outer: Frozen<Values>, expansion: Int }

// `expansion` adds up that of each use so far that's outside any part.
data Builder {
  design: Design = Design {},
  parts: Map<Text, Frozen<Part>> = Map(),
  expansion: Int = 0,
}

pub fn evaluate(declarations: [Declaration]) -> Design {
  var builder = Builder {}, scope = Scope.of_file()
  builder.add_all(declarations, none, edit scope)
  builder.design
}

// `enclosing` is the name of the part that the declarations are in, if any.
fn Builder.add_all(edit self, declarations: [Declaration], enclosing: Name?, edit scope: Scope)
    fails Fault {
  for declaration in declarations {
    match declaration {
      :value(value) => scope.declare_value(value)
      :piece(piece) => @add_piece(piece, edit scope)
      :crease(crease) => @design.creases.push(sizes.crease_in(scope, crease))
      :score(score) => @design.scores.push(sizes.score_in(scope, score))
      :feature(feature) => @design.features.push(sizes.feature_in(scope, feature))
      :part(part) => @declare_part(part, scope)
      :use(use) => @add_use(use, enclosing, edit scope) catch TooDeep(_) {
        fail Fault { at: use.at, message: "parts are nested too deeply here" }
      }
    }
  }
}

// The name is only known after the piece's own formulas, so they can't read its size.
fn Builder.add_piece(edit self, declaration: syntax.Piece, edit scope: Scope) {
  name = declaration.name
  scope.refuse_known_member(name)
  piece = sizes.piece_in(scope, declaration)
  (width, height) = (piece.width.total(), piece.height.total())
  scope.add_piece(name, KnownPiece { position: @design.pieces.size, width, height })
  @design.pieces.push(piece)
}

fn Builder.declare_part(edit self, declaration: syntax.Part, scope: Scope) {
  name = declaration.name
  if @parts.get(name.text) is some(earlier) {
    fail declared_twice(name, earlier.declaration.name.at)
  }

  expansion = @expansion_of(declaration.body)
  @parts[name.text] = Frozen.of(Part { declaration, outer: Frozen.of(scope.values), expansion })
}

// A use of a part that isn't above this one is a fault, but only if it's ever evaluated.
fn Builder.expansion_of(self, body: [Declaration]) -> Int {
  var count: Int = body.size
  for declaration in body {
    if declaration is :use(use) and @parts.get(use.part.text) is some(part) {
      count += part.expansion
    }
  }

  min(count, max_expansion + 1)
}

// This comes before the use is expanded, so that a runaway one is refused at once.
fn Builder.count_expansion(edit self, use: syntax.Use, part: Part) {
  @expansion += part.expansion
  if @expansion > max_expansion {
    limit = "the limit of {max_expansion.with_commas()} declarations"
    fail Fault { at: use.at, message: "this use takes the carton's parts past {limit}" }
  }
}

// A part can only use the parts above it, so it can never contain itself.
fn Builder.find_part(self, name: Name, enclosing: Name?) -> Frozen<Part> {
  part = @parts.get(name.text) else fail undeclared(name, "part")
  if enclosing is some(user) and user.at <= part.declaration.name.at {
    fail Fault { at: name.at, message: "a part can only use the parts that are declared above it" }
  }

  part
}

fn Builder.add_use(edit self, use: syntax.Use, enclosing: Name?, edit scope: Scope) {
  max_depth 1000  // This keeps the stack from overflowing.

  scope.begin_use(use.name)
  part = @find_part(use.part, enclosing)
  var inner = scope.of_use(use, part.declaration, part.outer)
  if enclosing is none { @count_expansion(use, part) }

  @add_all(part.declaration.body, part.declaration.name, edit inner) catch fault {
    fail Fault { ..fault, notes: fault.notes + [scope.note_for(use)] }
  }

  scope.finish_use(use.name, inner)
}
