// The declarations in a carton's file, as they're written. README.md describes the language.
import ./expression { Expression }
import ./fault { Fault }
import ./tokens { Name, Tokens }

pub type Declaration =
  | value(Value)
  | piece(Piece)
  | crease(Crease)
  | score(Score)
  | feature(Feature)
  | part(Part)
  | use(Use)

pub type ValueKind = parameter | constant | allowance
pub data Value { kind: ValueKind, name: Name, formula: Formula }

pub type PieceKind = panel | flap

pub data Piece {
  at: Size,
  kind: PieceKind,
  name: Name,
  width: Dimension,
  height: Dimension,
  trims: List<Trim>,
}

pub data Dimension { nominal: Formula, allowances: List<Name> }

// A trim takes something off a piece's top corners. The sizes are for the left and the right one.
pub type TrimStyle = taper | chamfer | round
pub data Trim { style: TrimStyle, sizes: (Formula, Formula) }

pub data Crease { at: Size, first: Edge, second: Edge }

// These go counterclockwise around a piece, so each is a quarter turn on from the last.
pub type Side = bottom | right | top | left

// `piece` is a path such as top.lid if the piece is inside a use of a part.
// `inset` is how much of the side, at each end, is left out of the crease.
pub data Edge { piece: Name, side: Side, inset: (Formula, Formula)? }

// A score is a crease inside one piece. `piece` is a path, as an edge's is.
pub data Score { at: Size, piece: Name, from: Position, to: Position }

// A feature is something that's cut in a piece. `piece` is a path, as an edge's is.
pub data Feature { at: Size, piece: Name, form: Form }

pub type Form = cutout(Cutout) | slit(from: Position, to: Position)
pub data Cutout { center: Position, width: Formula, height: Formula, round: Formula? }
pub data Position { x: Formula, y: Formula }

pub data Part { name: Name, parameters: List<Name>, body: List<Declaration> }
pub data Use { at: Size, name: Name, part: Name, arguments: List<Formula> }

pub data Formula { at: Size, expression: Expression }

pub fn parse(source: Str) -> List<Declaration> {
  var tokens = Tokens.new(source), declarations = List<Declaration>()
  while not tokens.is_at_end() {
    declaration = parse_top_level(edit tokens) catch fault {
      fail tokens.with_stray_character(fault)
    }

    declarations.push(declaration)
  }

  declarations
}

fn parse_top_level(edit tokens: Tokens) -> Declaration {
  if tokens.eat_keyword("param") { return :value(parse_value(edit tokens, :parameter)) }
  if tokens.eat_keyword("part") { return :part(parse_part(edit tokens)) }
  parse_declaration(
    edit tokens,
    "param, let, allowance, panel, flap, crease, cutout, slit, part or use",
  )
}

// Reads one of the declarations that may also be inside a part.
fn parse_declaration(edit tokens: Tokens, wanted: Str) -> Declaration {
  at = tokens.offset()
  if tokens.eat_keyword("let") { return :value(parse_value(edit tokens, :constant)) }
  if tokens.eat_keyword("allowance") { return :value(parse_value(edit tokens, :allowance)) }
  if tokens.eat_keyword("panel") { return :piece(parse_piece(edit tokens, at, :panel)) }
  if tokens.eat_keyword("flap") { return :piece(parse_piece(edit tokens, at, :flap)) }
  if tokens.eat_keyword("crease") { return parse_crease_or_score(edit tokens, at) }
  if tokens.eat_keyword("cutout") { return :feature(parse_cutout(edit tokens, at)) }
  if tokens.eat_keyword("slit") { return :feature(parse_slit(edit tokens, at)) }
  if tokens.eat_keyword("use") { return :use(parse_use(edit tokens, at)) }

  fail tokens.unexpected(wanted)
}

fn parse_part(edit tokens: Tokens) -> Part {
  name = tokens.name("a name for the part")
  parameters = parse_list<Name>(edit tokens, inner => inner.name("a parameter's name"))
  tokens.demand("\{")

  var body = List<Declaration>()
  while not tokens.eat("}") {
    wanted = "let, allowance, panel, flap, crease, cutout, slit, use or '}'"
    body.push(parse_declaration(edit tokens, wanted))
  }

  Part { name, parameters, body }
}

fn parse_use(edit tokens: Tokens, at: Size) -> Use {
  name = tokens.name("a name for this use")
  tokens.demand("=")
  part = tokens.name("a part's name")
  Use { at, name, part, arguments: parse_list<Formula>(edit tokens, parse_formula) }
}

// Reads `(a, b, c)`, which may be empty.
fn parse_list<T>(edit tokens: Tokens, parse_item: fn(edit Tokens) -> T fails Fault) -> List<T> {
  tokens.demand("(")
  var items = List<T>()
  while not tokens.eat(")") {
    if not items.is_empty() and not tokens.eat(",") { fail tokens.unexpected("',' or ')'") }
    items.push(parse_item(edit tokens))
  }

  items
}

fn parse_value(edit tokens: Tokens, kind: ValueKind) -> Value {
  name = tokens.name("a name")
  tokens.demand("=")
  Value { kind, name, formula: parse_formula(edit tokens) }
}

// Reads `{ a: …, b: … }`. `parse_property` is given each label's position in `known`, and reads
// what follows the colon.
fn parse_properties(
  edit tokens: Tokens,
  known: [Str],
  parse_property: fn(edit Tokens, Size) fails Fault,
) {
  tokens.demand("\{")
  var given = List<Size>()
  while not tokens.eat("}") {
    at = tokens.offset()
    is_to = known.has("to") and tokens.eat_keyword("to")  // It's a keyword, and so not a name.
    label = if is_to { "to" } else { tokens.name("a property or '}'").text }
    property = known.find(label)
      else fail Fault { at, message: "'{label}' isn't a property; there are {known.join(", ")}" }
    if given.has(property) { fail Fault { at, message: "{label} is given twice" } }
    given.push(property)

    tokens.demand(":")
    parse_property(edit tokens, property)
    _ = tokens.eat(",")
  }
}

type PieceProperty = width | height | taper | chamfer | round

fn parse_piece(edit tokens: Tokens, at: Size, kind: PieceKind) -> Piece {
  name = tokens.name("a name for the {kind.name}")
  var width: Dimension? = none, height: Dimension? = none, trims = List<Trim>()
  parse_properties(edit tokens, PieceProperty.all.map(each_one => each_one.name), (inner, i) => {
    match PieceProperty.all[i] {
      :width => width = parse_dimension(edit inner)
      :height => height = parse_dimension(edit inner)
      :taper => trims.push(Trim { style: :taper, sizes: parse_pair(edit inner) })
      :chamfer => trims.push(Trim { style: :chamfer, sizes: parse_pair(edit inner) })
      :round => trims.push(Trim { style: :round, sizes: parse_pair(edit inner) })
    }
  })

  (some(across), some(up)) = (width, height)
    else fail Fault { at, message: "{kind.name} '{name.text}' needs a width and a height" }
  Piece { at, kind, name, width: across, height: up, trims }
}

fn parse_dimension(edit tokens: Tokens) -> Dimension {
  nominal = parse_formula(edit tokens)
  var allowances = List<Name>()
  if tokens.eat_keyword("allow") {
    allowances.push(tokens.name("an allowance's name"))
    while tokens.eat("+") { allowances.push(tokens.name("an allowance's name")) }
  }

  Dimension { nominal, allowances }
}

// A piece or a use may be named `in`, but then a dot follows it.
fn parse_crease_or_score(edit tokens: Tokens, at: Size) -> Declaration {
  var ahead = copy tokens
  if ahead.eat_keyword("in") and not ahead.eat(".") { return :score(parse_score(edit tokens, at)) }
  :crease(parse_crease(edit tokens, at))
}

fn parse_score(edit tokens: Tokens, at: Size) -> Score {
  piece = parse_owner(edit tokens)
  (from, to) = parse_ends(edit tokens, at, "crease")
  Score { at, piece, from, to }
}

fn parse_crease(edit tokens: Tokens, at: Size) -> Crease {
  first = parse_edge(edit tokens)
  if not tokens.eat_keyword("to") { fail tokens.unexpected("'to'") }
  Crease { at, first, second: parse_edge(edit tokens) }
}

type CutoutProperty = center | width | height | round

fn parse_cutout(edit tokens: Tokens, at: Size) -> Feature {
  piece = parse_owner(edit tokens)
  var center: Position? = none, width: Formula? = none, height: Formula? = none
  var round: Formula? = none
  parse_properties(edit tokens, CutoutProperty.all.map(each_one => each_one.name), (inner, i) => {
    match CutoutProperty.all[i] {
      :center => center = parse_position(edit inner)
      :width => width = parse_formula(edit inner)
      :height => height = parse_formula(edit inner)
      :round => round = parse_formula(edit inner)
    }
  })

  (some(middle), some(across), some(up)) = (center, width, height)
    else fail Fault { at, message: "this cutout needs a center, a width and a height" }
  Feature { at, piece, form: :cutout(Cutout { center: middle, width: across, height: up, round }) }
}

fn parse_slit(edit tokens: Tokens, at: Size) -> Feature {
  piece = parse_owner(edit tokens)
  (from, to) = parse_ends(edit tokens, at, "slit")
  Feature { at, piece, form: :slit(from, to) }
}

// Reads `{ from: [X, Y], to: [X, Y] }`.
fn parse_ends(edit tokens: Tokens, at: Size, noun: Str) -> (Position, Position) {
  var ends = List.filled<Position?>(2, none)
  parse_properties(edit tokens, ["from", "to"], (inner, i) => {
    ends[i] = parse_position(edit inner)
  })

  [some(from), some(to)] = ends else fail Fault { at, message: "this {noun} needs 'from' and 'to'" }
  (from, to)
}

// Reads `in PIECE`.
fn parse_owner(edit tokens: Tokens) -> Name {
  if not tokens.eat_keyword("in") { fail tokens.unexpected("'in'") }
  first = tokens.name("a piece's name")
  if not tokens.eat(".") { return first }

  (path, last) = tokens.rest_of_path(first, "a piece's name")
  Name { text: "{path.text}.{last.text}", at: path.at }
}

fn parse_position(edit tokens: Tokens) -> Position {
  tokens.demand("[")
  (x, y) = parse_rest_of_pair(edit tokens)
  Position { x, y }
}

fn parse_edge(edit tokens: Tokens) -> Edge {
  first = tokens.name("an edge, such as front.top")
  tokens.demand(".")
  (piece, last) = tokens.rest_of_path(first, "a side")
  side = Side.from_name(last.text) else fail Fault {
    at: last.at,
    message: "'{last.text}' isn't a side; there are top, bottom, left and right",
  }

  inset = if tokens.eat_keyword("inset") { some(parse_pair(edit tokens)) } else { none }
  Edge { piece, side, inset }
}

// Reads `[a, b]`, or one formula that stands for both.
fn parse_pair(edit tokens: Tokens) -> (Formula, Formula) {
  if not tokens.eat("[") {
    both = parse_formula(edit tokens)
    return (both, both)
  }

  parse_rest_of_pair(edit tokens)
}

fn parse_rest_of_pair(edit tokens: Tokens) -> (Formula, Formula) {
  first = parse_formula(edit tokens)
  tokens.demand(",")
  second = parse_formula(edit tokens)
  tokens.demand("]")
  (first, second)
}

fn parse_formula(edit tokens: Tokens) -> Formula {
  at = tokens.offset()
  Formula { at, expression: expression.parse(edit tokens) }
}
