// The declarations in a carton's file, as they're written. README.md describes the language.
import ./expression { Expression }
import ./fault { Fault }
import ./tokens { Name, Tokens }

pub type Declaration = value(Value) | piece(Piece) | crease(Crease) | part(Part) | use(Use)

pub type ValueKind = parameter | constant | allowance
pub data Value { kind: ValueKind, name: Name, formula: Formula }

pub type PieceKind = panel | flap

pub data Piece {
  at: Size,
  kind: PieceKind,
  name: Name,
  width: Dimension,
  height: Dimension,
  trims: List<Trim>,
}

pub data Dimension { nominal: Formula, allowances: List<Name> }

// A trim takes something off a piece's top corners. The sizes are for the left and the right one.
pub type TrimStyle = taper | chamfer | round
pub data Trim { style: TrimStyle, sizes: (Formula, Formula) }

pub data Crease { at: Size, first: Edge, second: Edge }

// These go counterclockwise around a piece, so each is a quarter turn on from the last.
pub type Side = bottom | right | top | left

// `piece` is a path such as top.lid if the piece is inside a use of a part.
// `inset` is how much of the side, at each end, is left out of the crease.
pub data Edge { piece: Name, side: Side, inset: (Formula, Formula)? }

pub data Part { name: Name, parameters: List<Name>, body: List<Declaration> }
pub data Use { at: Size, name: Name, part: Name, arguments: List<Formula> }

pub data Formula { at: Size, expression: Expression }

pub fn parse(source: Str) -> List<Declaration> {
  var tokens = Tokens.new(source), declarations = List<Declaration>()
  while not tokens.is_at_end() { declarations.push(parse_top_level(edit tokens)) }
  declarations
}

fn parse_top_level(edit tokens: Tokens) -> Declaration {
  if tokens.eat_keyword("param") { return :value(parse_value(edit tokens, :parameter)) }
  if tokens.eat_keyword("part") { return :part(parse_part(edit tokens)) }
  parse_declaration(edit tokens, "param, let, allowance, panel, flap, crease, part or use")
}

// Reads one of the declarations that may also be inside a part.
fn parse_declaration(edit tokens: Tokens, wanted: Str) -> Declaration {
  at = tokens.offset()
  if tokens.eat_keyword("let") { return :value(parse_value(edit tokens, :constant)) }
  if tokens.eat_keyword("allowance") { return :value(parse_value(edit tokens, :allowance)) }
  if tokens.eat_keyword("panel") { return :piece(parse_piece(edit tokens, at, :panel)) }
  if tokens.eat_keyword("flap") { return :piece(parse_piece(edit tokens, at, :flap)) }
  if tokens.eat_keyword("crease") { return :crease(parse_crease(edit tokens, at)) }
  if tokens.eat_keyword("use") { return :use(parse_use(edit tokens, at)) }

  fail tokens.unexpected(wanted)
}

fn parse_part(edit tokens: Tokens) -> Part {
  name = tokens.name("a name for the part")
  parameters = parse_list<Name>(edit tokens, inner => inner.name("a parameter's name"))
  tokens.demand("\{")

  var body = List<Declaration>()
  while not tokens.eat("}") {
    body.push(parse_declaration(edit tokens, "let, allowance, panel, flap, crease, use or '}'"))
  }

  Part { name, parameters, body }
}

fn parse_use(edit tokens: Tokens, at: Size) -> Use {
  name = tokens.name("a name for this use")
  tokens.demand("=")
  part = tokens.name("a part's name")
  Use { at, name, part, arguments: parse_list<Formula>(edit tokens, parse_formula) }
}

// Reads `(a, b, c)`, which may be empty.
fn parse_list<T>(edit tokens: Tokens, parse_item: fn(edit Tokens) -> T fails Fault) -> List<T> {
  tokens.demand("(")
  var items = List<T>()
  while not tokens.eat(")") {
    if not items.is_empty() and not tokens.eat(",") { fail tokens.unexpected("',' or ')'") }
    items.push(parse_item(edit tokens))
  }

  items
}

fn parse_value(edit tokens: Tokens, kind: ValueKind) -> Value {
  name = tokens.name("a name")
  tokens.demand("=")
  Value { kind, name, formula: parse_formula(edit tokens) }
}

type Property = width | height | taper | chamfer | round

fn parse_piece(edit tokens: Tokens, at: Size, kind: PieceKind) -> Piece {
  name = tokens.name("a name for the {kind.name}")
  tokens.demand("\{")

  var width: Dimension? = none, height: Dimension? = none
  var trims = List<Trim>(), given = List<Property>()
  while not tokens.eat("}") {
    label = tokens.name("a property or '}'")
    property = Property.from_name(label.text) else {
      known = Property.all.map(each_one => each_one.name).join(", ")
      fail Fault { at: label.at, message: "'{label.text}' isn't a property; there are {known}" }
    }

    if given.has(property) {
      fail Fault { at: label.at, message: "{label.text} is given twice" }
    }

    given.push(property)

    tokens.demand(":")
    match property {
      :width => width = parse_dimension(edit tokens)
      :height => height = parse_dimension(edit tokens)
      :taper => trims.push(Trim { style: :taper, sizes: parse_pair(edit tokens) })
      :chamfer => trims.push(Trim { style: :chamfer, sizes: parse_pair(edit tokens) })
      :round => trims.push(Trim { style: :round, sizes: parse_pair(edit tokens) })
    }

    _ = tokens.eat(",")
  }

  (some(across), some(up)) = (width, height)
    else fail Fault { at, message: "{kind.name} '{name.text}' needs a width and a height" }
  Piece { at, kind, name, width: across, height: up, trims }
}

fn parse_dimension(edit tokens: Tokens) -> Dimension {
  nominal = parse_formula(edit tokens)
  var allowances = List<Name>()
  if tokens.eat_keyword("allow") {
    allowances.push(tokens.name("an allowance's name"))
    while tokens.eat("+") { allowances.push(tokens.name("an allowance's name")) }
  }

  Dimension { nominal, allowances }
}

fn parse_crease(edit tokens: Tokens, at: Size) -> Crease {
  first = parse_edge(edit tokens)
  if not tokens.eat_keyword("to") { fail tokens.unexpected("'to'") }
  Crease { at, first, second: parse_edge(edit tokens) }
}

fn parse_edge(edit tokens: Tokens) -> Edge {
  first = tokens.name("an edge, such as front.top")
  tokens.demand(".")
  (piece, last) = tokens.rest_of_path(first, "a side")
  side = Side.from_name(last.text) else fail Fault {
    at: last.at,
    message: "'{last.text}' isn't a side; there are top, bottom, left and right",
  }

  inset = if tokens.eat_keyword("inset") { some(parse_pair(edit tokens)) } else { none }
  Edge { piece, side, inset }
}

// Reads `[a, b]`, or one formula that stands for both.
fn parse_pair(edit tokens: Tokens) -> (Formula, Formula) {
  if not tokens.eat("[") {
    both = parse_formula(edit tokens)
    return (both, both)
  }

  first = parse_formula(edit tokens)
  tokens.demand(",")
  second = parse_formula(edit tokens)
  tokens.demand("]")
  (first, second)
}

fn parse_formula(edit tokens: Tokens) -> Formula {
  at = tokens.offset()
  Formula { at, expression: expression.parse(edit tokens) }
}
