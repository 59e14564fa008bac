// Works out a file's declarations: every formula becomes a number, and every name what it names.
import ./fault { Fault, Remark }
import ./fraction { Fraction }
import ./syntax { Declaration, Formula, PieceKind, Side, TrimStyle, ValueKind }
import ./tokens { Name }

// All lengths are in millimeters.
pub data Design { pieces: List<Piece> = [], creases: List<Crease> = [] }

pub data Piece {
  at: Size,
  kind: PieceKind,
  name: Text,
  width: Dimension,
  height: Dimension,
  top_left: Trim?,
  top_right: Trim?,
}

pub data Dimension { nominal: Fraction, allowances: List<Allowance> }
pub data Allowance { name: Text, length: Fraction }

// `size` is how much it takes off the top edge, and is more than zero.
pub data Trim { style: TrimStyle, size: Fraction }

pub data Crease { at: Size, first: Edge, second: Edge }

// `piece` is a position in the design's pieces. `inset` starts with the left or the bottom end.
pub data Edge { piece: Size, side: Side, inset: (Fraction, Fraction) }

// Returns the length on the flat sheet.
pub fn Dimension.total(self) -> Fraction {
  var total = @nominal
  for allowance in @allowances { total = total.add(allowance.length) }
  total
}

pub fn Piece.title(self) -> Text { "{@kind.name} '{@name}'" }

// Returns the notes that point to the piece.
pub fn Piece.declaration(self) -> List<Remark> {
  [Remark { at: @at, message: "{@title()} is declared here" }]
}

pub fn Design.edge_name(self, edge: Edge) -> Text { "{@pieces[edge.piece].name}.{edge.side.name}" }

data Value { at: Size, kind: ValueKind, number: Fraction }
data Member { at: Size, piece: Size }

// Values and pieces have separate names, so a panel and a parameter may both be called `lid`.
data Scope { values: Map<Text, Value> = Map(), members: Map<Text, Member> = Map() }

pub fn evaluate(declarations: [Declaration]) -> Design {
  var design = Design {}, scope = Scope {}
  for declaration in declarations {
    match declaration {
      :value(value) => scope.declare_value(value)
      :piece(piece) => {
        scope.declare_member(piece.name, design.pieces.size)
        design.pieces.push(scope.piece(piece))
      }
      :crease(crease) => {
        first = scope.edge(crease.first)
        design.creases.push(Crease { at: crease.at, first, second: scope.edge(crease.second) })
      }
    }
  }

  design
}

fn Scope.declare_value(edit self, value: syntax.Value) {
  name = value.name
  if @values.get(name.text) is some(earlier) { fail declared_twice(name, earlier.at) }

  number = if value.kind is :allowance {
    @length(value.formula, "allowance '{name.text}'")
  } else if name.text == "thickness" {
    @length(value.formula, "the thickness")
  } else {
    @number(value.formula)
  }

  @values[name.text] = Value { at: name.at, kind: value.kind, number }
}

fn Scope.declare_member(edit self, name: Name, piece: Size) {
  if @members.get(name.text) is some(earlier) { fail declared_twice(name, earlier.at) }
  @members[name.text] = Member { at: name.at, piece }
}

fn declared_twice(name: Name, earlier_at: Size) -> Fault {
  notes: List<Remark> = [Remark { at: earlier_at, message: "it's first declared here" }]
  Fault { at: name.at, message: "'{name.text}' is declared twice", notes }
}

fn undeclared(name: Name, wanted: Str) -> Fault {
  Fault { at: name.at, message: "no {wanted} named '{name.text}' is declared before this" }
}

fn Scope.value(self, name: Name) -> Value {
  @values.get(name.text) else fail undeclared(name, "value")
}

fn Scope.number(self, formula: Formula) -> Fraction {
  formula.expression.evaluate(name => @value(name).number)
}

// Evaluates something that may be zero, but not less.
fn Scope.length(self, formula: Formula, subject: Str) -> Fraction {
  length = @number(formula)
  if length.sign() < 0 {
    fail Fault { at: formula.at, message: "{subject} is {length} mm, but can't be negative" }
  }

  length
}

fn Scope.piece(self, piece: syntax.Piece) -> Piece {
  name = piece.name.text
  width = @dimension(piece.width, "the width of '{name}'")
  height = @dimension(piece.height, "the height of '{name}'")
  top_left = @corner(piece.trims.map(trim => (trim.style, trim.sizes.0)), height.total())
  top_right = @corner(piece.trims.map(trim => (trim.style, trim.sizes.1)), height.total())

  trimmed = (top_left?.size else Fraction.whole(0)).add(top_right?.size else Fraction.whole(0))
  if width.total().is_less_than(trimmed) {
    message = "the corners of '{name}' take {trimmed} mm, but it's only {width.total()} mm wide"
    fail Fault { at: piece.at, message }
  }

  Piece { at: piece.at, kind: piece.kind, name, width, height, top_left, top_right }
}

// Returns the one trim, of those given for a corner, whose size isn't zero.
fn Scope.corner(self, trims: [(TrimStyle, Formula)], height: Fraction) -> Trim? {
  var chosen: Trim? = none
  for (style, formula) in trims {
    size = @length(formula, "'{style.name}'")
    if size.sign() == 0 { continue }

    if chosen is some(earlier) {
      message = "one corner can't have both '{earlier.style.name}' and '{style.name}'"
      fail Fault { at: formula.at, message }
    }

    if style is not :taper and height.is_less_than(size) {
      message = "'{style.name}' is {size} mm, but the piece is only {height} mm high"
      fail Fault { at: formula.at, message }
    }

    chosen = Trim { style, size }
  }

  chosen
}

fn Scope.dimension(self, dimension: syntax.Dimension, subject: Str) -> Dimension {
  nominal = @number(dimension.nominal)
  if nominal.sign() <= 0 {
    message = "{subject} is {nominal} mm, but has to be more than zero"
    fail Fault { at: dimension.nominal.at, message }
  }

  Dimension { nominal, allowances: dimension.allowances.map(name => @allowance(name)) }
}

fn Scope.allowance(self, name: Name) -> Allowance {
  value = @value(name)
  if value.kind is not :allowance {
    notes: List<Remark> = [Remark { at: value.at, message: "it's declared here" }]
    fail Fault { at: name.at, message: "'{name.text}' isn't an allowance", notes }
  }

  Allowance { name: name.text, length: value.number }
}

fn Scope.edge(self, edge: syntax.Edge) -> Edge {
  member = @members.get(edge.piece.text) else fail undeclared(edge.piece, "panel or flap")
  inset = match edge.inset {
    some((start, end)) => (@length(start, "this inset"), @length(end, "this inset"))
    none => (Fraction.whole(0), Fraction.whole(0))
  }

  Edge { piece: member.piece, side: edge.side, inset }
}
