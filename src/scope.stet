// What each name stands for, and what a formula comes to, in the file or in one use of a part.
import ./fault { Fault, Remark }
import ./fraction { Fraction }
import ./origin { Origin, Uses }
import ./syntax { Formula, ValueKind }
import ./tokens { Name }

pub type Value {
  pub readonly at: Size,
  pub readonly kind: ValueKind,
  pub readonly number: Fraction,
}
  claim @kind is not :allowance or @number.top() >= 0

pub type Values = Map<Text, Value>

// What a name in a path such as top.lid stands for. `at` is where that name is declared.
data Member { at: Size, kind: MemberKind }
type MemberKind = piece(KnownPiece) | use(members: Map<Text, Member>)

// `position` is in the design's pieces. The sizes include allowances.
pub data KnownPiece { position: Size, width: Fraction, height: Fraction }

// Values, members and parts have separate names, so a panel and a parameter may both be called
// `lid`. In a use, `outer` has the values that were declared above its part.
pub type Scope {
  pub readonly values: Values = Map(),
  outer: Frozen<Values> = Frozen.of(Map()),
  members: Map<Text, Member> = Map(),
  prefix: Text = "",
  uses: Uses = :outside,
}

pub fn Scope.of_file() -> Scope { Scope {} }

// Returns the scope for a part's body, which starts with the use's arguments.
pub fn Scope.of_use(self, use: syntax.Use, part: syntax.Part, take outer: Frozen<Values>) -> Scope {
  Scope {
    values: @arguments(use, part),
    outer,
    prefix: "{@path(use.name)}.",
    uses: :inside(Frozen.of(@note_for(use)), Frozen.of(@uses)),
  }
}

// Returns what something that's declared here is called from outside all parts.
pub fn Scope.path(self, name: Name) -> Text { @prefix + name.text }

pub fn Scope.note_for(self, use: syntax.Use) -> Remark {
  Remark { at: use.at, message: "'{@path(use.name)}' is this use of part '{use.part.text}'" }
}

pub fn Scope.add_piece(edit self, name: Name, take piece: KnownPiece) {
  @members[name.text] = Member { at: name.at, kind: :piece(piece) }
}

// A use's name is known from the start, though it has no members yet. So in `use x = p(x.width)`,
// the error says that x is a use, and not that it's undeclared.
pub fn Scope.begin_use(edit self, name: Name) {
  @refuse_known_member(name)
  @members[name.text] = Member { at: name.at, kind: :use(Map()) }
}

// Lets paths reach the pieces and uses that were declared inside the use.
pub fn Scope.finish_use(edit self, name: Name, take inner: Scope) {
  @members[name.text] = Member { at: name.at, kind: :use(take inner.members) }
}

fn Scope.arguments(self, use: syntax.Use, part: syntax.Part) -> Values {
  if use.arguments.size != part.parameters.size {
    wanted = part.parameters.size.with_noun("argument", "arguments")
    fail Fault {
      at: use.at,
      message: "part '{part.name.text}' takes {wanted}, but is given {use.arguments.size}",
      notes: [Remark { at: part.name.at, message: "it's declared here" }],
    }
  }

  var values = Values()
  for i, name in part.parameters {
    if values.get(name.text) is some(earlier) { fail declared_twice(name, earlier.at) }

    argument = use.arguments[i]
    if name.text == "thickness" { _ = @length(argument, "the thickness") }

    // An allowance that's passed by its name is still one, so the part can `allow` it.
    values[name.text] = if argument.expression is :reference(:value(passed)) {
      Value { ..@value(passed), at: name.at }
    } else {
      Value { at: name.at, kind: :constant, number: @number(argument) }
    }
  }

  values
}

pub fn Scope.declare_value(edit self, value: syntax.Value) {
  name = value.name
  if @values.get(name.text) is some(earlier) { fail declared_twice(name, earlier.at) }

  number = if value.kind is :allowance {
    @length(value.formula, "allowance '{name.text}'")
  } else if name.text == "thickness" {
    @length(value.formula, "the thickness")
  } else {
    @number(value.formula)
  }

  @values[name.text] = Value { at: name.at, kind: value.kind, number }
}

pub fn Scope.refuse_known_member(self, name: Name) {
  if @members.get(name.text) is some(earlier) { fail declared_twice(name, earlier.at) }
}

pub fn declared_twice(name: Name, earlier_at: Size) -> Fault {
  notes: List<Remark> = [Remark { at: earlier_at, message: "it's first declared here" }]
  Fault { at: name.at, message: "'{name.text}' is declared twice", notes }
}

pub fn undeclared(name: Name, wanted: Str) -> Fault {
  Fault { at: name.at, message: "no {wanted} named '{name.text}' is declared before this" }
}

pub fn Scope.origin(self, at: Size) -> Origin { Origin { at, uses: @uses } }

pub fn Scope.value(self, name: Name) -> Value {
  if @values.get(name.text) is some(own) { return own }
  @outer.get(name.text) else fail undeclared(name, "value")
}

pub fn Scope.find_piece(self, name: Name) -> KnownPiece {
  member = find_member(@members, name.text) else fail undeclared(name, "panel or flap")
  match member.kind {
    :piece(piece) => piece
    :use(_) => fail Fault {
      at: name.at,
      message: "'{name.text}' is a use of a part, so name one of its panels or flaps too",
    }
  }
}

// Follows a path such as top.lid.
fn find_member(members: Map<Text, Member>, path: Str) -> read Member? {
  (first, rest) = path.cut('.')
  member = try members.get(first)
  inner_path = rest else return member
  :use(inner) = member.kind else return none
  find_member(inner, inner_path)
}

pub fn Scope.number(self, formula: Formula) -> Fraction {
  formula.expression.evaluate(reference => match reference {
    :value(name) => @value(name).number
    :width(piece) => @find_piece(piece).width
    :height(piece) => @find_piece(piece).height
  })
}

// Evaluates something that may be zero, but not less.
pub fn Scope.length(self, formula: Formula, subject: Str) -> Fraction {
  length = @number(formula)
  if length.sign() < 0 {
    fail Fault { at: formula.at, message: "{subject} is {length} mm, but can't be negative" }
  }

  length
}

// Evaluates something that has to be more than zero.
pub fn Scope.size(self, formula: Formula, subject: Str) -> Fraction {
  size = @number(formula)
  if size.sign() <= 0 {
    fail Fault { at: formula.at, message: "{subject} is {size} mm, but has to be more than zero" }
  }

  size
}
