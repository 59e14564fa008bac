// The formulas that give sizes: how they're read, and what they come to.
import big { Integer, Nat }
import ./fault { Fault }
import ./fraction { Fraction }
import ./tokens { Name, Tokens }

// How long a numerator or a denominator may be, after each operation in a formula.
const max_digits = 1000
const least_too_long = Nat.from_u64(10).pow(max_digits)

table Operator | symbol: Str | outcome: Str {
  add          | "+"         | "sum"
  subtract     | "-"         | "difference"
  multiply     | "*"         | "product"
  divide       | "/"         | "quotient"
}

type Function = min | max

// An operator and its right operand.
data Operation { at: Size, operator: Operator, operand: Expression }

// What a formula can read: a value, or a piece's size.
pub type Reference = value(Name) | width(Name) | height(Name)

// A run such as a + b - c is one flat chain, so that a long one doesn't make a deep tree.
pub type Expression =
  | number(Fraction)
  | reference(Reference)
  | negated(Expression)
  | chain(Expression, List<Operation>)
  | call(Function, Expression, List<Expression>)

pub fn parse(edit tokens: Tokens) -> Expression {
  parse_sum(edit tokens) catch TooDeep(_) {
    fail Fault { at: tokens.offset(), message: "this formula is nested too deeply" }
  }
}

fn parse_sum(edit tokens: Tokens) -> Expression {
  first = parse_product(edit tokens)
  var operations = List<Operation>()
  while eat_operator(edit tokens, [:add, :subtract]) is some((at, operator)) {
    operations.push(Operation { at, operator, operand: parse_product(edit tokens) })
  }

  if operations.is_empty() { first } else { :chain(first, operations) }
}

fn parse_product(edit tokens: Tokens) -> Expression {
  first = parse_factor(edit tokens)
  var operations = List<Operation>()
  while eat_operator(edit tokens, [:multiply, :divide]) is some((at, operator)) {
    operations.push(Operation { at, operator, operand: parse_factor(edit tokens) })
  }

  if operations.is_empty() { first } else { :chain(first, operations) }
}

fn eat_operator(edit tokens: Tokens, operators: [Operator]) -> (Size, Operator)? {
  at = tokens.offset()
  for operator in operators {
    if tokens.eat(operator.symbol) { return (at, operator) }
  }

  none
}

fn parse_factor(edit tokens: Tokens) -> Expression {
  max_depth 1000  // This keeps the stack from overflowing.

  if tokens.eat("-") { return :negated(parse_factor(edit tokens)) }

  if tokens.eat("(") {
    inner = parse_sum(edit tokens)
    tokens.demand(")")
    return inner
  }

  at = tokens.offset()
  if tokens.eat_number() is some(text) {
    number = Fraction.parse(text)
      else fail Fault { at, message: "'{text}' isn't a number such as 12 or 0.45" }
    return :number(number)
  }

  name = tokens.name("a number or a name")
  if tokens.eat(".") { return :reference(parse_size(edit tokens, name)) }
  if not tokens.eat("(") { return :reference(:value(name)) }

  function = Function.from_name(name.text)
    else fail Fault { at, message: "'{name.text}' isn't a function; there are min and max" }
  first = parse_sum(edit tokens)
  var rest = List<Expression>()
  while tokens.eat(",") { rest.push(parse_sum(edit tokens)) }
  tokens.demand(")")

  :call(function, first, rest)
}

fn parse_size(edit tokens: Tokens, first: Name) -> Reference {
  (piece, last) = tokens.rest_of_path(first, "width or height")
  match last.text {
    "width" => :width(piece)
    "height" => :height(piece)
    else => fail Fault {
      at: last.at,
      message: "'{last.text}' isn't a piece's size; there are width and height",
    }
  }
}

pub fn Expression.evaluate(self, value_of: fn(Reference) -> Fraction fails Fault) -> Fraction
    fails Fault {
  match self {
    :number(number) => number
    :reference(reference) => value_of(reference)
    :negated(inner) => inner.evaluate(value_of).neg()
    :chain(first, operations) => {
      var value = first.evaluate(value_of)
      for operation in operations {
        value = operation.apply(value, operation.operand.evaluate(value_of))
      }

      value
    }
    :call(function, first, rest) => {
      var value = first.evaluate(value_of)
      for argument in rest { value = function.apply(value, argument.evaluate(value_of)) }
      value
    }
  }
}

fn Operation.apply(self, left: Fraction, right: Fraction) -> Fraction {
  value = match @operator {
    :add => left.add(right)
    :subtract => left.sub(right)
    :multiply => left.mul(right)
    :divide => left.div(right) else fail Fault { at: @at, message: "this divides by zero" }
  }

  if is_too_long(value.numerator) or is_too_long(value.denominator) {
    limit = "the limit of {max_digits.with_commas()} digits in a numerator or a denominator"
    fail Fault { at: @at, message: "this {@operator.outcome} passes {limit}" }
  }

  value
}

fn is_too_long(number: Integer) -> Bool { number.magnitude.compare(least_too_long) >= 0 }

fn Function.apply(self, left: Fraction, right: Fraction) -> Fraction {
  match self {
    :min => left.lesser(right)
    :max => left.greater(right)
  }
}
