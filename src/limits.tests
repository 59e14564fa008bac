// A short file mustn't be able to ask for endless work, by its parts or by its formulas.
import random
import ./carton
import ./fraction { Fraction }
import ./testing { design_of, refusal, summary }

const too_many = "this use takes the carton's parts past the limit of 100,000 declarations"

fn too_long(noun: Str) -> Text {
  "this {noun} passes the limit of 1,000 digits in a numerator or a denominator"
}

test "40 parts that each use the one before twice are refused" {
  var source = "part p0() \{ flap f \{ width: 10, height: 10 } }\n"
  for i in 1..=40 {
    source.add("part p{i}() \{ use a = p{i - 1}() use b = p{i - 1}() }\n")
  }

  source.add("panel w \{ width: 10, height: 10 }\n")
  expect refusal(source + "use u = p40()") == "43:1 {too_many}"
  expect refusal(source) == "accepted"
}

test "30 values that each square the last are refused" {
  var source = "let x0 = 1.1\n"
  for i in 1..=30 { source.add("let x{i} = x{i - 1} * x{i - 1}\n") }
  expect refusal(source + "panel w \{ width: 10, height: 10 }") == "11:14 {too_long("product")}"
}

test "a carton that's just at both limits is drawn" {
  var source = "part p0() \{ }\n"
  for i in 1..=4 {
    body = "abcdefghij".char_list().map(name => "use {name} = p{i - 1}()").join(" ")
    source.add("part p{i}() \{ {body} }\n")
  }

  for i in 1..=9 { source.add("use u{i} = p4()\n") }
  source.add(`
    use last = p1()
    let e9 = 1000000000
    let e27 = e9 * e9 * e9
    let e111 = e27 * e27 * e27 * e27 * 1000
    let e333 = e111 * e111 * e111
    let e999 = e333 * e333 * e333
    panel a { width: e999 * 9 / e999, height: 1 / e999 * e999 }
    `)
  expect carton.draw(source) == `
    <svg xmlns="http://www.w3.org/2000/svg" width="19mm" height="11mm" viewBox="0 0 19 11">
      <g id="creases" fill="none" stroke="#0000ff" stroke-width="0.25" stroke-dasharray="2 1">
      </g>
      <g id="cuts" fill="none" stroke="#ff0000" stroke-width="0.25">
        <path d="M 5 6 L 5 5 L 14 5 L 14 6 Z"/>
      </g>
    </svg>

    `
}

// Returns the first line of the fault, if the declarations can't be worked out.
fn first_fault(source: Str) -> Text? {
  _ = design_of(source) catch fault { return copy summary(fault, source).lines()[0] }

  none
}

// Each kind of declaration but a use. NAME is a new name, and `f` is a flap.
const plain_declarations: List<Text> = [
  "let NAME = 1",
  "allowance NAME = 1",
  `panel NAME { width: 1, height: 1 }`,
  "crease f.top to f.left",
  `crease in f { from: [0, 0], to: [1, 1] }`,
  `cutout in f { center: [0, 0], width: 1, height: 1 }`,
  `slit in f { from: [0, 0], to: [1, 1] }`,
]

// Declares a part named `filler`, which expands to just this many declarations, on one line.
fn filler(count: Int) -> Text {
  (block, rest) = (values(300), values(count % 301))
  blocks = List.filled_by(count / 301, i => "use u{i} = block()").join(" ")
  "part block() \{ {block} } part filler() \{ {blocks} {rest} }\n"
}

fn values(count: Int) -> Text { List.filled_by(count, i => "let v{i} = 1").join(" ") }

test "parts expand to 100,000 declarations of any kinds, and no more" (seed: Int) {
  // The last body is the file's own. Each has a list of what's in it, with its uses written out.
  var rng = random.new(seed), source = "", expansions = List<List<Text>>(), from_parts = 0
  for level in 0..=4 {
    var body: List<Text> = [`flap f { width: 1, height: 1 }`], inherited = List<Text>()
    for i in 0..rng.below(8) {
      if level > 0 and rng.below(2) == 0 {
        used = rng.below(level)
        body.push("use n{i} = p{used}()")
        inherited += expansions[used]
      } else {
        body.push(plain_declarations[rng.below(plain_declarations.size)].replace("NAME", "n{i}"))
      }
    }

    expansions.push(body + inherited)
    from_parts = inherited.size
    source.add(if level < 4 { "part p{level}() \{ {body.join(" ")} }\n" } else { body.join(" ") })
  }

  use = "  use last = filler()"
  expect first_fault("{source}\n{filler(100_000 - from_parts)}{use}") is none
  expect first_fault("{source}\n{filler(100_001 - from_parts)}{use}") == "7:3 {too_many}"
}

table Operation | symbol: Str | noun: Str {
  add           | "+"         | "sum"
  subtract      | "-"         | "difference"
  multiply      | "*"         | "product"
  divide        | "/"         | "quotient"
}

// The least or the greatest number of a length that's at the limit, or at half of it.
type Length = Int where 0 <= it <= 5
data Operand { length: Length, is_greatest: Bool, is_negative: Bool }

fn Operand.digits(self) -> Text {
  count = [1, 500, 501, 999, 1000, 1001][@length]
  digits = if @is_greatest { "9".repeat(count) } else { "1" + "0".repeat(count - 1) }
  if @is_negative { "-" + digits } else { digits }
}

fn Operand.value(self) -> Fraction { Fraction.parse(@digits()) else panic("that's a number") }

test "each step of any formula may have 1,000 digits above and below, and no more" (
  first: Operand,
  steps: [(Operation, Operand); 4],
) {
  // Each step is on its own line, after the first.
  var formula = first.digits(), value = first.value(), wanted: Text? = none
  for i, (operation, operand) in steps {
    formula = "({formula}\n{operation.symbol} {operand.digits()})"
    value = match operation {
      :add => value.add(operand.value())
      :subtract => value.sub(operand.value())
      :multiply => value.mul(operand.value())
      :divide => value.div(operand.value()) else panic("no operand is zero")
    }

    longest = max(value.numerator.abs().decimal().size, value.denominator.decimal().size)
    if wanted is none and longest > 1000 { wanted = "{i + 2}:1 {too_long(operation.noun)}" }
  }

  place = each(
    "let a = FORMULA",
    `panel a { width: max(1, FORMULA), height: 1 }`,
    `part p(x) {} use u = p(-FORMULA)`,
    `part p() { let a = 0 * FORMULA } use u = p()`,
  )
  expect first_fault(place.replace("FORMULA", formula)) == wanted
}
