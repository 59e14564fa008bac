// Returns the formula's value, or its fault's offset and message. Every name stands for 10.
fn outcome(source: Str) -> Text {
  var tokens = Tokens.new(source)
  value = parse(edit tokens).evaluate(_ => Fraction.whole(10)) catch fault {
    return "{fault.at}: {fault.message}"
  }

  if tokens.is_at_end() { "{value}" } else { "{value}, up to {tokens.offset()}" }
}

test "operators have the usual precedence, and group to the left" {
  expect outcome("1 + 2 * 3") == "7"
  expect outcome("(1 + 2) * 3") == "9"
  expect outcome("10 - 3 - 2") == "5"
  expect outcome("12 / 3 / 2") == "2"
  expect outcome("-2 * -width - 1") == "19"
  expect outcome("width / 3 * 3") == "10"
}

expect outcome("min(3, 1.5, width) + max(2, width, 4) + min(7)") == "18.5"
expect outcome("top.lid.width - lid.height / 2") == "5"
expect outcome("1 + # a comment\n 2") == "3"
expect outcome("width allow fold") == "10, up to 6"
expect outcome("1" + " + 1".repeat(20_000)) == "20001"

test "a bad formula is refused at the place that's wrong" {
  expect outcome("1 / (width - 10)") == "2: this divides by zero"
  expect outcome("2 * 3mm") == "4: '3mm' isn't a number such as 12 or 0.45"
  expect outcome("1 +") == "3: expected a number or a name, but found the end of the file"
  expect outcome("1 + panel") == "4: expected a number or a name, but found the keyword 'panel'"
  expect outcome("1 + é") == "4: expected a number or a name, but found 'é' (U+00E9)"
  expect outcome("(1 two") == "3: expected ')', but found 'two'"
  expect outcome("sin(1)") == "0: 'sin' isn't a function; there are min and max"
  expect outcome("lid.top") == "4: 'top' isn't a piece's size; there are width and height"
  expect outcome("lid.") == "4: expected width or height, but found the end of the file"
  expect outcome("(".repeat(5000)) == "1000: this formula is nested too deeply"
}
