import ./fault { Remark }

fn refusal(source: Str) -> Text {
  _ = parse(source) catch fault { return "{fault.at}: {fault.message}" }
  "accepted"
}

expect parse("  # nothing but a comment").is_empty()

test "a value has a kind and a name" {
  [:value(a), :value(b), :value(c)] =
    parse("param width = 1 let b = 2\nallowance c = 3") else panic("there are three values")
  expect (a.kind, b.kind, c.kind) == (ValueKind.parameter, ValueKind.constant, ValueKind.allowance)
  expect a.name == Name { text: "width", at: 6 }
}

test "a piece's properties come in any order, and commas are optional" {
  [:piece(piece)] = parse(" flap glue \{ height: 9 width: 1 + 2 allow fold + wrap, }")
    else panic("there's one piece")
  expect piece.at == 1 and piece.kind == :flap and piece.name.text == "glue"
  expect piece.width.allowances.map(name => name.text).join(" ") == "fold wrap"
  expect piece.height.allowances.is_empty()
}

test "a crease names two edges" {
  [:crease(crease)] =
    parse("crease lid.top inset [1, 2] to tuck.bottom") else panic("there's one crease")
  expect crease.first.piece.text == "lid" and crease.first.side == :top
  expect crease.first.inset is some((start, end)) and start.at == 22 and end.at == 25
  expect crease.second.side == :bottom and crease.second.inset is none
}

test "bad syntax is refused at the place that's wrong" {
  expect refusal("wall a").starts_with("0: expected param, let, allowance, panel, flap")
  expect refusal("param = 3") == "6: expected a name, but found '='"
  expect refusal("let a =\npanel")
    == "8: expected a number or a name, but found the keyword 'panel'"
  expect refusal("panel a \{ width: 1 }") == "0: panel 'a' needs a width and a height"
  expect refusal("panel a \{ width: 1, width: 2 }") == "20: width is given twice"
  expect refusal("panel a \{ depth: 1 }")
    .starts_with("10: 'depth' isn't a property; there are width")
  expect refusal("panel a \{ width: 1 allow 2 }")
    == "25: expected an allowance's name, but found '2'"
  expect refusal("panel a \{") == "9: expected a property or '}', but found the end of the file"
  expect refusal("use a = tab(1 2)") == "14: expected ',' or ')', but found '2'"
  expect refusal("crease a.top b.top") == "13: expected 'to', but found 'b'"
  expect refusal("crease a.up to b.top")
    == "9: 'up' isn't a side; there are top, bottom, left and right"
}

test "a bad cutout or slit is refused at the place that's wrong" {
  expect refusal("cutout a") == "7: expected 'in', but found 'a'"
  expect refusal("slit in a.") == "10: expected a piece's name, but found the end of the file"
  expect refusal(`cutout in a { center: 1 }`) == "22: expected '[', but found '1'"
  expect refusal(`cutout in a { width: 1, height: 1 }`)
    == "0: this cutout needs a center, a width and a height"
  expect refusal(`cutout in a { taper: 1 }`)
    == "14: 'taper' isn't a property; there are center, width, height, round"
  expect refusal(`slit in a { to: [1, 1] }`) == "0: this slit needs 'from' and 'to'"
  expect refusal(`slit in a { to: [1, 1] to: [2, 2] }`) == "23: to is given twice"
}

expect refusal(`let slit = cutout slit in in { from: [in, from] to: [center, slit] }`) == "accepted"

test "`crease in` starts a score, unless `in` is the start of an edge" {
  expect parse(`crease in in.in { to: [1, 2] from: [3, 4] }`) is [:score(score)]
    and score.piece.text == "in.in"

  edge = each("in.top", "in . top", "in # a comment\n.top", "in.in.top", "inner.top")
  expect parse("crease {edge} to a.top") is [:crease(_)]
}

test "a bad score is refused at the place that's wrong" {
  expect refusal(`crease in { to: [1, 1] }`) == `10: expected a piece's name, but found '{'`
  expect refusal(`crease in a { to: [1, 1] }`) == "0: this crease needs 'from' and 'to'"
  expect refusal(`crease in a { round: 1 }`) == "14: 'round' isn't a property; there are from, to"
}

// It has every kind of declaration, with a space between any two tokens.
const spaced_out = `
  param p = - 1 let q = ( p + 2 ) * min ( 3 , a . width ) allowance r = 1 / 2
  part s ( t , u ) { flap f { width : t allow r + r , height : u , taper : [ 1 , 2 ] } }
  use v = s ( 1 , 2 ) panel a { width : 1 height : 1 } crease a . top inset 1 to v . f . bottom
  crease in a { from : [ 0 , 0 ] to : [ 1 , 1 ] } slit in v . f { from : [ 0 , 0 ] to : [ 1 , 1 ] }
  cutout in a { center : [ 0 , 0 ] width : 1 height : 1 }
  `

// Returns the number after "U+", if it's written with four or more capital digits.
fn code_in(message: Str) -> Int? {
  digits = (try message.cut_text(" (U+").1).cut(')').0
  if digits.size < 4 or digits != digits.upper_ascii() { return none }
  Int(try digits.parse_digits(16))
}

// Returns the error and its notes.
fn remarks(source: Str) -> List<Remark> {
  _ = parse(source) catch fault { return fault.remarks() }
  []
}

fn expect_code_anywhere(character: Char) {
  for at in 0..=spaced_out.size {
    source = "{spaced_out[..at]}{character}{spaced_out[at..]}"
    expect remarks(source).filter(remark => remark.at == at) is [remark]
      and code_in(remark.message) == Int(character)
  }
}

test "a character that cuts a word short is given in a note" {
  expect remarks("let a = b.wid\u{200b}th") == [
    Remark { at: 10, message: "'wid' isn't a piece's size; there are width and height" },
    Remark { at: 13, message: "'\u{200b}' (U+200B) isn't allowed here" },
  ]
}

test "spaces, dashes and line breaks that aren't ASCII are refused with their codes" {
  expect refusal(spaced_out) == "accepted"
  for character in "\u{80}\u{85}\u{a0}\u{200b}\u{2013}\u{2028}\u{2029}\u{feff}\u{10ffff}".chars {
    expect_code_anywhere(character)
  }
}

test "any character that isn't ASCII is refused with its code" (character: Char) {
  if Int(character) > 127 { expect_code_anywhere(character) }
}

expect refusal("let a = \u{7f}") == "8: expected a number or a name, but found '\u{7f}'"
