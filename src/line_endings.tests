// However a file's lines end, and whatever its comments say, no declaration is lost or misplaced.
import ./carton
import ./fault { Fault }

// Every line break that Unicode has. Editors agree on the usual ones, and differ on the rest.
table Ending   | text: Str  | is_usual: Bool | code: Str {
  lf           | "\n"       | true           | ""
  cr_lf        | "\r\n"     | true           | ""
  cr           | "\r"       | true           | ""
  form_feed    | "\u{c}"    | false          | ""
  vertical_tab | "\u{b}"    | false          | ""
  next_line    | "\u{85}"   | false          | " (U+0085)"
  line         | "\u{2028}" | false          | " (U+2028)"
  paragraph    | "\u{2029}" | false          | " (U+2029)"
}

// Most of these lines could be lost without a fault, which would leave another carton.
const lines: List<Text> = [
  "let size = 10",
  "+ 1",
  "* 3",
  `panel a { width: size, height: size } panel b { width: size, height: size }`,
  `panel c { width: size, height: size } crease b.top to c.bottom`,
  `flap d { width: size, height: size } crease c.left to d.right`,
  "crease a.right to b.left",
  "crease d.bottom to a.top",
]

// What follows a line's declarations.
data Tail { comment: Text?, ending: Ending }

fn Tail.comment_text(self) -> Text {
  var words = @comment else return ""
  for ending in Ending.all { words = words.replace(ending.text, " ") }
  " #{words}"
}

fn written_with(tails: [Tail]) -> Text {
  var source = ""
  for i, tail in tails {
    source.add(lines[i] + tail.comment_text() + tail.ending.text)
  }

  source
}

test "comments and usual line endings change neither a drawing nor an error's place" (
  drawn: [Tail; 8],
) {
  usual = Ending.all.filter(ending => ending.is_usual)
  source = written_with(drawn[..].map(tail => Tail {
    ..tail,
    ending: usual[Int(tail.ending) % usual.size],
  }))

  expect carton.draw(source) == carton.draw(lines.join("\n"))

  faulty = source + "  let late = missing"
  _ = carton.draw(faulty) catch Fault(fault) {
    expect fault.report("box", faulty).lines().first_items(2).join("\n")
      == "box:9:14: error: no value named 'missing' is declared before this\n"
        + "  |   let late = missing"
    return
  }

  panic("a faulty carton was drawn")
}

// A form feed is a space, and the other unusual ones are refused.
test "no line break lets a comment hide the next line" (comment: Text?) {
  (ending, before) = (each(Ending.all), each(1..lines.size))
  start = lines[..before].join("\n") + Tail { comment, ending }.comment_text()
  source = start + ending.text + lines[before..].join("\n")
  is_accepted = ending.is_usual or ending is :form_feed
  drawing = carton.draw(source) catch Fault(fault) {
    expect not is_accepted and fault.at == start.size
    expect fault.message.ends_with("but found an unusual line break{ending.code}")
    return
  }

  expect is_accepted and drawing == carton.draw(lines.join("\n"))
}
