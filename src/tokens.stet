// Reads the words and punctuation of a carton's file. Line breaks count as spaces.
import scan
import ./fault { Fault }

const word_bytes = ascii_set_where(c => c is 'a'..='z' | 'A'..='Z' | '0'..='9' | '_')
const number_bytes = ascii_set_where(c => c is 'a'..='z' | 'A'..='Z' | '0'..='9' | '_' | '.')

// Words such as `width` and `top` aren't here, since they only have a meaning in certain places.
const keywords: List<Text> = [
  "param", "let", "allowance", "panel", "flap", "crease", "part", "use", "allow", "inset", "to",
]

pub data Name { text: Text, at: Size }

pub type Tokens { scanner: scan.Scanner }

pub fn Tokens.new(source: Str) -> Tokens {
  Tokens { scanner: scan.new(source, scan.Comments { line: "#" }) }
}

// Returns where the next token starts.
pub fn Tokens.offset(edit self) -> Size {
  _ = @scanner.skip_to_token()
  @scanner.offset()
}

pub fn Tokens.is_at_end(edit self) -> Bool { @scanner.skip_to_token() is none }

pub fn Tokens.eat(edit self, punctuation: Str) -> Bool { @scanner.eat_token(punctuation) }

pub fn Tokens.eat_keyword(edit self, word: Str) -> Bool { @scanner.eat_keyword(word, word_bytes) }

pub fn Tokens.demand(edit self, punctuation: Str) {
  if not @eat(punctuation) { fail @unexpected("'{punctuation}'") }
}

// Reads all that's joined to a leading digit, so that `3mm` is one bad number and not two tokens.
pub fn Tokens.eat_number(edit self) -> Text? {
  first = try @scanner.skip_to_token()
  if not first.is_digit() { return none }
  copy @scanner.eat_while(number_bytes)
}

// `wanted` describes the name, for the error if there isn't one.
pub fn Tokens.name(edit self, wanted: Str) -> Name {
  at = @offset()
  word = @next_word()
  if word.is_empty() or word.bytes[0].is_digit() or keywords.has(word) { fail @unexpected(wanted) }

  @scanner.skip_while(word_bytes)
  Name { text: word, at }
}

fn Tokens.next_word(self) -> Text {
  var ahead = copy @scanner
  copy ahead.eat_word(word_bytes)
}

pub fn Tokens.unexpected(edit self, wanted: Str) -> Fault {
  at = @offset()
  word = @next_word()
  found = match @scanner.peek() {
    none => "the end of the file"
    some(_) if keywords.has(word) => "the keyword '{word}'"
    some(_) if not word.is_empty() => "'{word}'"
    some(character) => "'{character}'"
  }

  Fault { at, message: "expected {wanted}, but found {found}" }
}
