// Reads the words and punctuation of a carton's file. Line breaks count as spaces.
import scan
import ./fault { Fault, Remark }

const word_bytes = ascii_set_where(c => c is 'a'..='z' | 'A'..='Z' | '0'..='9' | '_')
const number_bytes = ascii_set_where(c => c is 'a'..='z' | 'A'..='Z' | '0'..='9' | '_' | '.')

// Words such as `width` and `top` aren't here, since they only have a meaning in certain places.
const keywords: List<Text> = [
  "param", "let", "allowance", "panel", "flap", "crease", "part", "use", "allow", "inset", "to",
]

pub data Name { text: Text, at: Size }

pub type Tokens { scanner: scan.Scanner }

pub fn Tokens.new(source: Str) -> Tokens { Tokens { scanner: scan.new(source) } }

// These are all of Unicode's. Only LF, CR and the form feed count as spaces, so the rest are
// refused.
fn is_line_break(character: Char) -> Bool {
  character is '\n' | '\r' | '\u{b}' | '\u{c}' | '\u{85}' | '\u{2028}' | '\u{2029}'
}

// Skips spaces and comments, and returns the next byte. The scanner can skip comments itself, but
// only ends them at LF, so one would hide the declarations after any other line break.
fn Tokens.skip_to_token(edit self) -> u8? {
  while @scanner.skip_to_token() == '#' {
    _ = @scanner.eat_chars_while(character => not is_line_break(character))
  }

  @scanner.peek_byte()
}

// Returns where the next token starts.
pub fn Tokens.offset(edit self) -> Size {
  _ = @skip_to_token()
  @scanner.offset()
}

pub fn Tokens.is_at_end(edit self) -> Bool { @skip_to_token() is none }

pub fn Tokens.eat(edit self, punctuation: Str) -> Bool {
  _ = @skip_to_token()
  @scanner.eat(punctuation)
}

pub fn Tokens.eat_keyword(edit self, word: Str) -> Bool {
  _ = @skip_to_token()
  @scanner.eat_keyword(word, word_bytes)
}

pub fn Tokens.demand(edit self, punctuation: Str) {
  if not @eat(punctuation) { fail @unexpected("'{punctuation}'") }
}

// Reads all that's joined to a leading digit, so that `3mm` is one bad number and not two tokens.
pub fn Tokens.eat_number(edit self) -> Text? {
  first = try @skip_to_token()
  if not first.is_digit() { return none }
  copy @scanner.eat_while(number_bytes)
}

// `wanted` describes the name, for the error if there isn't one.
pub fn Tokens.name(edit self, wanted: Str) -> Name {
  at = @offset()
  word = @next_word()
  if word.is_empty() or word.bytes[0].is_digit() or keywords.has(word) { fail @unexpected(wanted) }

  @scanner.skip_while(word_bytes)
  Name { text: word, at }
}

// Reads the rest of a path such as top.lid.width, after its first name and dot. Returns the piece
// that it names, and its last name, which `wanted` describes.
pub fn Tokens.rest_of_path(edit self, take first: Name, wanted: Str) -> (Name, Name) {
  var piece = first, last = @name(wanted)
  while @eat(".") {
    piece.text.add(".{last.text}")
    last = @name(wanted)
  }

  (piece, last)
}

fn Tokens.next_word(self) -> Text {
  var ahead = copy @scanner
  copy ahead.eat_word(word_bytes)
}

pub fn Tokens.unexpected(edit self, wanted: Str) -> Fault {
  at = @offset()
  word = @next_word()
  found = match @scanner.peek() {
    none => "the end of the file"
    some(_) if keywords.has(word) => "the keyword '{word}'"
    some(_) if not word.is_empty() => "'{word}'"
    some(character) => describe(character)
  }

  Fault { at, message: "expected {wanted}, but found {found}" }
}

// A character that isn't ASCII can cut a word or a path short, and then the fault is only about
// what came before it. So this adds a note, if reading stopped at one.
pub fn Tokens.with_stray_character(edit self, fault: Fault) -> Fault {
  if @offset() == fault.at { @scanner.skip_while(word_bytes) }

  at = @offset()
  character = @scanner.peek() else return fault
  if is_ascii(character) or at == fault.at { return fault }

  note = Remark { at, message: "{describe(character)} isn't allowed here" }
  Fault { ..fault, notes: fault.notes + [note] }
}

fn is_ascii(character: Char) -> Bool { Int(character) < 128 }

// A character that isn't ASCII may be invisible, or look like one that is, so it gets its code too.
fn describe(character: Char) -> Text {
  shown = if is_line_break(character) { "an unusual line break" } else { "'{character}'" }
  if is_ascii(character) { shown } else { "{shown} (U+{Int(character).hex(4).upper_ascii()})" }
}
