// A mistake in a carton's file, and how it's shown to the designer.
import scan

// `at` is a byte offset in the file.
pub data Remark { at: Size, message: Text }

// The notes point to the other declarations that are involved.
pub data Fault { at: Size, message: Text, notes: List<Remark> = [] }

// Returns the error and then its notes. Two pieces may come from one use, which is noted just once.
pub fn Fault.remarks(self) -> List<Remark> {
  var remarks: List<Remark> = [Remark { at: @at, message: @message }]
  for note in @notes { _ = remarks.push_unique(note) }
  remarks
}

// Gives each place as FILE:LINE:COLUMN, which editors can jump to, and quotes its line.
pub fn Fault.report(self, file_name: Str, source: Str) -> Text {
  // A lone CR ends a line too. This keeps every offset as it was.
  with_lf = source.replace("\r\n", " \n").replace("\r", "\n")
  index = scan.LineIndex.new(with_lf)
  lines = with_lf.split('\n').list()

  var paragraphs = List<Text>()
  for i, remark in @remarks() {
    severity = if i == 0 { "error" } else { "note" }
    position = index.position(remark.at)
    paragraphs.push("{file_name}:{position.line}:{position.column}: {severity}: {remark.message}")
    paragraphs.push(quote(lines[position.line - 1].trim_end(), position.column))
  }

  paragraphs.join("\n")
}

fn quote(line: Str, column: Int) -> Text {
  // Tabs are kept, so that the caret lines up however wide they're shown.
  var margin = ""
  for character in line.char_list().first_items(column - 1) {
    margin.push(if character == '\t' { '\t' } else { ' ' })
  }

  var shown = ""
  for character in line.chars {
    shown.push_char(
      if character != '\t' and character.is_unsafe_to_print() { '?' } else { character }
    )
  }

  "  | {shown}\n  | {margin}^"
}

test "a report gives the line and column of each place" {
  fault = Fault { at: 8, message: "wrong", notes: [Remark { at: 0, message: "because" }] }
  expect fault.report("a.carton", "one\r\n\tx y\r\n")
    == "a.carton:2:4: error: wrong\n  | \tx y\n  | \t  ^\n"
      + "a.carton:1:1: note: because\n  | one\n  | ^"
}

expect Fault { at: 2, message: "cut short" }.report("a", "x\n")
  == "a:2:1: error: cut short\n  | \n  | ^"

// A file can't change the terminal's colors.
expect quote("a \u{1b}[8m b", 8) == "  | a ?[8m b\n  |        ^"
