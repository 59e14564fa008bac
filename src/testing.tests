// Helpers that several modules' tests share.
import scan
import ./fault { Fault }

// Gives a fault and its notes a line each, as LINE:COLUMN and the message.
pub fn summary(fault: Fault, source: Str) -> Text {
  var lines: List<Text> = ["{place(source, fault.at)} {fault.message}"]
  for note in fault.notes { lines.push("{place(source, note.at)} {note.message}") }
  lines.join("\n")
}

fn place(source: Str, at: Size) -> Text {
  position = scan.position(source, at)
  "{position.line}:{position.column}"
}
