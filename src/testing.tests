// Helpers that several modules' tests share.
import scan
import ./fault { Fault }

// Gives a fault and its notes a line each, as LINE:COLUMN and the message.
pub fn summary(fault: Fault, source: Str) -> Text {
  fault.remarks().map(remark => "{place(source, remark.at)} {remark.message}").join("\n")
}

fn place(source: Str, at: Size) -> Text {
  position = scan.position(source, at)
  "{position.line}:{position.column}"
}
