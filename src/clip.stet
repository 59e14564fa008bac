// Trims a score to its piece's outline. Every piece is convex, so one straight stretch is left.
import big { Integer }
import ./border { Place }
import ./design { Design }
import ./geometry { Segment }
import ./outline { Outline }
import ./region { Interval, Region }
import ./sheet { Sheet }

// `line` is the whole score on the sheet, and `inside` is the part of it that's on its piece.
pub data Clip { line: Segment, inside: Interval }

// `position` is in the design's scores.
pub fn Clip.new(position: Size, design: Design, sheet: Sheet) -> Clip {
  (score, line) = (design.scores[position], sheet.scores[position])
  (piece, outline) = (design.pieces[score.piece], sheet.outlines[score.piece])
  if Outline([line.from, line.to]).is_clear_of(outline) {
    fail score.fault("never reaches inside {piece.title()}", piece.declaration())
  }

  contact = Region(outline).contact(line) else panic("the line reaches inside the piece")
  Clip { line, inside: contact.interval }
}

// Whether the feature has more than one point of it.
pub fn Clip.is_cut_by(self, feature: Region) -> Bool {
  contact = feature.contact(@line) else return false
  contact.interval.shared_with(@inside).has_length()
}

pub fn Clip.from(self) -> Place { border.place_on(@line, @inside.start) }

pub fn Clip.to(self) -> Place { border.place_on(@line, @inside.end) }

// The scale has to make both ends whole.
pub fn Clip.scaled(self, scale: Integer) -> Segment {
  Segment { from: @from().scaled(scale), to: @to().scaled(scale) }
}
