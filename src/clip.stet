// Trims each score to its piece's outline, and refuses one that misses the piece or repeats
// another. Every piece is convex, so one straight stretch is left.
part proofs/clip

import big { Integer }
import ./border { Place }
import ./design { Design }
import ./fraction { Fraction }
import ./geometry { Point, Segment }
import ./outline { Outline }
import ./region { Interval, Region, encloses }
import ./sheet { Sheet }
import ./step as steps { Step }
import ./track { Tracked }

// `line` is the whole score on the sheet, and `inside` is the part of it that's on its piece.
pub data Clip { line: Segment, inside: Interval }

// Whether it has just those points of the score that are within its piece's outline, and some.
pub spec fn Clip.is_of(self, position: Int, design: Design, sheet: Sheet) -> Bool {
  score = design.scores.get(position) else return false
  outline = sheet.outlines.get(score.piece) else return false
  sheet.scores.get(position) == @line
    and not @inside.end.is_below(@inside.start)
    and every along: Fraction {
      @inside.has(along) == encloses(outline.corners, @line, along)
    }
}

// Whether the segment leads from its first point to its last, where each step is `scale` steps.
pub spec fn Clip.is_drawn_as(self, segment: Segment, scale: Integer) -> Bool {
  is_at(segment.from, @line, @inside.start, scale) and is_at(segment.to, @line, @inside.end, scale)
}

// Whether the point is this far along the line, once that's scaled.
spec fn is_at(point: Point, line: Segment, along: Fraction, scale: Integer) -> Bool {
  opaque
  (from, to) = (line.from.spot().times(scale.value()), line.to.spot().times(scale.value()))
  (point.x.value() - from.x) * along.bottom() == (to.x - from.x) * along.top()
    and (point.y.value() - from.y) * along.bottom() == (to.y - from.y) * along.top()
}

// `position` is in the design's scores.
pub fn Clip.new(position: Size, design: Design, sheet: Sheet) -> Clip {
  claim if succeeds { result.is_of(position, design, sheet) }

  (score, line) = (design.scores[position], sheet.scores[position])
  (piece, outline) = (design.pieces[score.piece], sheet.outlines[score.piece])
  if Outline([line.from, line.to]).is_clear_of(outline) {
    message = "this crease never reaches inside {piece.title()}"
    fail score.origin.fault(message, piece.declaration())
  }

  contact = Region(outline).contact(line) else panic("the line reaches inside the piece")
  Clip { line, inside: contact.interval }
}

spec fn Clip.meets(self, feature: Region, along: Fraction) -> Bool {
  @inside.has(along) and feature.holds(@line, along)
}

// Whether the feature has more than one point of it.
pub fn Clip.is_cut_by(self, feature: Region) -> Bool {
  claim every a: Fraction {
    every b: Fraction {
      if a.is_below(b) and @meets(feature, a) and @meets(feature, b) { result }
    }
  }

  proof fraction.are_ordered()
  contact = feature.contact(@line) else return false
  contact.interval.shared_with(@inside).has_length()
}

pub fn Clip.from(self) -> Place { border.place_on(@line, @inside.start) }

pub fn Clip.to(self) -> Place { border.place_on(@line, @inside.end) }

// The scale has to make both ends whole.
pub fn Clip.scaled(self, scale: Integer) -> Segment {
  claim @is_drawn_as(result, scale)

  Segment { from: point_on(@line, @inside.start, scale), to: point_on(@line, @inside.end, scale) }
}

fn point_on(line: Segment, along: Fraction, scale: Integer) -> Point {
  claim is_at(result, line, along, scale)

  place = border.place_on(line, along)
  point = place.scaled(scale)
  proof stays_along(point.x, place.x, line.from.x.value(), line.to.x.value(), along, scale.value())
  proof stays_along(point.y, place.y, line.from.y.value(), line.to.y.value(), along, scale.value())
  point
}

pub spec fn are_clips_of(clips: [Clip], design: Design, sheet: Sheet) -> Bool {
  clips.size == design.scores.size and every i, clip in clips { clip.is_of(i, design, sheet) }
}

pub fn clip_all(design: Design, sheet: Sheet) -> List<Clip> {
  claim if succeeds { are_clips_of(result, design, sheet) }

  var clips = List<Clip>()
  for i in 0..design.scores.size { clips.push(Clip(i, design, sheet)) }
  clips
}

// The scores have been trimmed, so it doesn't matter where they ran beyond their pieces.
pub fn refuse_repeated_scores(design: Design, scores: [Segment]) {
  claim if succeeds {
    every step: Step { step.times_on(scores) <= 1 }
  }

  lines = scores.map(score => Tracked(score))
  for later, line in lines {
    invariant every step: Step { step.times_on(scores[..later]) <= 1 }

    earlier = lines[..later].find_where(other => other.runs_along(line)) else continue
    notes = design.scores[earlier].origin.notes("that one is declared here")
    fail design.scores[later].origin.fault("this crease runs along another one", notes)
  }
}
