// Where a cutout or a slit may lie: clear of its piece's creases, and at least partly inside it.
import ./clip { Clip, are_clips_of }
import ./design { Design, Feature, Piece }
import ./fault { Fault }
import ./fraction { Fraction }
import ./geometry { Segment }
import ./origin { Origin }
import ./outline { Outline }
import ./region { Region, encloses }
import ./sheet { Sheet }

// Whether the feature has at most one point of each of its piece's creases.
pub spec fn spares_creases(position: Int, design: Design, sheet: Sheet) -> Bool {
  feature = design.features.get(position) else return false
  outline = sheet.features.get(position) else return false
  every i, crease in design.creases {
    (crease.first.piece != feature.piece and crease.second.piece != feature.piece)
      or (i < sheet.folds.size and only_touches(outline, sheet.folds[i]))
  }
}

spec fn only_touches(outline: Outline, fold: Segment) -> Bool {
  every a: Fraction {
    every b: Fraction {
      not (a.is_below(b)
        and encloses(outline.corners, fold, a)
        and encloses(outline.corners, fold, b))
    }
  }
}

// Whether the feature has at most one point of each of its piece's scores, within that piece.
pub spec fn spares_scores(position: Int, design: Design, sheet: Sheet) -> Bool {
  feature = design.features.get(position) else return false
  outline = sheet.features.get(position) else return false
  piece = sheet.outlines.get(feature.piece) else return false
  every i, score in design.scores {
    score.piece != feature.piece
      or (i < sheet.scores.size and only_touches_within(outline, sheet.scores[i], piece))
  }
}

spec fn only_touches_within(outline: Outline, line: Segment, piece: Outline) -> Bool {
  every a: Fraction {
    every b: Fraction {
      not (a.is_below(b)
        and encloses(outline.corners, line, a)
        and encloses(outline.corners, line, b)
        and encloses(piece.corners, line, a)
        and encloses(piece.corners, line, b))
    }
  }
}

spec fn is_region_of(region: Region, position: Int, sheet: Sheet) -> Bool {
  outline = sheet.features.get(position) else return false
  every line: Segment {
    every along: Fraction {
      region.holds(line, along) == encloses(outline.corners, line, along)
    }
  }
}

// Each feature gets every check before the next, so it's the first faulty one that's reported.
pub fn check_features(clips: [Clip], design: Design, sheet: Sheet) {
  proved require are_clips_of(clips, design, sheet)
  claim if succeeds {
    every i in 0..design.features.size {
      spares_creases(i, design, sheet) and spares_scores(i, design, sheet)
    }
  }

  for i, feature in design.features {
    (region, piece_outline) = (Region(sheet.features[i]), sheet.outlines[feature.piece])
    refuse_spoiled_creases(i, region, design, sheet)
    refuse_spoiled_scores(i, region, clips, design, sheet)
    refuse_outside_piece(feature, region.outline, design.pieces[feature.piece], piece_outline)
  }
}

// Here and below, `position` is in the design's features.
fn refuse_spoiled_creases(position: Size, region: Region, design: Design, sheet: Sheet) {
  proved require is_region_of(region, position, sheet)
  claim if succeeds { spares_creases(position, design, sheet) }

  proof fraction.are_ordered()
  feature = design.features[position]
  for i, crease in design.creases {
    if crease.first.piece != feature.piece and crease.second.piece != feature.piece { continue }
    contact = region.contact(sheet.folds[i]) else continue
    if contact.interval.has_length() {
      fail spoiled_crease(feature, design.pieces[feature.piece], crease.origin)
    }
  }
}

fn refuse_spoiled_scores(
  position: Size,
  region: Region,
  clips: [Clip],
  design: Design,
  sheet: Sheet,
) {
  proved require is_region_of(region, position, sheet), are_clips_of(clips, design, sheet)
  proved require design.features.get(position) is some(own) and own.piece < sheet.outlines.size
  claim if succeeds { spares_scores(position, design, sheet) }

  feature = design.features[position]
  for i, score in design.scores {
    if score.piece == feature.piece and clips[i].is_cut_by(region) {
      fail spoiled_crease(feature, design.pieces[feature.piece], score.origin)
    }
  }
}

fn spoiled_crease(feature: Feature, piece: Piece, crease: Origin) -> Fault {
  message = "this {feature.noun()} would cut away part of a crease of {piece.title()}"
  feature.origin.fault(message, crease.notes("the crease is declared here"))
}

fn refuse_outside_piece(feature: Feature, outline: Outline, piece: Piece, piece_outline: Outline) {
  if outline.is_clear_of(piece_outline) {
    message = "this {feature.noun()} never reaches inside {piece.title()}"
    fail feature.origin.fault(message, piece.declaration())
  }
}
