// What's left of a carton once its features are cut out. Only a Blank can be drawn.
part proofs/blank

import big { Integer }
import ./board as carving { Board, carve_all, goes_around, has_features }
import ./clearance { spares_creases, spares_scores }
import ./clip { Clip, clip_all, refuse_repeated_scores }
import ./design { Design }
import ./fraction { Fraction }
import ./geometry { Fold, Point, Segment, is_scaled }
import ./sheet { Sheet, none_repeat }
import ./step as steps { Step }

// Slanted lines may cross between the sheet's steps, so each of those is `scale` steps here.
// `borders` has the lines around each piece's board, including its slits and its folds.
// `inner_points` has the ends of those lines that never lead to a piece's outline.
// `scores` has the part of each score that's on its piece.
pub type Blank {
  pub readonly scale: Integer,
  pub readonly borders: List<List<Segment>>,
  pub readonly folds: List<Fold>,
  pub readonly scores: List<Segment>,
  pub readonly inner_points: Set<Point>,
}
  claim @scale.value() > 0
  claim every step: Step { step.times_on(@folds) <= 1 }
  claim every step: Step { step.times_on(@scores) <= 1 }

pub fn Blank.new(design: Design, sheet: Sheet) -> Blank {
  claim if succeeds {
    result.folds.size == sheet.folds.size
      and every i, fold in sheet.folds { is_scaled(result.folds[i], fold, result.scale) }
  }

  // Each score is the part of its line that's within its piece's outline, and runs the same way.
  claim if succeeds {
    result.scores.size == design.scores.size and every i, score in result.scores {
      any clip: Clip {
        clip.is_of(i, design, sheet) and clip.is_drawn_as(score, result.scale)
      }
    }
  }

  // A piece that has no features keeps its whole outline.
  claim if succeeds {
    result.borders.size == design.pieces.size and every piece in 0..design.pieces.size {
      has_features(piece, design)
        or (piece < sheet.outlines.size
          and goes_around(result.borders[piece], sheet.outlines[piece].corners, result.scale))
    }
  }

  // Every crease is whole.
  claim if succeeds {
    every i in 0..design.features.size {
      spares_creases(i, design, sheet) and spares_scores(i, design, sheet)
    }
  }

  clips = clip_all(design, sheet)
  clearance.check_features(clips, design, sheet)

  boards = carve_all(design, sheet)
  scale = common_scale(boards, clips)
  scores = clips.map(clip => clip.scaled(scale))
  refuse_repeated_scores(design, scores)

  Blank {
    scale,
    borders: all_borders(boards, sheet, scale),
    folds: scaled_folds(sheet, scale),
    scores,
    inner_points: Set.of(boards.flat_map(board => board.inner_points(scale))),
  }
}

fn all_borders(boards: [Board], sheet: Sheet, scale: Integer) -> List<List<Segment>> {
  claim result.size == boards.size
  claim every i, board in boards {
    if board is :whole {
      i < sheet.outlines.size and goes_around(result[i], sheet.outlines[i].corners, scale)
    }
  }

  var borders = List<List<Segment>>()
  for i, board in boards { borders.push(board.border(sheet.outlines[i], scale)) }
  borders
}

fn scaled_folds(sheet: Sheet, scale: Integer) -> List<Fold> {
  proved require scale.value() > 0
  claim result.size == sheet.folds.size
  claim every i, fold in sheet.folds { is_scaled(result[i], fold, scale) }
  claim every step: Step { step.times_on(result) <= 1 } by {
    stay_apart(step, result, sheet.folds, scale)
  }

  // allow(slow-guard): it's two comparisons for each crease.
  sheet.folds.map(fold => fold.scaled(scale))
}

// Returns the least number that makes every corner of a border, and end of a clip, whole.
fn common_scale(boards: [Board], clips: [Clip]) -> Integer {
  claim result.value() > 0

  var scale = Integer.from_int(1)
  for board in boards {
    :carved(loops) = board else continue
    for each_loop in loops {
      for stretch in each_loop.stretches {
        scale = common_multiple(common_multiple(scale, stretch.from.x), stretch.from.y)
      }
    }
  }

  for clip in clips {
    for end in [clip.from(), clip.to()] {
      scale = common_multiple(common_multiple(scale, end.x), end.y)
    }
  }

  scale
}

fn common_multiple(scale: Integer, coordinate: Fraction) -> Integer {
  claim if scale.value() > 0 { result.value() > 0 }

  scale.mul(Fraction.ratio(scale, coordinate.denominator).denominator)
}
