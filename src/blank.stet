// A sheet with its features cut out and its scores trimmed, all on one finer grid. This takes it
// through those steps, and each may refuse it. Only a Blank can be drawn.
part proofs/blank

import big { Integer }
import ./board as carving { Board, carve_all, goes_around, has_features }
import ./clearance { spares_creases, spares_scores }
import ./clip { Clip, clip_all, refuse_repeated_scores }
import ./design { Design }
import ./fine_grid { FineGrid }
import ./geometry { Fold, Point, Segment, is_scaled }
import ./sheet { Sheet, none_repeat }
import ./step as steps { Step }

// Every point is in steps of `grid`.
// `borders` has the lines around each piece's board, including its slits and its folds.
// `inner_points` has the ends of those lines that never lead to a piece's outline.
// `scores` has the part of each score that's on its piece.
pub type Blank {
  pub readonly grid: FineGrid,
  pub readonly borders: List<List<Segment>>,
  pub readonly folds: List<Fold>,
  pub readonly scores: List<Segment>,
  pub readonly inner_points: Set<Point>,
}
  claim every step: Step { step.times_on(@folds) <= 1 }
  claim every step: Step { step.times_on(@scores) <= 1 }

pub fn Blank.new(design: Design, sheet: Sheet) -> Blank {
  claim if succeeds { result.grid.coarse == sheet.grid }
  claim if succeeds {
    result.folds.size == sheet.folds.size
      and every i, fold in sheet.folds { is_scaled(result.folds[i], fold, result.grid.scale) }
  }

  // Each score is the part of its line that's within its piece's outline, and runs the same way.
  claim if succeeds {
    result.scores.size == design.scores.size and every i, score in result.scores {
      any clip: Clip {
        clip.is_of(i, design, sheet) and clip.is_drawn_as(score, result.grid.scale)
      }
    }
  }

  // A piece that has no features keeps its whole outline.
  claim if succeeds {
    result.borders.size == design.pieces.size and every piece in 0..design.pieces.size {
      has_features(piece, design)
        or (piece < sheet.outlines.size
          and goes_around(result.borders[piece], sheet.outlines[piece].corners, result.grid.scale))
    }
  }

  // Every crease is whole.
  claim if succeeds {
    every i in 0..design.features.size {
      spares_creases(i, design, sheet) and spares_scores(i, design, sheet)
    }
  }

  clips = clip_all(design, sheet)
  clearance.check_features(clips, design, sheet)

  boards = carve_all(design, sheet)
  grid = FineGrid.fitting(sheet.grid, boards, clips)
  scores = clips.map(clip => clip.scaled(grid.scale))
  refuse_repeated_scores(design, scores)

  Blank {
    grid,
    borders: all_borders(boards, sheet, grid.scale),
    folds: scaled_folds(sheet, grid.scale),
    scores,
    inner_points: Set.of(boards.flat_map(board => board.inner_points(grid.scale))),
  }
}

fn all_borders(boards: [Board], sheet: Sheet, scale: Integer) -> List<List<Segment>> {
  claim result.size == boards.size
  claim every i, board in boards {
    if board is :whole {
      i < sheet.outlines.size and goes_around(result[i], sheet.outlines[i].corners, scale)
    }
  }

  var borders = List<List<Segment>>()
  for i, board in boards { borders.push(board.border(sheet.outlines[i], scale)) }
  borders
}

fn scaled_folds(sheet: Sheet, scale: Integer) -> List<Fold> {
  proved require scale.value() > 0
  claim result.size == sheet.folds.size
  claim every i, fold in sheet.folds { is_scaled(result[i], fold, scale) }
  claim every step: Step { step.times_on(result) <= 1 } by {
    stay_apart(step, result, sheet.folds, scale)
  }

  // allow(slow-guard): it's two comparisons for each crease.
  sheet.folds.map(fold => fold.scaled(scale))
}
