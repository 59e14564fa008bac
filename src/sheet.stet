// A carton laid flat, with no piece on top of another. Only a Sheet can be made into a Blank.
import ./design { Design }
import ./geometry { Fold, Segment }
import ./grid { Grid }
import ./layout { Layout }
import ./outline { Outline, lie_apart }
import ./step as steps { Step }

// Each list is in the design's order. The outlines are of whole pieces, before anything is cut out,
// and the scores are as declared, so they may run beyond their pieces.
pub type Sheet {
  pub readonly grid: Grid,
  pub readonly outlines: List<Outline>,
  pub readonly folds: List<Fold>,
  pub readonly scores: List<Segment>,
  pub readonly features: List<Outline>,
}
  claim none_overlap(@outlines)
  claim every step: Step { step.times_on(@folds) <= 1 }
  claim none_repeat(@folds)

pub spec fn none_repeat(folds: [Fold]) -> Bool {
  every later in 0..folds.size {
    every earlier in 0..later { not folds[earlier].runs_along(folds[later]) }
  }
}

spec fn none_overlap(outlines: [Outline]) -> Bool {
  every later in 0..outlines.size {
    every earlier in 0..later { are_apart(outlines[earlier], outlines[later]) }
  }
}

spec fn are_apart(a: Outline, b: Outline) -> Bool {
  lie_apart(a.corners, b.corners) or lie_apart(b.corners, a.corners)
}

spec fn Sheet.layout(self) -> Layout {
  Layout {
    outlines: @outlines.map(outline => outline.corners),
    folds: @folds,
    scores: @scores,
    features: @features.map(outline => outline.corners),
  }
}

pub fn Sheet.new(design: Design, grid: Grid) -> Sheet {
  proved require design.fits(grid)
  claim if succeeds { result.grid == grid and result.layout().is_of(design, grid) }

  // No crease is scored in the waste, across a piece's face, or between edges that don't match.
  claim if succeeds {
    every i, crease in design.creases {
      result.layout().joins(crease, result.folds[i], design, grid)
    }
  } by {
    result.layout().holds_together(design, grid, i)
  }

  unfolded = layout.unfold(design, grid)
  outlines = unfolded.outlines.map(corners => Outline(corners))
  if find_overlap(outlines) is some((earlier, later)) {
    (under, over) = (design.pieces[earlier], design.pieces[later])
    message = "{over.title()} overlaps {under.title()} when the carton is laid flat"
    fail over.origin.fault(message, under.declaration())
  }

  refuse_repeated_creases(design, unfolded.folds)
  features = unfolded.features.map(corners => Outline(corners))
  Sheet { grid, outlines, folds: unfolded.folds, scores: unfolded.scores, features }
}

// A line that's scored twice may crack.
fn refuse_repeated_creases(design: Design, folds: [Fold]) {
  claim if succeeds { none_repeat(folds) }
  claim if succeeds {
    every step: Step { step.times_on(folds) <= 1 }
  }

  for later, fold in folds {
    prove every step: Step {
      every other in folds {
        if step.is_on(other) and step.is_on(fold) { other.runs_along(fold) }
      }
    } by {
      step.follows_axis(fold.from, fold.to)
    }

    earlier = folds[..later].find_where(other => other.runs_along(fold)) else continue
    (first, second) = (design.creases[earlier], design.creases[later])
    notes = first.origin.notes("that one is declared here")
    fail second.origin.fault_with_uses_last("this crease runs along another one", notes)
  }
}

fn find_overlap(outlines: [Outline]) -> (Size, Size)? {
  claim if result is none { none_overlap(outlines) }

  for later in 0..outlines.size {
    for earlier in 0..later {
      if not outlines[earlier].is_clear_of(outlines[later]) { return (earlier, later) }
    }
  }

  none
}
