// Decides where the knife goes: along the border of all the board, except where there's a crease.
import ./blank { Blank }
import ./fine_grid { FineGrid }
import ./geometry { Fold, Point, Segment }
import ./step as steps { Step }
import ./track as straight { Track, Tracked }

// All but the cuts are the blank's. The folds and the scores together are the SVG's creases.
pub type Drawing {
  pub readonly cuts: List<Segment>,
  pub readonly folds: List<Fold>,
  pub readonly scores: List<Segment>,
  pub readonly grid: FineGrid,
  pub readonly inner_points: Set<Point>,
}
  // No part of a crease is ever cut.
  claim every step: Step { not (step.is_on_any(@cuts) and step.is_on_any(@folds)) }
  claim every step: Step { not (step.is_on_any(@cuts) and step.is_on_any(@scores)) }
  // Nothing is cut twice, or scored twice.
  claim every step: Step {
    step.times_on(@cuts) <= 1 and step.times_on(@folds) + step.times_on(@scores) <= 1
  }

pub fn Drawing.new(blank: Blank) -> Drawing {
  claim result.folds == blank.folds and result.scores == blank.scores and result.grid == blank.grid

  // Every border that isn't a crease is cut, and nothing else is.
  claim every step: Step {
    step.is_on_any(result.cuts)
      == (is_on_a_border(step, blank.borders) and not step.is_on_any(blank.folds))
  }

  cuts = all_without(merge(all_edges(blank.borders)), blank.folds)

  // A score is inside its piece and clear of the features, but tracing the borders isn't proved.
  if any_run_along(cuts, blank.scores) or any_run_along(blank.folds, blank.scores) {
    panic("no score runs along a border")
  }

  Drawing {
    cuts,
    folds: blank.folds,
    scores: blank.scores,
    grid: blank.grid,
    inner_points: blank.inner_points,
  }
}

spec fn is_on_a_border(step: Step, borders: [List<Segment>]) -> Bool {
  any border in borders { step.is_on_any(border) }
}

pub fn any_run_along(lines: [Segment], scores: [Segment]) -> Bool {
  claim every step: Step {
    if step.is_on_any(lines) and step.is_on_any(scores) { result }
  }

  if scores.is_empty() { return false }

  scored = scores.map(score => Tracked(score))
  for line in lines {
    tracked = Tracked(line)
    if scored.any(score => score.runs_along(tracked)) { return true }
  }

  false
}

fn all_edges(borders: [List<Segment>]) -> List<Segment> {
  claim every step: Step { step.is_on_any(result) == is_on_a_border(step, borders) }

  borders.flat_map(border => border)
}

// Joins edges that run along each other, so that touching pieces are parted by one cut.
fn merge(edges: [Segment]) -> List<Segment> {
  claim every step: Step { step.is_on_any(result) == step.is_on_any(edges) }
  claim every step: Step { step.times_on(result) <= 1 }

  var tracks = Map<Track, List<Segment>>()
  for i, edge in edges {
    invariant every track, segments in tracks { track.carries_all(segments) }
    invariant every step: Step {
      step.is_on_any(edges[..i]) == any _, segments in tracks { step.is_on_any(segments) }
    }

    forward = edge.forward()
    tracks.get_or_insert(Track.through(forward), []).push(forward)
  }

  var merged = List<Segment>()
  for track, segments in tracks {
    invariant every step: Step {
      step.is_on_any(merged)
        == any done, group in tracks { not _rest.has(done) and step.is_on_any(group) }
    }

    invariant every step: Step { step.times_on(merged) <= 1 }

    prove every step: Step {
      every other, group in tracks {
        if step.is_on_any(segments) and step.is_on_any(group) { other == track }
      }
    } by {
      straight.share_no_step(step, track, segments, other, group)
    }

    merged.append(track.join(segments))
  }

  merged
}

fn all_without(edges: [Segment], folds: [Fold]) -> List<Segment> {
  claim every step: Step {
    step.is_on_any(result) == (step.is_on_any(edges) and not step.is_on_any(folds))
  }

  claim every step: Step { step.times_on(result) <= step.times_on(edges) }

  var cuts = copy edges
  for fold in folds { cuts = without(cuts, fold) }

  cuts
}

fn without(take cuts: List<Segment>, fold: Fold) -> List<Segment> {
  claim every step: Step {
    step.is_on_any(result) == (step.is_on_any(old cuts) and not step.is_on(fold))
  }

  claim every step: Step { step.times_on(result) <= step.times_on(old cuts) }

  var kept = List<Segment>()
  for i, cut in take cuts {
    // What's kept is the cuts so far, less the fold.
    invariant every step: Step {
      step.is_on_any(kept) == (step.is_on_any((old cuts)[..i]) and not step.is_on(fold))
    }

    invariant every step: Step { step.times_on(kept) <= step.times_on((old cuts)[..i]) }

    prove every step: Step {
      if step.is_on(cut) and step.is_on(fold) { cut.runs_along(fold) }
    } by {
      step.follows_axis(fold.from, fold.to)
    }

    if cut.runs_along(fold) { kept.append(leftovers(cut, fold)) } else { kept.push(cut) }
  }

  kept
}

// Returns what's left of a cut at either end of a fold that it runs along.
fn leftovers(cut: Segment, fold: Fold) -> List<Segment> {
  proved require cut.runs_along(fold)
  claim every step: Step {
    step.is_on_any(result) == (step.is_on(cut) and not step.is_on(fold))
  }

  claim every step: Step { step.times_on(result) <= 1 }

  (whole, gap) = (cut.forward(), fold.forward())
  prove every step: Step {
    (step.is_between(whole.from, gap.from) and whole.from.is_before(gap.from)
        or step.is_between(gap.to, whole.to) and gap.to.is_before(whole.to))
      == (step.is_on(cut) and not step.is_on(fold))
  } by {
    step.follows_axis(cut.from, cut.to)
    step.follows_axis(whole.from, gap.from)
    step.follows_axis(gap.to, whole.to)
  }

  var ends = List<Segment>()
  if whole.from.is_before(gap.from) { ends.push(Segment { from: whole.from, to: gap.from }) }
  if gap.to.is_before(whole.to) { ends.push(Segment { from: gap.to, to: whole.to }) }
  ends
}
