// Decides where the knife goes: along every edge of every piece, except where there's a crease.
import big { Integer }
import ./fraction
import ./geometry { Fold, Point, Segment }
import ./sheet { Sheet }
import ./step as steps { Step }

pub type Drawing { pub readonly cuts: List<Segment>, pub readonly creases: List<Fold> }
  // No part of a crease is ever cut.
  claim every step: Step { not (step.is_on_any(@cuts) and step.is_on_any(@creases)) }

pub fn Drawing.new(sheet: Sheet) -> Drawing {
  claim result.creases == sheet.folds

  edges = merge(sheet.outlines.flat_map(outline => outline.edges()))
  Drawing { cuts: all_without(edges, sheet.folds), creases: sheet.folds }
}

// The points where normal.dot(point) == limit. It's in lowest terms, so a line has only one Track.
data Track { normal: Point, limit: Integer }

fn Track.through(segment: Segment) -> Track {
  Point { x, y } = segment.to.sub(segment.from).turned(1)
  common = x.magnitude.gcd(y.magnitude).to_integer()
  normal = Point { x: fraction.divide_exactly(x, common), y: fraction.divide_exactly(y, common) }
  Track { normal, limit: normal.dot(segment.from) }
}

// Joins edges that run along each other, so that the slit between touching pieces is cut once.
fn merge(edges: [Segment]) -> List<Segment> {
  var tracks = Map<Track, List<Segment>>()
  for edge in edges {
    forward = edge.forward()
    tracks.get_or_insert(Track.through(forward), []).push(forward)
  }

  var merged = List<Segment>()
  for _, edit segments in tracks {
    segments.sort_with((a, b) => a.from.is_before(b.from))
    var run = segments[0]
    for segment in segments[1..] {
      if run.to.is_before(segment.from) {
        merged.push(replace(edit run, segment))
      } else if run.to.is_before(segment.to) {
        run.to = segment.to
      }
    }

    merged.push(run)
  }

  merged
}

fn all_without(edges: [Segment], folds: [Fold]) -> List<Segment> {
  claim every step: Step {
    step.is_on_any(result) == (step.is_on_any(edges) and not step.is_on_any(folds))
  }

  var cuts = copy edges
  for fold in folds { cuts = without(cuts, fold) }

  cuts
}

fn without(take cuts: List<Segment>, fold: Fold) -> List<Segment> {
  claim every step: Step {
    step.is_on_any(result) == (step.is_on_any(old cuts) and not step.is_on(fold))
  }

  var kept = List<Segment>()
  for i, cut in take cuts {
    invariant every step: Step {
      step.is_on_any(kept) == (step.is_on_any((old cuts)[..i]) and not step.is_on(fold))
    }

    prove every step: Step {
      if step.is_on(cut) and step.is_on(fold) { cut.runs_along(fold) }
    } by {
      step.follows_axis(fold.from, fold.to)
    }

    if cut.runs_along(fold) { kept.append(leftovers(cut, fold)) } else { kept.push(cut) }
  }

  kept
}

// Returns what's left of a cut at either end of a fold that it runs along.
fn leftovers(cut: Segment, fold: Fold) -> List<Segment> {
  proved require cut.runs_along(fold)
  claim every step: Step {
    step.is_on_any(result) == (step.is_on(cut) and not step.is_on(fold))
  }

  (whole, gap) = (cut.forward(), fold.forward())
  prove every step: Step {
    (step.is_between(whole.from, gap.from) and whole.from.is_before(gap.from)
        or step.is_between(gap.to, whole.to) and gap.to.is_before(whole.to))
      == (step.is_on(cut) and not step.is_on(fold))
  } by {
    step.follows_axis(cut.from, cut.to)
    step.follows_axis(whole.from, gap.from)
    step.follows_axis(gap.to, whole.to)
  }

  var ends = List<Segment>()
  if whole.from.is_before(gap.from) { ends.push(Segment { from: whole.from, to: gap.from }) }
  if gap.to.is_before(whole.to) { ends.push(Segment { from: gap.to, to: whole.to }) }
  ends
}
