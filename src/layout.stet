// Unfolds a carton: the first panel stays put, and each crease lays its other piece beside it.
part proofs/layout

import ./design { Crease, Design, Edge, Piece }
import ./fault { Fault }
import ./geometry { Fold, Point, Segment, Span, Spot, Turn }
import ./grid { Grid }
import ./joint { Hinge, Joint }
import ./shape { Shape }
import ./step as steps { Step }
import ./syntax { Side }

// There's an outline for each of the design's pieces, a fold for each of its creases, a line for
// each of its scores, and the corners of each of its features.
pub data Layout {
  outlines: List<List<Point>>,
  folds: List<Fold>,
  scores: List<Segment>,
  features: List<List<Point>>,
}

// A piece is turned about its own origin, and then shifted.
data Placement { turn: Turn, shift: Point }

fn Placement.point(self, point: Point) -> Point {
  claim result.spot() == @moved_spot(point.spot())

  point.turned(@turn).add(@shift)
}

fn Placement.segment(self, segment: Segment) -> Segment {
  Segment { from: @point(segment.from), to: @point(segment.to) }
}

spec fn Placement.moved_spot(self, spot: Spot) -> Spot {
  (x, y) = (@shift.x.value(), @shift.y.value())
  match @turn {
    0 => Spot { x: x + spot.x, y: y + spot.y }
    1 => Spot { x: x - spot.y, y: y + spot.x }
    2 => Spot { x: x - spot.x, y: y - spot.y }
    else => Spot { x: x + spot.y, y: y - spot.x }
  }
}

spec fn Placement.moved(self, span: Span) -> Span {
  Span { from: @moved_spot(span.from), to: @moved_spot(span.to) }
}

// Whether each straight side of the piece, at its declared size, is moved onto an edge of the
// outline.
spec fn Placement.lays(self, piece: Piece, corners: [Point], grid: Grid) -> Bool {
  every side: Side {
    piece.side_length(side, grid) == 0 or @moved(piece.side_span(side, grid)).is_edge_of(corners)
  }
}

// Whether the span is where the edge's declared hinge is moved to.
spec fn is_hinge(
  span: Span,
  edge: Edge,
  design: Design,
  placements: [Placement],
  grid: Grid,
) -> Bool {
  edge.piece < min(design.pieces.size, placements.size)
    and design.edge_length(edge, grid) > 0
    and span == placements[edge.piece].moved(edge.span(design.pieces[edge.piece], grid))
}

// Whether each line is where its score's declared points are moved to, along with their piece.
spec fn are_laid(lines: [Segment], design: Design, placements: [Placement], grid: Grid) -> Bool {
  lines.size == design.scores.size and every i, score in design.scores {
    score.piece < placements.size
      and lines[i].span() == placements[score.piece].moved(score.span(grid))
  }
}

spec fn Layout.follows(self, design: Design, placements: [Placement], grid: Grid) -> Bool {
  @outlines.size == design.pieces.size == placements.size
    and @folds.size == design.creases.size
    and (every i, piece in design.pieces { placements[i].lays(piece, @outlines[i], grid) })
    and are_laid(@scores, design, placements, grid)
    and every i, crease in design.creases {
      is_hinge(@folds[i].span(), crease.first, design, placements, grid)
        and is_hinge(@folds[i].span().reversed(), crease.second, design, placements, grid)
    }
}

// Whether the pieces can be turned and shifted so that each lies in its outline, its scores go with
// it, and each fold is both of its crease's hinges.
pub spec fn Layout.is_of(self, design: Design, grid: Grid) -> Bool {
  any placements: List<Placement> { @follows(design, placements, grid) }
}

// Whether the fold is as long as both of the crease's edges are declared to be, and all of it lies
// on the outlines of two different pieces, which are the ones that the crease names.
pub spec fn Layout.joins(self, crease: Crease, fold: Fold, design: Design, grid: Grid) -> Bool {
  (first, second) = (crease.first.piece, crease.second.piece)
  first != second
    and max(first, second) < @outlines.size
    and 0 < fold.span().length() == design.edge_length(crease.first, grid)
    and fold.span().length() == design.edge_length(crease.second, grid)
    and every step: Step {
      if step.is_on(fold) {
        step.is_around(@outlines[first]) and step.is_around(@outlines[second])
      }
    }
}

fn Placement.outline(self, piece: Piece, grid: Grid) -> List<Point> {
  proved require piece.fits(grid)
  claim @lays(piece, result, grid)

  corners = Shape(piece, grid).corners()
  placed = corners.map(corner => @point(corner))
  prove every span: Span {
    if span.is_edge_of(corners) { @moved(span).is_edge_of(placed) }
  }

  placed
}

pub fn unfold(design: Design, grid: Grid) -> Layout {
  proved require design.fits(grid)
  claim if succeeds { result.is_of(design, grid) }

  joints = design.creases.map(crease => Joint(crease, design, grid))
  placements = place_pieces(design, joints)

  var folds = List<Fold>()
  for i, joint in joints {
    invariant folds.size == i
    invariant every k in 0..i {
      joints[k].first.piece < placements.size
        and joints[k].second.piece < placements.size
        and folds[k].span() == placements[joints[k].first.piece].moved(joints[k].first.line.span())
        and folds[k].span().reversed()
          == placements[joints[k].second.piece].moved(joints[k].second.line.span())
    }

    // Where creases form a loop, the last one finds both of its pieces already placed.
    fold = placements[joint.first.piece].segment(joint.first.line)
    facing = placements[joint.second.piece].segment(joint.second.line)
    if fold != facing.reversed() { fail edges_apart(design.creases[i], design) }
    folds.push(fold)
  }

  var outlines = List<List<Point>>()
  for i, piece in design.pieces {
    invariant outlines.size == i
    invariant every k in 0..i {
      k < placements.size and placements[k].lays(design.pieces[k], outlines[k], grid)
    }

    outlines.push(placements[i].outline(piece, grid))
  }

  scores = lay_scores(design, placements, grid)
  features = design.features.map(feature => {
    shape.feature_corners(feature.form, grid).map(corner => placements[feature.piece].point(corner))
  })

  layout = Layout { outlines, folds, scores, features }
  prove layout.follows(design, placements, grid)
  layout
}

fn lay_scores(design: Design, placements: [Placement], grid: Grid) -> List<Segment> {
  proved require design.fits(grid)
  claim are_laid(result, design, placements, grid)

  design.scores.map(score => {
    line = Segment { from: shape.point_at(score.from, grid), to: shape.point_at(score.to, grid) }
    placements[score.piece].segment(line)
  })
}

fn place_pieces(design: Design, joints: [Joint]) -> List<Placement> {
  claim if succeeds { result.size == design.pieces.size }

  anchor = design.pieces.find_where(piece => piece.kind is :panel)
    else fail Fault { at: 0, message: "a carton needs at least one panel" }

  var placements = List.filled<Placement?>(design.pieces.size, none)
  placements[anchor] = Placement { turn: 0, shift: Point.of(0, 0) }

  // The creases are taken in the order that they're written, as far as they can be. So of those in
  // a loop, it's the last that gets the blame if the loop doesn't close.
  var joints_of = List.filled(design.pieces.size, List<Size>())
  for i, joint in joints {
    joints_of[joint.first.piece].push(i)
    joints_of[joint.second.piece].push(i)
  }

  var reached = Heap<Size>()
  for i in joints_of[anchor] { reached.push(i, (a, b) => a < b) }
  while reached.pop((a, b) => a < b) is some(next) {
    joint = joints[next]
    for (held, free) in [(joint.first, joint.second), (joint.second, joint.first)] {
      if placements[held.piece] is some(placement) and placements[free.piece] is none {
        placements[free.piece] = place_against(placement, held, free)
        for i in joints_of[free.piece] { reached.push(i, (a, b) => a < b) }
      }
    }
  }

  var placed = List<Placement>()
  for i, placement in placements {
    placed.push(placement else fail loose_piece(i, anchor, design))
  }

  placed
}

// Both hinges run counterclockwise around their own pieces, so they meet in opposite directions.
fn place_against(placement: Placement, held: Hinge, free: Hinge) -> Placement {
  turn = (placement.turn + Int(held.side) + 2 - Int(free.side)).floor_mod(4)
  Placement { turn, shift: placement.point(held.line.to).sub(free.line.from.turned(turn)) }
}

fn loose_piece(loose: Size, anchor: Size, design: Design) -> Fault {
  (piece, first) = (design.pieces[loose], design.pieces[anchor])
  message = "no creases join {piece.title()} to {first.title()}, so it would fall out"
  piece.origin.fault(message, first.declaration())
}

fn edges_apart(crease: Crease, design: Design) -> Fault {
  (first, second) = (design.pieces[crease.first.piece], design.pieces[crease.second.piece])
  if crease.first.piece == crease.second.piece {
    message = "this crease joins {first.title()} to itself"
    return crease.origin.fault_with_uses_last(message, first.declaration())
  }

  edges = "{design.edge_name(crease.first)} and {design.edge_name(crease.second)}"
  message = "{edges} can't fold together, since other creases lay them in different places"
  crease.origin.fault_with_uses_last(message, first.declaration() + second.declaration())
}
