// What follows from a layout's being of its design.
part of layout

pub proof fn Layout.holds_together(self, design: Design, grid: Grid, at: Int) {
  require design.fits(grid), @is_of(design, grid), 0 <= at < design.creases.size
  claim at < @folds.size and @joins(design.creases[at], @folds[at], design, grid)

  (crease, fold) = (design.creases[at], @folds[at])
  prove every placements: List<Placement> {
    if @follows(design, placements, grid) { @joins(crease, fold, design, grid) }
  } by {
    (a, b) = (crease.first.piece, crease.second.piece)
    lies_on_outline(fold, crease.first, design.pieces[a], placements[a], @outlines[a], grid)
    lies_on_outline(
      fold.reversed(),
      crease.second,
      design.pieces[b],
      placements[b],
      @outlines[b],
      grid,
    )
    if a == b {
      never_faces_itself(crease, design.pieces[a], placements[a], grid)
    }
  }
}

proof fn lies_on_outline(
  fold: Segment,
  edge: Edge,
  piece: Piece,
  placement: Placement,
  corners: [Point],
  grid: Grid,
) {
  require edge.fits(grid), edge.length(piece, grid) > 0, placement.lays(piece, corners, grid)
  require fold.span() == placement.moved(edge.span(piece, grid))
  claim fold.span().length() == edge.length(piece, grid)
  claim every step: Step {
    if step.is_on(fold) { step.is_around(corners) }
  }

  grid.keeps_sign(edge.inset.0)
  side = placement.moved(piece.side_span(edge.side, grid))
  prove side.is_edge_of(corners)
  prove is_part_of(fold.span(), side)
  prove every step: Step {
    if step.is_on(fold) { step.is_around(corners) }
  } by {
    step.follows_axis(fold.from, fold.to)
  }
}

// Whether both are level or upright, and the first is within the second.
spec fn is_part_of(part: Span, whole: Span) -> Bool {
  (whole.from.x == whole.to.x or whole.from.y == whole.to.y)
    and is_within(part.from, whole)
    and is_within(part.to, whole)
}

spec fn is_within(spot: Spot, box: Span) -> Bool {
  min(box.from.x, box.to.x) <= spot.x <= max(box.from.x, box.to.x)
    and min(box.from.y, box.to.y) <= spot.y <= max(box.from.y, box.to.y)
}

proof fn never_faces_itself(crease: Crease, piece: Piece, placement: Placement, grid: Grid) {
  require piece.fits(grid),
    crease.first.length(piece, grid) > 0,
    crease.second.length(piece, grid) > 0
  claim placement.moved(crease.first.span(piece, grid))
    != placement.moved(crease.second.span(piece, grid)).reversed()

  piece.width.is_positive(grid)
}
