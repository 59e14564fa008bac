// What a design's declarations come to in steps of a grid, as README.md gives it. These are only
// for claims, and share nothing with the code that works the sizes out.
part of design

pub spec fn Design.fits(self, grid: Grid) -> Bool {
  (every piece in @pieces { piece.fits(grid) })
    and (every crease in @creases { crease.first.fits(grid) and crease.second.fits(grid) })
    and (every feature in @features { feature.form.fits(grid) })
    and every score in @scores { score.from.fits(grid) and score.to.fits(grid) }
}

pub spec fn Piece.fits(self, grid: Grid) -> Bool {
  @width.fits(grid)
    and @height.fits(grid)
    and trim_fits(@top_left, grid)
    and trim_fits(@top_right, grid)
}

pub spec fn Dimension.fits(self, grid: Grid) -> Bool {
  grid.fits(@nominal) and every allowance in @allowances { grid.fits(allowance.length) }
}

pub spec fn trim_fits(corner: Trim?, grid: Grid) -> Bool {
  trim = corner else return true
  grid.fits(trim.size) and (trim.style is not :round or arc.is_on_grid(grid.count(trim.size)))
}

pub spec fn Edge.fits(self, grid: Grid) -> Bool { grid.fits(@inset.0) and grid.fits(@inset.1) }

pub spec fn Form.fits(self, grid: Grid) -> Bool {
  match self {
    :cutout(low, high, radius) => low.fits(grid) and high.fits(grid) and radius_fits(radius, grid)
    :slit(from, to) => from.fits(grid) and to.fits(grid)
  }
}

pub spec fn Position.fits(self, grid: Grid) -> Bool { grid.fits(@x) and grid.fits(@y) }

pub spec fn Position.spot(self, grid: Grid) -> Spot {
  Spot { x: grid.count(@x), y: grid.count(@y) }
}

pub spec fn Score.span(self, grid: Grid) -> Span {
  Span { from: @from.spot(grid), to: @to.spot(grid) }
}

pub spec fn radius_fits(radius: Fraction, grid: Grid) -> Bool {
  grid.fits(radius) and arc.is_on_grid(grid.count(radius))
}

// The declared size, with its allowances.
pub spec fn Dimension.steps(self, grid: Grid) -> Int {
  grid.count(@nominal) + @allowances.sum(allowance => grid.count(allowance.length))
}

// How much a corner takes off the top edge.
pub spec fn trim_steps(corner: Trim?, grid: Grid) -> Int {
  if corner is some(trim) { grid.count(trim.size) } else { 0 }
}

// How high the side below a corner stays upright.
pub spec fn shoulder(corner: Trim?, height: Int, grid: Grid) -> Int {
  if corner is some(trim) and trim.style is :taper { 0 } else { height - trim_steps(corner, grid) }
}

// The length of a side's straight part: the declared size and its allowances, less the corners.
pub spec fn Piece.side_length(self, side: Side, grid: Grid) -> Int {
  match side {
    :bottom => @width.steps(grid)
    :right => shoulder(@top_right, @height.steps(grid), grid)
    :top => @width.steps(grid) - trim_steps(@top_left, grid) - trim_steps(@top_right, grid)
    :left => shoulder(@top_left, @height.steps(grid), grid)
  }
}

spec fn Piece.has_room_for_corners(self, grid: Grid) -> Bool {
  @side_length(:top, grid) >= 0
    and @side_length(:left, grid) >= 0
    and @side_length(:right, grid) >= 0
}

// Whether a piece of this size would have room for these corners, if the grid fits them all.
pub spec fn leaves_room(
  width: Dimension,
  height: Dimension,
  left: Trim?,
  right: Trim?,
  grid: Grid,
) -> Bool {
  if width.fits(grid) and height.fits(grid) and trim_fits(left, grid) and trim_fits(right, grid) {
    trim_steps(left, grid) + trim_steps(right, grid) <= width.steps(grid)
      and shoulder(left, height.steps(grid), grid) >= 0
      and shoulder(right, height.steps(grid), grid) >= 0
  } else {
    true
  }
}

// The length that folds: the side's straight part, less the insets.
pub spec fn Edge.length(self, piece: Piece, grid: Grid) -> Int {
  piece.side_length(@side, grid) - grid.count(@inset.0) - grid.count(@inset.1)
}

pub spec fn Design.edge_length(self, edge: Edge, grid: Grid) -> Int {
  if @pieces.get(edge.piece) is some(piece) { edge.length(piece, grid) } else { 0 }
}

// Where a stretch of a side lies, when the piece's bottom left corner is at the origin. `near` and
// `far` are measured from the left or the bottom end of its straight part. It runs
// counterclockwise.
pub spec fn Piece.stretch(self, side: Side, near: Int, far: Int, grid: Grid) -> Span {
  (width, height, start) = (@width.steps(grid), @height.steps(grid), trim_steps(@top_left, grid))
  match side {
    :bottom => Span { from: Spot { x: near, y: 0 }, to: Spot { x: far, y: 0 } }
    :right => Span { from: Spot { x: width, y: near }, to: Spot { x: width, y: far } }
    :top => Span {
      from: Spot { x: start + far, y: height },
      to: Spot { x: start + near, y: height },
    }
    :left => Span { from: Spot { x: 0, y: far }, to: Spot { x: 0, y: near } }
  }
}

pub spec fn Piece.side_span(self, side: Side, grid: Grid) -> Span {
  @stretch(side, 0, @side_length(side, grid), grid)
}

pub spec fn Edge.span(self, piece: Piece, grid: Grid) -> Span {
  near = grid.count(@inset.0)
  piece.stretch(@side, near, near + @length(piece, grid), grid)
}
