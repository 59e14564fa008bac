// What a design's declarations come to in steps of a grid, as README.md gives it. These are only
// for claims, and share nothing with the code that works the sizes out.
part of design

pub spec fn Design.fits(self, grid: Grid) -> Bool {
  (every piece in @pieces { piece.fits(grid) })
    and every crease in @creases { crease.first.fits(grid) and crease.second.fits(grid) }
}

pub spec fn Piece.fits(self, grid: Grid) -> Bool {
  @width.fits(grid)
    and @height.fits(grid)
    and trim_fits(@top_left, grid)
    and trim_fits(@top_right, grid)
}

pub spec fn Dimension.fits(self, grid: Grid) -> Bool {
  grid.fits(@nominal) and every allowance in @allowances { grid.fits(allowance.length) }
}

pub spec fn trim_fits(corner: Trim?, grid: Grid) -> Bool {
  trim = corner else return true
  grid.fits(trim.size) and (trim.style is not :round or arc.is_on_grid(grid.count(trim.size)))
}

pub spec fn Edge.fits(self, grid: Grid) -> Bool { grid.fits(@inset.0) and grid.fits(@inset.1) }

// The declared size, with its allowances.
pub spec fn Dimension.steps(self, grid: Grid) -> Int {
  grid.count(@nominal) + @allowances.sum(allowance => grid.count(allowance.length))
}

// How much a corner takes off the top edge.
pub spec fn trim_steps(corner: Trim?, grid: Grid) -> Int {
  if corner is some(trim) { grid.count(trim.size) } else { 0 }
}

// How high the side below a corner stays upright.
pub spec fn shoulder(corner: Trim?, height: Int, grid: Grid) -> Int {
  if corner is some(trim) and trim.style is :taper { 0 } else { height - trim_steps(corner, grid) }
}

// The length of a side's straight part: the declared size and its allowances, less the corners.
pub spec fn Piece.side_length(self, side: Side, grid: Grid) -> Int {
  match side {
    :bottom => @width.steps(grid)
    :right => shoulder(@top_right, @height.steps(grid), grid)
    :top => @width.steps(grid) - trim_steps(@top_left, grid) - trim_steps(@top_right, grid)
    :left => shoulder(@top_left, @height.steps(grid), grid)
  }
}

spec fn Piece.has_room_for_corners(self, grid: Grid) -> Bool {
  @side_length(:top, grid) >= 0
    and @side_length(:left, grid) >= 0
    and @side_length(:right, grid) >= 0
}
