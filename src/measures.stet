// What a design's declarations come to in steps of a grid, as README.md gives it. These are only
// for claims, and share nothing with the code that works the sizes out.
part of design

pub spec fn Design.fits(self, grid: Grid) -> Bool {
  (every piece in @pieces { piece.fits(grid) })
    and every crease in @creases { crease.first.fits(grid) and crease.second.fits(grid) }
}

pub spec fn Piece.fits(self, grid: Grid) -> Bool {
  @width.fits(grid)
    and @height.fits(grid)
    and trim_fits(@top_left, grid)
    and trim_fits(@top_right, grid)
}

pub spec fn Dimension.fits(self, grid: Grid) -> Bool {
  grid.fits(@nominal) and every allowance in @allowances { grid.fits(allowance.length) }
}

pub spec fn trim_fits(corner: Trim?, grid: Grid) -> Bool {
  trim = corner else return true
  grid.fits(trim.size) and (trim.style is not :round or arc.is_on_grid(grid.count(trim.size)))
}

pub spec fn Edge.fits(self, grid: Grid) -> Bool { grid.fits(@inset.0) and grid.fits(@inset.1) }

// The declared size, with its allowances.
pub spec fn Dimension.steps(self, grid: Grid) -> Int {
  grid.count(@nominal) + @allowances.sum(allowance => grid.count(allowance.length))
}
