// Why the sizes that `evaluate` accepts, in fractions, make a real shape on any grid that fits
// them.
part of design

pub proof fn Dimension.is_positive(self, grid: Grid) {
  require @fits(grid)
  claim @steps(grid) > 0
}

spec fn is_no_higher(corner: Trim?, height: Fraction) -> Bool {
  trim = corner else return true
  trim.style is :taper or trim.size.top() * height.bottom() <= height.top() * trim.size.bottom()
}

proof fn has_shoulder(corner: Trim?, height: Fraction, grid: Grid) {
  require is_no_higher(corner, height),
    trim_fits(corner, grid),
    grid.fits(height),
    grid.count(height) > 0
  claim shoulder(corner, grid.count(height), grid) >= 0
}
