// Why the sizes that `evaluate` accepts, in fractions, make a real shape on any grid that fits
// them.
part of design

pub proof fn Dimension.is_positive(self, grid: Grid) {
  require @fits(grid)
  claim @steps(grid) > 0

  grid.keeps_sign(@nominal)
  prove every allowance in @allowances { grid.count(allowance.length) >= 0 } by {
    grid.keeps_sign(allowance.length)
  }
}

pub proof fn trim_is_positive(corner: Trim?, grid: Grid) {
  require trim_fits(corner, grid)
  claim trim_steps(corner, grid) >= 0 and (trim_steps(corner, grid) == 0) == (corner is none)

  if corner is some(trim) { grid.keeps_sign(trim.size) }
}

spec fn is_no_higher(corner: Trim?, height: Fraction) -> Bool {
  trim = corner else return true
  trim.style is :taper or trim.size.top() * height.bottom() <= height.top() * trim.size.bottom()
}

proof fn has_shoulder(corner: Trim?, height: Fraction, grid: Grid) {
  require is_no_higher(corner, height),
    trim_fits(corner, grid),
    grid.fits(height),
    grid.count(height) > 0
  claim shoulder(corner, grid.count(height), grid) >= 0

  if corner is some(trim) { grid.keeps_order(height, trim.size) }
}
