// Why the corners that are accepted, in fractions, make a real shape on any grid that fits them.
part of sizes

spec fn is_no_higher(corner: Trim?, height: Fraction) -> Bool {
  trim = corner else return true
  trim.style is :taper or trim.size.top() * height.bottom() <= height.top() * trim.size.bottom()
}

proof fn has_shoulder(corner: Trim?, height: Fraction, grid: Grid) {
  require is_no_higher(corner, height),
    trim_fits(corner, grid),
    grid.fits(height),
    grid.count(height) > 0
  claim shoulder(corner, grid.count(height), grid) >= 0
}
