// Why a width or a height is more than zero on any grid that fits it.
part of design

pub proof fn Dimension.is_positive(self, grid: Grid) {
  require @fits(grid)
  claim @steps(grid) > 0
}
