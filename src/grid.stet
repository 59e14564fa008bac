// Each carton gets a grid that's fine enough for all of its lengths to be whole numbers of steps.
// So the geometry never rounds, and "touches" and "overlaps" are told apart exactly. The sheet is
// laid out on this grid, and the blank and the drawing are on a finer one, in fine_grid.stet.
part proofs/grid

import big { Integer }
import ./arc
import ./design { Design, Dimension, Edge, Form, Position, Trim, radius_fits, trim_fits }
import ./fraction { Fraction }

pub type Grid { steps_per_mm: Integer = Integer.from_int(1) }
  claim @steps_per_mm.value() > 0

// How many whole steps a length has.
pub spec fn Grid.count(self, length: Fraction) -> Int {
  opaque
  length.top() * @steps_per_mm.value() / length.bottom()
}

// Whether those steps are all of it.
pub spec fn Grid.fits(self, length: Fraction) -> Bool {
  opaque
  @count(length) * length.bottom() == length.top() * @steps_per_mm.value()
}

pub fn Grid.fitting(design: Design) -> Grid {
  claim design.fits(result)

  var grid = Grid {}
  for i, piece in design.pieces {
    invariant every done in design.pieces[..i] { done.fits(grid) }

    grid.fit_dimension(piece.width)
    grid.fit_dimension(piece.height)
    grid.fit_corner(piece.top_left)
    grid.fit_corner(piece.top_right)
  }

  for i, crease in design.creases {
    invariant every piece in design.pieces { piece.fits(grid) }
    invariant every done in design.creases[..i] { done.first.fits(grid) and done.second.fits(grid) }

    grid.fit_edge(crease.first)
    grid.fit_edge(crease.second)
  }

  for feature in design.features { grid.fit_form(feature.form) }

  for i, score in design.scores {
    invariant every piece in design.pieces { piece.fits(grid) }
    invariant every crease in design.creases {
      crease.first.fits(grid) and crease.second.fits(grid)
    }

    invariant every feature in design.features { feature.form.fits(grid) }
    invariant every done in design.scores[..i] { done.from.fits(grid) and done.to.fits(grid) }

    grid.fit_position(score.from)
    grid.fit_position(score.to)
  }

  grid
}

// Whatever fitted the other grid fits this one.
spec fn Grid.keeps(self, other: Grid) -> Bool {
  every length: Fraction {
    if other.fits(length) {
      @fits(length) and (arc.is_on_grid(@count(length)) or not arc.is_on_grid(other.count(length)))
    }
  }
}

fn Grid.fit_dimension(edit self, dimension: Dimension) {
  claim dimension.fits(self) and @keeps(old self)

  @refine(dimension.nominal)
  for allowance in dimension.allowances { @refine(allowance.length) }
}

fn Grid.fit_corner(edit self, corner: Trim?) {
  claim trim_fits(corner, self) and @keeps(old self)

  trim = corner else return
  if trim.style is :round { @fit_radius(trim.size) } else { @refine(trim.size) }
}

fn Grid.fit_radius(edit self, radius: Fraction) {
  claim radius_fits(radius, self) and @keeps(old self)

  finest = arc.finest_length(radius)
  @refine(finest)
  proof @multiple_fits(finest, radius, arc.parts_per_radius)
}

fn Grid.fit_edge(edit self, edge: Edge) {
  claim edge.fits(self) and @keeps(old self)

  @refine(edge.inset.0)
  @refine(edge.inset.1)
}

fn Grid.fit_form(edit self, form: Form) {
  claim form.fits(self) and @keeps(old self)

  match form {
    :cutout(low, high, radius) => {
      @fit_position(low)
      @fit_position(high)
      @fit_radius(radius)
    }
    :slit(from, to) => {
      @fit_position(from)
      @fit_position(to)
    }
  }
}

fn Grid.fit_position(edit self, position: Position) {
  claim position.fits(self) and @keeps(old self)

  @refine(position.x)
  @refine(position.y)
}

fn Grid.refine(edit self, length: Fraction) {
  claim @fits(length) and @keeps(old self)

  // The library's gcd isn't proved, but these two divisions test that it divides both numbers.
  common = @steps_per_mm.magnitude.gcd(length.denominator.magnitude).to_integer()
  spare = fraction.divide_exactly(@steps_per_mm, common)
  missing = fraction.divide_exactly(length.denominator, common)
  @steps_per_mm = spare.mul(length.denominator)

  proof @has_count(length, length.top() * spare.value())
  proof @finer_keeps(old self, missing.value())
}

pub fn Grid.steps(self, length: Fraction) -> Integer {
  proved require @fits(length)
  claim result.value() * length.denominator.value()
    == length.numerator.value() * @steps_per_mm.value()
  claim result.value() == @count(length)

  fraction.divide_exactly(length.numerator.mul(@steps_per_mm), length.denominator)
}

// Writes a number of steps in millimeters.
pub fn Grid.mm(self, steps: Integer) -> Text { fraction.decimal_text(steps, @steps_per_mm) }
