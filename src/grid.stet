// Each carton gets a grid that's fine enough for all of its lengths to be whole numbers of steps.
// So the geometry never rounds, and "touches" and "overlaps" are told apart exactly.
import big { Integer }
import ./arc
import ./design { Design }
import ./fraction { Fraction }

pub type Grid { steps_per_mm: Integer = Integer.from_int(1) }

pub fn Grid.fitting(design: Design) -> Grid {
  var grid = Grid {}
  for piece in design.pieces {
    for dimension in [piece.width, piece.height] {
      grid.refine(dimension.nominal)
      for allowance in dimension.allowances { grid.refine(allowance.length) }
    }

    for corner in [piece.top_left, piece.top_right] {
      some(trim) = corner else continue
      grid.refine(if trim.style is :round { arc.finest_length(trim.size) } else { trim.size })
    }
  }

  for crease in design.creases {
    for edge in [crease.first, crease.second] {
      grid.refine(edge.inset.0)
      grid.refine(edge.inset.1)
    }
  }

  grid
}

fn Grid.refine(edit self, length: Fraction) {
  common = @steps_per_mm.magnitude.gcd(length.denominator.magnitude).to_integer()
  @steps_per_mm = @steps_per_mm.mul(fraction.divide_exactly(length.denominator, common))
}

// The length has to be a whole number of millimeters, or made of the design's own lengths.
pub fn Grid.steps(self, length: Fraction) -> Integer {
  claim result.value() * length.denominator.value()
    == length.numerator.value() * @steps_per_mm.value()

  fraction.divide_exactly(length.numerator.mul(@steps_per_mm), length.denominator)
}

// Writes a number of steps in millimeters.
pub fn Grid.mm(self, steps: Integer) -> Text { fraction.decimal_text(steps, @steps_per_mm) }
