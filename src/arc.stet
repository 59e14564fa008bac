// A rounded corner is 16 straight cuts, so that what's checked for overlaps is just what's drawn.
// They stay within 0.13% of the radius from a true circle.
import big { Integer }
import ./fraction { Fraction }
import ./geometry { Point, Spot }

pub const parts_per_radius = 10_000

// The sines of 0 to 90 degrees, in parts of the radius.
const sines = [
  0, 980, 1951, 2903, 3827, 4714, 5556, 6344, 7071, 7730, 8315, 8819, 9239, 9569, 9808, 9952,
  10_000,
]

pub spec fn is_on_grid(radius: Int) -> Bool { radius % parts_per_radius == 0 }

// Returns the length that a grid has to fit, for the arc's points to be on it.
pub fn finest_length(radius: Fraction) -> Fraction {
  claim result.is_ratio(radius.top(), radius.bottom() * parts_per_radius)

  radius.div(Fraction.whole(parts_per_radius)) else panic("that isn't zero")
}

// Returns a quarter circle about the origin, from (radius, 0) to (0, radius).
pub fn quarter(radius: Integer) -> List<Point> {
  proved require is_on_grid(radius.value())
  claim result.size > 0
  claim result[0].spot() == Spot { x: radius.value(), y: 0 }
  claim result[result.size - 1].spot() == Spot { x: 0, y: radius.value() }

  part = fraction.divide_exactly(radius, Integer.from_int(parts_per_radius))
  List.filled_by(sines.size, i => Point {
    x: part.mul_int(sines[sines.size - 1 - i]),
    y: part.mul_int(sines[i]),
  })
}

test "the table holds sines" {
  for i, sine in sines {
    expect F64(sine) == (10_000.0 * (F64(i) * 5.625).to_radians().sin()).round()
  }
}
