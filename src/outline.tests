type Coordinate = Int where 0 <= it <= 4
type Spot = (Coordinate, Coordinate)

// This is positive if c is to the left of the way from a to b.
fn turn(a: (F64, F64), b: (F64, F64), c: (F64, F64)) -> F64 {
  (b.0 - a.0) * (c.1 - a.1) - (b.1 - a.1) * (c.0 - a.0)
}

// A model that shares nothing with the code: clips one polygon by the other, and measures the rest.
fn shared_area(first: [Spot], second: [Spot]) -> F64 {
  var kept = first.map(spot => (F64(spot.0), F64(spot.1)))
  clip = second.map(spot => (F64(spot.0), F64(spot.1)))
  for i, a in clip {
    b = clip[(i + 1) % clip.size]
    var next = List<(F64, F64)>()
    for j, p in kept {
      q = kept[(j + 1) % kept.size]
      (at_p, at_q) = (turn(a, b, p), turn(a, b, q))
      if at_p >= 0.0 { next.push(p) }
      if at_p * at_q < 0.0 {
        share = at_p / (at_p - at_q)
        next.push((p.0 + share * (q.0 - p.0), p.1 + share * (q.1 - p.1)))
      }
    }

    kept = next
  }

  var area = 0.0
  for j, p in kept { area += turn((0.0, 0.0), p, kept[(j + 1) % kept.size]) / 2.0 }
  area
}

fn outline_of(spots: [Spot]) -> Outline { Outline(spots.map(spot => Point.of(spot.0, spot.1))) }

// Returns every counterclockwise triangle with its corners on a grid of 4 by 3 points.
fn small_triangles() -> List<List<Spot>> {
  spots = List.filled_by<Spot>(12, i => (i % 4, i / 4))
  var triangles = List<List<Spot>>()
  for i, a in spots {
    for b in spots[i + 1..] {
      for c in spots[i + 1..] {
        if (b.0 - a.0) * (c.1 - a.1) > (b.1 - a.1) * (c.0 - a.0) { triangles.push([a, b, c]) }
      }
    }
  }

  triangles
}

test "two triangles overlap just when they share some area" {
  triangles = small_triangles()
  expect triangles.size == 200
  for first in triangles {
    for second in triangles {
      is_clear = outline_of(first).is_clear_of(outline_of(second))
      expect is_clear == (shared_area(first, second) < 0.000001)
    }
  }
}

test "shapes that cross, or lie one inside the other, overlap" {
  wide = outline_of([(0, 1), (4, 1), (4, 3), (0, 3)])
  expect not wide.is_clear_of(wide)
  expect not wide.is_clear_of(outline_of([(1, 0), (3, 0), (3, 4), (1, 4)]))
  expect not wide.is_clear_of(outline_of([(0, 0), (4, 0), (4, 4), (0, 4)]))
}
