// Plane geometry for the model of shaped cartons. It shares nothing with the program's own.

// A square of the model's paper is this many units wide, so a rounded corner's points are whole.
pub const square = 10_000

pub type Spot = (Int, Int)
pub type Line = (Spot, Spot)

// This is positive if the spot is to the left of the line.
fn leftness(line: Line, spot: Spot) -> Int {
  (a, b) = line
  (b.0 - a.0) * (spot.1 - a.1) - (b.1 - a.1) * (spot.0 - a.0)
}

pub fn sides_of(corners: [Spot]) -> List<Line> {
  List.filled_by(corners.size, i => (corners[i], corners[(i + 1) % corners.size]))
}

// Whether part of the line is strictly inside a convex, counterclockwise polygon. Each side clips
// the line, and `enters` and `leaves` are the fractions of its length between which it's left.
fn passes_through(line: Line, corners: [Spot]) -> Bool {
  var enters = (i128(0), i128(1)), leaves = (i128(1), i128(1))
  for side in sides_of(corners) {
    (start, end) = (i128(leftness(side, line.0)), i128(leftness(side, line.1)))
    if start <= 0 and end <= 0 { return false }
    if start < 0 and is_less(enters, (-start, end - start)) { enters = (-start, end - start) }
    if end < 0 and is_less((start, start - end), leaves) { leaves = (start, start - end) }
  }

  is_less(enters, leaves)
}

fn is_less(a: (i128, i128), b: (i128, i128)) -> Bool { a.0 * b.1 < b.0 * a.1 }

pub fn share_area(first: [Spot], second: [Spot]) -> Bool {
  first.sorted() == second.sorted()
    or sides_of(first).any(side => passes_through(side, second))
    or sides_of(second).any(side => passes_through(side, first))
}

// Breaks lines at each of the spots, so that two fragments are the same or have no length in
// common. The spots have to be sorted, and to include the lines' ends.
pub fn fragments(lines: [Line], spots: [Spot]) -> List<Line> {
  var broken = List<Line>()
  for line in lines {
    (low, high) = if line.0 < line.1 { line } else { (line.1, line.0) }
    stops = spots.filter(spot => low <= spot <= high and leftness(line, spot) == 0)
    for i in 1..stops.size { broken.push((stops[i - 1], stops[i])) }
  }

  broken.sorted()
}

test "polygons that only touch share no area" {
  triangle: List<Spot> = [(0, 0), (4, 0), (0, 4)]
  expect not share_area(triangle, [(3, 1), (3, 3), (1, 3)])
  expect not share_area(triangle, [(2, 2), (5, 2), (2, 5)])
  expect share_area(triangle, [(1, 2), (5, 2), (2, 5)])
  expect share_area(triangle, [(0, 0), (2, 0), (0, 2)])
  expect share_area(triangle, [(4, 0), (0, 4), (0, 0)])
}

expect fragments([((4, 2), (0, 0))], [(0, 0), (1, 1), (2, 1), (4, 2), (6, 3)])
  == [((0, 0), (2, 1)), ((2, 1), (4, 2))]
