import ./testing

fn shape_of(properties: Str) -> (Shape, Grid) {
  (design, grid) = testing.design_and_grid("flap a \{ {properties} }")
  (Shape(design.pieces[0], grid), grid)
}

fn corners_of(properties: Str) -> Text {
  (shape, grid) = shape_of(properties)
  shape.corners().map(corner => "{grid.mm(corner.x)},{grid.mm(corner.y)}").join(" ")
}

test "tapers and chamfers cut off the top corners" {
  expect corners_of("width: 10, height: 4, taper: 1.5") == "0,0 10,0 8.5,4 1.5,4"
  expect corners_of("width: 10, height: 4, taper: 5") == "0,0 10,0 5,4"
  expect corners_of("width: 10, height: 4, taper: [10, 0]") == "0,0 10,0 10,4"
  expect corners_of("width: 10, height: 4, chamfer: [1, 4]") == "0,0 10,0 6,4 1,4 0,3"
  expect corners_of("width: 10, height: 4, taper: [2, 0], chamfer: [0, 1]")
    == "0,0 10,0 10,3 9,4 2,4"
}

test "a rounded corner leaves the side and meets the top at its radius" {
  corners = corners_of("width: 10, height: 4, round: [0, 2]")
  expect corners.starts_with("0,0 10,0 10,2 9.9904,2.196 ")
  expect corners.contains(" 9.4142,3.4142 ")
  expect corners.ends_with(" 8.196,3.9904 8,4 0,4")
}

test "every shape that's accepted is convex, and goes counterclockwise" {
  (left, right) = (each("taper", "chamfer", "round"), each("taper", "chamfer", "round"))
  (a, b) = (each(0..5), each(0..5))
  trims = if left == right { "{left}: [{a}, {b}]" } else { "{left}: [{a}, 0], {right}: [0, {b}]" }
  fits = a + b <= 4 and (a <= 3 or left == "taper") and (b <= 3 or right == "taper")
  (shape, _) = shape_of("width: 4, height: 3, {trims}") catch _ {
    expect not fits
    return
  }

  expect fits
  corners = shape.corners()
  for i, from in corners {
    next = (i + 1) % corners.size
    inward = corners[next].sub(from).turned(1)
    for j, corner in corners {
      if j != i and j != next { expect inward.dot(corner.sub(from)).sign() > 0 }
    }
  }
}
