import ./testing { rectangle, region_of }

// Lists the stretches that features leave in a square of 10, each with its features' positions.
fn inside_square(features: [Region]) -> Text {
  trace(rectangle(0, 0, 10, 10), features)
    .filter(stretch => not stretch.features.is_empty())
    .map(s => "{s.from.x},{s.from.y}>{s.to.x},{s.to.y}{s.features}")
    .join(" ")
}

fn along_bottom(features: [Region]) -> Text {
  trace(rectangle(0, 0, 10, 10), features)
    .filter(stretch => stretch.from.y.sign() == 0 and stretch.to.y.sign() == 0)
    .map(stretch => "{stretch.from.x}>{stretch.to.x}")
    .join(" ")
}

test "a window's border goes clockwise" {
  expect inside_square([rectangle(2, 2, 4, 5)]) == "4,2>2,2[0] 4,5>4,2[0] 2,5>4,5[0] 2,2>2,5[0]"
  expect along_bottom([rectangle(2, 2, 4, 5)]) == "0>10"
}

test "a notch has no mouth, and nothing beyond the outline" {
  notch = rectangle(2, each(-3, 0), 4, 5)
  expect inside_square([notch]) == "4,5>4,0[0] 2,5>4,5[0] 2,0>2,5[0]"
  expect along_bottom([notch]) == "0>2 4>10"
}

test "cutouts that share an edge make one opening" {
  expect inside_square([rectangle(2, 2, 4, 5), rectangle(4, 2, 6, 5)])
    == "4,2>2,2[0] 2,5>4,5[0] 2,2>2,5[0] 6,2>4,2[1] 6,5>6,2[1] 4,5>6,5[1]"
}

test "a stretch that two features share is listed once" {
  expect inside_square([rectangle(-1, -1, 11, 3), region_of([(2, 3), (4, 3)])])
    == "0,3>2,3[0] 2,3>4,3[0, 1] 4,3>10,3[0]"
}

test "a slit has board on both sides, and breaks the edge that it ends on" {
  slit = region_of([(1, -1), (2, 2)])
  expect inside_square([slit]) == "2,2>1.333333,0[0] 1.333333,0>2,2[0]"
  expect along_bottom([slit]) == "0>1.333333 1.333333>10"
}

test "a slit stops where it meets waste" {
  expect inside_square([region_of([(5, 1), (5, 6)]), rectangle(-1, -1, 11, 3)])
    == "5,6>5,3[0] 5,3>5,6[0] 0,3>5,3[1] 5,3>10,3[1]"
}
