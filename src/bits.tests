import ./testing { rectangle, region_of }

fn slit(x1: Int, y1: Int, x2: Int, y2: Int) -> Region { region_of([(x1, y1), (x2, y2)]) }

// Returns how many bits and holes the features leave of a square of 10.
fn counts(features: [Region]) -> (Int, Int) {
  found = loops(border.trace(rectangle(0, 0, 10, 10), features))
  holes = found.count(each_loop => each_loop.is_hole())
  (found.size - holes, holes)
}

fn blamed(features: [Region]) -> Size {
  piece = rectangle(0, 0, 10, 10)
  find_breaker(loops(border.trace(piece, features)), piece, features)
}

test "features that meet no outline are holes, and those that meet each other are one" {
  expect counts([]) == (1, 0)
  expect counts([rectangle(1, 1, 3, 3), slit(5, 5, 5, 8)]) == (1, 2)
  expect counts([rectangle(1, 1, 3, 3), rectangle(3, 3, 5, 5)]) == (1, 1)
  expect counts([slit(2, 5, 8, 7), slit(2, 5, 8, 3), slit(2, 5, 8, 5), slit(2, 5, 2, 9)]) == (1, 1)
}

test "a feature that meets the outline isn't a hole, even through another" {
  expect counts([region_of([(5, 0), (7, 2), (5, 4), (3, 2)])]) == (1, 0)
  expect counts([rectangle(4, 4, 6, 6), slit(0, 0, 4, 4)]) == (1, 0)
  expect counts([slit(0, 0, 4, 4), slit(0, 0, 4, 1)]) == (1, 0)
}

test "board that's held only at a point is apart" {
  expect counts([rectangle(0, 4, 5, 5), rectangle(5, 5, 10, 6)]) == (2, 0)
  expect counts([region_of([(5, 0), (10, 5), (5, 10), (0, 5)])]) == (4, 0)
}

test "an island is a bit, unless it's cut away too" {
  ring: List<Region> = [slit(2, 2, 8, 2), slit(8, 2, 5, 7), slit(5, 7, 2, 2)]
  expect counts(ring) == (2, 1)
  expect counts(ring + [rectangle(1, 1, 9, 9)]) == (1, 1)
  expect counts([rectangle(0, 0, 10, 10)]) == (0, 0)
}

test "the blame passes over windows, notches and dead ends" {
  innocent = each(rectangle(1, 1, 2, 2), rectangle(-1, 1, 2, 2), slit(5, 1, 5, 6))
  expect blamed([innocent, slit(0, 5, 10, 5)]) == 1
  expect blamed([innocent, rectangle(0, 4, 10, 5), rectangle(0, 5, 10, 7)]) == 1
}

test "the blame passes over what's buried in the break" {
  expect blamed([rectangle(0, 4, 10, 5), rectangle(0, 3, 10, 4), rectangle(0, 5, 10, 6)]) == 1
}

test "the blame passes over features that only meet beyond the outline" {
  corners: List<Region> = [rectangle(-5, -5, 1, 1), region_of([(-4, 0), (1, 9), (-4, 9)])]
  expect blamed(corners + [rectangle(0, 3, 10, 4), rectangle(0, 4, 10, 5)]) == 2
}
