import ./testing { region_of, segment }

fn outcome(region: Region, line: Segment) -> Text {
  Contact { interval, covers_left } = region.contact(line) else return "misses"
  "{interval.start} to {interval.end}{if covers_left { "" } else { ", not on its left" }}"
}

fn triangle() -> Region { region_of([(0, 0), (4, 0), (0, 4)]) }

test "a line is clipped where it crosses the edges" {
  expect outcome(triangle(), segment(-1, 1, 9, 1)) == "0.1 to 0.4"
  expect outcome(triangle(), segment(1, 1, 4, 4)) == "0 to 0.333333"
  expect outcome(triangle(), segment(1, 2, 2, 1)) == "0 to 1"
  expect outcome(triangle(), each(segment(3, 3, 9, 1), segment(3, -2, 6, 1))) == "misses"
}

test "a line may touch at one point" {
  expect outcome(triangle(), segment(3, -1, 5, 1)) == "0.5 to 0.5"
  expect outcome(triangle(), segment(5, 5, 2, 2)) == "1 to 1"
}

test "a line along an edge has the region on one side only" {
  expect outcome(triangle(), segment(5, -1, 1, 3)) == "0.25 to 1"
  expect outcome(triangle(), segment(1, 3, 5, -1)) == "0 to 0.75, not on its left"
}

test "a slit stops at its ends, and is on neither side of a line" {
  slit = region_of([(0, 0), (4, 2)])
  expect outcome(slit, segment(1, 0, 1, 2)) == "0.25 to 0.25"
  expect outcome(slit, each(segment(5, 0, 5, 9), segment(-1, -9, -1, 9))) == "misses"
  expect outcome(slit, each(segment(-2, -1, 6, 3), segment(6, 3, -2, -1)))
    == "0.25 to 0.75, not on its left"
}
