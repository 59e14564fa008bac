type Coordinate = Int where 0 <= it <= 2

test "strokes have each cut exactly once" (
  ends: List<(Coordinate, Coordinate, Coordinate, Coordinate)>,
) {
  cuts = ends
    .map(((x1, y1, x2, y2)) => Segment { from: Point.of(x1, y1), to: Point.of(x2, y2) }.forward())
    .filter(cut => cut.from != cut.to)

  var drawn = List<Segment>()
  for points in chain(cuts) {
    for i in 1..points.size {
      drawn.push(Segment { from: points[i - 1], to: points[i] }.forward())
    }
  }

  expect drawn.size == cuts.size
  for cut in cuts {
    expect drawn.count(other => other == cut) == cuts.count(other => other == cut)
  }
}
