// Why dropping repeated corners loses no edge.
part of shape

spec fn are_neighbors(points: [Point], a: Point, b: Point) -> Bool {
  any i in 1..points.size { points[i - 1] == a and points[i] == b }
}

proof fn dedup_keeps_neighbors(points: [Point], at: Int) {
  require 1 <= at < points.size, points[at - 1] != points[at]
  claim are_neighbors(points.deduped(), points[at - 1], points[at])

  rest = points[..points.size - 1]
  if at < rest.size { dedup_keeps_neighbors(rest, at) }
}

proof fn dedup_keeps_first(points: [Point]) {
  require points.size > 0
  claim points.deduped()[0] == points[0]

  if points.size > 1 { dedup_keeps_first(points[..points.size - 1]) }
}
