// Chains cuts end to end, so that the knife is seldom lifted.
import ./geometry { Point, Segment }

// Returns the points that each stroke passes through. Each cut is in exactly one stroke.
pub fn chain(cuts: [Segment]) -> List<List<Point>> {
  var neighbors = Map<Point, List<Point>>()
  for cut in cuts {
    neighbors.get_or_insert(cut.from, []).push(cut.to)
    neighbors.get_or_insert(cut.to, []).push(cut.from)
  }

  // A stroke has to end wherever an odd number of cuts meet, so those are the best places to start.
  var chained = List<List<Point>>()
  for start in neighbors.keys() {
    if neighbors[start].size % 2 == 1 { chained.push(follow(edit neighbors, start)) }
  }

  for start in neighbors.keys() {
    if not neighbors[start].is_empty() { chained.push(follow(edit neighbors, start)) }
  }

  chained
}

// Walks from `start` until no cut leads on, and removes the cuts that it takes.
fn follow(edit neighbors: Map<Point, List<Point>>, start: Point) -> List<Point> {
  var points: List<Point> = [start], here = copy start
  while neighbors[here].pop() is some(next) {
    back = neighbors[next].find(here) else panic("a cut is listed at both of its ends")
    _ = neighbors[next].remove(back)
    points.push(next)
    here = next
  }

  points
}
