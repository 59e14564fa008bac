// Tells how many bits of board a border encloses, and which feature to blame if there are several.
import ./border { Place, Stretch }
import ./geometry { Point }
import ./region { Region }

// A closed walk with board on its left. Each bit has one around it, and one for each of its holes.
pub data Loop { stretches: List<Stretch> }

// Keeping left at every junction never crosses to board that's held only at that point.
pub fn loops(border: [Stretch]) -> List<Loop> {
  var leaving = Map<Place, List<Size>>()
  for i, stretch in border { leaving.get_or_insert(stretch.from, []).push(i) }

  var found = List<Loop>(), is_walked = List.filled(border.size, false)
  for first in 0..border.size {
    var stretches = List<Stretch>(), at = first
    while not is_walked[at] {
      is_walked[at] = true
      stretches.push(border[at])
      at = leftmost(border[at].heading, leaving[border[at].to], border)
    }

    if not stretches.is_empty() { found.push(Loop { stretches }) }
  }

  found
}

// From the furthest right to the furthest left. A walk turns back around the tip of a slit.
type Bend = back | right | straight | left

fn bend(before: Point, after: Point) -> Bend {
  match before.turned(1).dot(after).sign() {
    1 => :left
    -1 => :right
    else => if before.dot(after).sign() > 0 { :straight } else { :back }
  }
}

fn leftmost(heading: Point, choices: [Size], border: [Stretch]) -> Size {
  var best = choices[0]
  for choice in choices[1..] {
    (held, offered) = (border[best].heading, border[choice].heading)
    gain = Int(bend(heading, offered)) - Int(bend(heading, held))
    if gain > 0 or (gain == 0 and bend(held, offered) is :left) { best = choice }
  }

  best
}

// A loop around a bit only ever bends left at its first place, since there's no board before that.
pub fn Loop.is_hole(self) -> Bool {
  var first = @stretches[0].to
  for stretch in @stretches {
    if stretch.to.is_before(first) { first = stretch.to }
  }

  for i, stretch in @stretches {
    next = @stretches[(i + 1) % @stretches.size]
    if stretch.to == first and bend(stretch.heading, next.heading) is not :left { return true }
  }

  false
}

// Returns the position of a slit that has different bits on its sides, or of a cutout whose opening
// borders two bits, given the loops of several. A slit or an opening is on at most one of each
// bit's loops, so if it's on two loops, it's between two bits.
pub fn find_breaker(loops: [Loop], piece: Region, features: [Region]) -> Size {
  sides = loops_beside(loops, features)
  if sides.find_where(beside => beside.size > 1) is some(between) { return between }

  // The break is several cutouts wide, so cross it from one side, by those that border nothing.
  // Those that a search reaches in vain lead to just one loop, so no later search needs them.
  var is_ruled_out = features.map(feature => feature.is_slit())
  for start, own in sides {
    if own.is_empty() { continue }

    var waiting: List<Size> = [start]
    while waiting.pop() is some(here) {
      for next, beside in sides {
        if is_ruled_out[next] or beside == own { continue }
        if not meet_within(piece, features[here], features[next]) { continue }
        if not beside.is_empty() { return start }

        is_ruled_out[next] = true
        waiting.push(next)
      }
    }
  }

  panic("a straight line from one bit to another crosses a break")
}

// Returns the position of the feature that takes the most corners off a piece that's all cut away.
pub fn find_remover(piece: Region, features: [Region]) -> Size {
  features.find_max_by(feature => {
    if feature.is_slit() { 0 } else { piece.outline.corners.count(corner => feature.has(corner)) }
  }) else panic("a piece with no features is whole")
}

// Returns the loops that each feature borders. A slit only counts where it has a different loop on
// each side, so it has none or several.
fn loops_beside(loops: [Loop], features: [Region]) -> List<List<Size>> {
  var loop_of = Map<(Place, Place), Size>()
  for i, each_loop in loops {
    for stretch in each_loop.stretches { loop_of[(stretch.from, stretch.to)] = i }
  }

  var sides = List.filled(features.size, List<Size>())
  for i, each_loop in loops {
    for stretch in each_loop.stretches {
      parts_loops = loop_of.get((stretch.to, stretch.from)) is some(facing) and facing != i
      for feature in stretch.features {
        if parts_loops or not features[feature].is_slit() { _ = sides[feature].push_unique(i) }
      }
    }
  }

  sides
}

fn meet_within(piece: Region, a: Region, b: Region) -> Bool {
  a.outline.is_near(b.outline) and (has_edge_in_both(a, b, piece) or has_edge_in_both(b, a, piece))
}

fn has_edge_in_both(feature: Region, first: Region, second: Region) -> Bool {
  feature.outline.edges().any(edge => {
    (some(a), some(b)) = (first.contact(edge), second.contact(edge)) else return false
    a.interval.meets(b.interval)
  })
}
