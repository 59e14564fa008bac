// Unfolds a carton: the first panel stays put, and each crease lays its other piece beside it.
import ./design { Crease, Design }
import ./fault { Fault }
import ./geometry { Fold, Point, Segment, Turn }
import ./grid { Grid }
import ./joint { Hinge, Joint }
import ./shape { Shape }

// There's an outline for each of the design's pieces, and a fold for each of its creases.
pub data Layout { outlines: List<List<Point>>, folds: List<Fold> }

// A piece is turned about its own origin, and then shifted.
data Placement { turn: Turn, shift: Point }

fn Placement.point(self, point: Point) -> Point { point.turned(@turn).add(@shift) }

fn Placement.segment(self, segment: Segment) -> Segment {
  Segment { from: @point(segment.from), to: @point(segment.to) }
}

pub fn unfold(design: Design, grid: Grid) -> Layout {
  proved require design.fits(grid)
  claim if succeeds {
    result.outlines.size == design.pieces.size and result.folds.size == design.creases.size
  }

  joints = design.creases.map(crease => Joint(crease, design, grid))
  placements = place_pieces(design, joints)

  var folds = List<Fold>()
  for i, joint in joints {
    // Where creases form a loop, the last one finds both of its pieces already placed.
    fold = placements[joint.first.piece].segment(joint.first.line)
    facing = placements[joint.second.piece].segment(joint.second.line)
    if fold != facing.reversed() { fail edges_apart(design.creases[i], design) }
    folds.push(fold)
  }

  var outlines = List<List<Point>>()
  for i, piece in design.pieces {
    outlines.push(Shape(piece, grid).corners().map(corner => placements[i].point(corner)))
  }

  Layout { outlines, folds }
}

fn place_pieces(design: Design, joints: [Joint]) -> List<Placement> {
  anchor = design.pieces.find_where(piece => piece.kind is :panel)
    else fail Fault { at: 0, message: "a carton needs at least one panel" }

  var placements = List.filled<Placement?>(design.pieces.size, none)
  placements[anchor] = Placement { turn: 0, shift: Point.of(0, 0) }

  // The creases are taken in the order that they're written, as far as they can be. So of those in
  // a loop, it's the last that gets the blame if the loop doesn't close.
  var joints_of = List.filled(design.pieces.size, List<Size>())
  for i, joint in joints {
    joints_of[joint.first.piece].push(i)
    joints_of[joint.second.piece].push(i)
  }

  var reached = Heap<Size>()
  for i in joints_of[anchor] { reached.push(i, (a, b) => a < b) }
  while reached.pop((a, b) => a < b) is some(next) {
    joint = joints[next]
    for (held, free) in [(joint.first, joint.second), (joint.second, joint.first)] {
      if placements[held.piece] is some(placement) and placements[free.piece] is none {
        placements[free.piece] = place_against(placement, held, free)
        for i in joints_of[free.piece] { reached.push(i, (a, b) => a < b) }
      }
    }
  }

  var placed = List<Placement>()
  for i, placement in placements {
    placed.push(placement else fail loose_piece(i, anchor, design))
  }

  placed
}

// Both hinges run counterclockwise around their own pieces, so they meet in opposite directions.
fn place_against(placement: Placement, held: Hinge, free: Hinge) -> Placement {
  turn = (placement.turn + Int(held.side) + 2 - Int(free.side)).floor_mod(4)
  Placement { turn, shift: placement.point(held.line.to).sub(free.line.from.turned(turn)) }
}

fn loose_piece(loose: Size, anchor: Size, design: Design) -> Fault {
  (piece, first) = (design.pieces[loose], design.pieces[anchor])
  message = "no creases join {piece.title()} to {first.title()}, so it would fall out"
  piece.fault(message, first.declaration())
}

fn edges_apart(crease: Crease, design: Design) -> Fault {
  (first, second) = (design.pieces[crease.first.piece], design.pieces[crease.second.piece])
  if crease.first.piece == crease.second.piece {
    return crease.fault("this crease joins {first.title()} to itself", first.declaration())
  }

  edges = "{design.edge_name(crease.first)} and {design.edge_name(crease.second)}"
  message = "{edges} can't fold together, since other creases lay them in different places"
  crease.fault(message, first.declaration() + second.declaration())
}
