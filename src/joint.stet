// Finds the two edges that a crease joins, and refuses them unless they're the same length.
import big { Integer }
import ./design { Crease, Design, Edge }
import ./fault { Remark }
import ./geometry { Point, Segment }
import ./grid { Grid }
import ./shape { Shape }
import ./syntax { Side }

// The stretch of a piece's side that folds. It runs counterclockwise, in the piece's own frame.
pub data Hinge { piece: Size, side: Side, line: Segment }

// Whether this is the stretch that the edge declares.
pub spec fn Hinge.is_at(self, edge: Edge, design: Design, grid: Grid) -> Bool {
  @piece == edge.piece
    and @side == edge.side
    and edge.piece < design.pieces.size
    and design.edge_length(edge, grid) > 0
    and @line.span() == edge.span(design.pieces[edge.piece], grid)
}

pub type Joint { pub readonly first: Hinge, pub readonly second: Hinge }
  claim @first.line.is_level_or_upright() and @second.line.is_level_or_upright()
  claim @first.line.span().length() == @second.line.span().length()

fn Joint.of(first: Hinge, second: Hinge) -> Joint? {
  claim (result is none) == (first.line.span().length() != second.line.span().length())
  claim if result is some(joint) { joint.first == first and joint.second == second }

  if first.line.length().compare(second.line.length()) != 0 { return none }
  Joint { first, second }
}

pub fn Joint.new(crease: Crease, design: Design, grid: Grid) -> Joint {
  proved require design.fits(grid), crease.first.fits(grid), crease.second.fits(grid)
  claim if succeeds {
    result.first.is_at(crease.first, design, grid)
      and result.second.is_at(crease.second, design, grid)
  }

  // A crease is accepted just when its edges are declared equally long, and have something to fold.
  spec length = design.edge_length(crease.first, grid)
  claim succeeds == (length > 0 and length == design.edge_length(crease.second, grid))

  first = find_hinge(crease.first, crease, design, grid)
  second = find_hinge(crease.second, crease, design, grid)
  Joint.of(first, second) else {
    lengths = "{grid.mm(first.line.length())} mm and {grid.mm(second.line.length())} mm"
    notes = explain(crease.first, design, grid) + explain(crease.second, design, grid)
    message = "this crease joins edges of different lengths, {lengths}"
    fail crease.origin.fault_with_uses_last(message, notes)
  }
}

fn find_hinge(edge: Edge, crease: Crease, design: Design, grid: Grid) -> Hinge {
  proved require design.fits(grid), edge.fits(grid)
  claim succeeds == (design.edge_length(edge, grid) > 0)
  claim if succeeds { result.is_at(edge, design, grid) }
  claim if succeeds {
    result.line.is_level_or_upright()
      and result.line.span().length() == design.edge_length(edge, grid)
  }

  proof grid.keeps_sign(edge.inset.0)
  proof grid.keeps_sign(edge.inset.1)
  piece = design.pieces[edge.piece]
  proof piece.width.is_positive(grid)
  whole = Shape(piece, grid).edge(edge.side) else {
    message = "{design.edge_name(edge)} can't fold, since it's tapered or trimmed away"
    fail crease.origin.fault_with_uses_last(message, piece.declaration())
  }

  // Going counterclockwise, the top starts at its right end, and the left side at its top end.
  (low, high) = (grid.steps(edge.inset.0), grid.steps(edge.inset.1))
  (at_start, at_end) = if edge.side is :bottom | :right { (low, high) } else { (high, low) }
  if at_start.add(at_end).compare(whole.length()) >= 0 {
    message = "the inset leaves nothing of {design.edge_name(edge)} to fold"
    fail crease.origin.fault_with_uses_last(message, explain(edge, design, grid))
  }

  from = whole.from.add(along(edge.side, at_start))
  to = whole.to.sub(along(edge.side, at_end))
  Hinge { piece: edge.piece, side: edge.side, line: Segment { from, to } }
}

fn along(side: Side, distance: Integer) -> Point {
  Point { x: distance, y: Integer.from_int(0) }.turned(Int(side))
}

// Points to the edge's piece, with the sum that gives the edge's length.
fn explain(edge: Edge, design: Design, grid: Grid) -> List<Remark> {
  proved require design.fits(grid), edge.fits(grid)

  piece = design.pieces[edge.piece]
  is_level = edge.side is :bottom | :top
  dimension = if is_level { piece.width } else { piece.height }

  var sum = "{if is_level { "width" } else { "height" }} {grid.mm(grid.steps(dimension.nominal))}"
  for allowance in dimension.allowances {
    sum.add(" + {allowance.name} {grid.mm(grid.steps(allowance.length))}")
  }

  if dimension.allowances.is_empty() { sum.add(" with no allowance") }

  straight = Shape(piece, grid).edge(edge.side) else panic("only a side that can fold is explained")
  trimmed = grid.steps(dimension.total()).sub(straight.length())
  if not trimmed.is_zero() { sum.add(" - corners {grid.mm(trimmed)}") }

  inset = grid.steps(edge.inset.0).add(grid.steps(edge.inset.1))
  if not inset.is_zero() { sum.add(" - inset {grid.mm(inset)}") }

  length = straight.length().sub(inset)
  piece.origin.notes("{design.edge_name(edge)} is {grid.mm(length)} mm: {sum}")
}
