// What's left of each piece once its features are cut out, which has to be just one bit of board.
import big { Integer }
import ./bits { Loop }
import ./border
import ./design { Design, Feature, Piece }
import ./fault { Fault }
import ./geometry { Point, Segment, is_scaled }
import ./outline { Outline }
import ./region { Region }
import ./sheet { Sheet }

// A piece with features is the loops around the one bit that's left of it.
pub type Board = whole | carved(List<Loop>)

pub spec fn has_features(piece: Int, design: Design) -> Bool {
  any feature in design.features { feature.piece == piece }
}

pub spec fn goes_around(lines: [Segment], corners: [Point], scale: Integer) -> Bool {
  lines.size == corners.size and every i, line in lines {
    next = corners[if i + 1 == corners.size { 0 } else { i + 1 }]
    is_scaled(line, Segment { from: corners[i], to: next }, scale)
  }
}

pub fn carve_all(design: Design, sheet: Sheet) -> List<Board> {
  claim if succeeds {
    result.size == design.pieces.size
      and every piece, board in result { board is :whole or has_features(piece, design) }
  }

  var owned = List.filled(design.pieces.size, List<Size>())
  for i, feature in design.features {
    invariant every piece, positions in owned {
      positions.is_empty() or has_features(piece, design)
    }

    owned[feature.piece].push(i)
  }

  var boards = List<Board>()
  for piece, positions in owned { boards.push(carve(piece, positions, design, sheet)) }

  boards
}

// `owned` has the positions of the piece's features.
fn carve(position: Size, owned: [Size], design: Design, sheet: Sheet) -> Board {
  claim if owned.is_empty() { succeeds and result is :whole }

  if owned.is_empty() { return :whole }

  (piece, region) = (design.pieces[position], Region(sheet.outlines[position]))
  features = owned.map(i => Region(sheet.features[i]))
  loops = bits.loops(border.trace(region, features))
  match loops.count(each_loop => not each_loop.is_hole()) {
    0 => fail cut_away(piece, design.features[owned[bits.find_remover(region, features)]])
    1 => :carved(loops)
    count => {
      breaker = design.features[owned[bits.find_breaker(loops, region, features)]]
      fail fallen_apart(piece, count, breaker)
    }
  }
}

fn cut_away(piece: Piece, remover: Feature) -> Fault {
  notes = remover.origin.notes("this {remover.noun()} removes some or all of it")
  piece.origin.fault("{piece.title()} is cut away altogether", notes)
}

fn fallen_apart(piece: Piece, bit_count: Int, breaker: Feature) -> Fault {
  notes = breaker.origin.notes("this {breaker.noun()} borders the break")
  piece.origin.fault("{piece.title()} would fall into {bit_count} bits", notes)
}

pub fn Board.border(self, outline: Outline, scale: Integer) -> List<Segment> {
  claim if self is :whole { goes_around(result, outline.corners, scale) }

  match self {
    :whole => outline.edges().map(edge => edge.scaled(scale))
    :carved(loops) => loops.flat_map(each_loop => {
      each_loop.stretches.map(stretch => Segment {
        from: stretch.from.scaled(scale),
        to: stretch.to.scaled(scale),
      })
    })
  }
}

pub fn Board.inner_points(self, scale: Integer) -> List<Point> {
  :carved(loops) = self else return []
  loops
    .filter(each_loop => each_loop.is_hole())
    .flat_map(hole => hole.stretches.map(stretch => stretch.from.scaled(scale)))
}
