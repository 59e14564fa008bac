// What's left of a carton once its features are cut out. Only a Blank can be drawn.
import big { Integer }
import ./bits { Loop }
import ./border { Place }
import ./design { Design }
import ./fault { Remark }
import ./fraction { Fraction }
import ./geometry { Fold, Point, Segment }
import ./outline { Outline }
import ./region { Region }
import ./sheet { Sheet }
import ./step as steps { Step }

// Slanted lines may cross between the sheet's steps, so each of those is `scale` steps here.
// `borders` has the lines around each piece's board, including its slits and its creases.
// `inner_points` has the ends of those lines that never lead to a piece's outline.
pub type Blank {
  pub readonly scale: Integer,
  pub readonly borders: List<List<Segment>>,
  pub readonly folds: List<Fold>,
  pub readonly inner_points: Set<Point>,
}
  claim every step: Step { step.times_on(@folds) <= 1 }

// A piece with features is the loops around the one bit that's left of it.
type Board = whole | carved(List<Loop>)

pub fn Blank.new(design: Design, sheet: Sheet) -> Blank {
  for i in 0..design.features.size { refuse_misplaced(i, design, sheet) }

  var owned = List.filled(design.pieces.size, List<Size>())
  for i, feature in design.features { owned[feature.piece].push(i) }
  boards = List.filled_by(owned.size, piece => carve(piece, owned[piece], design, sheet))

  scale = common_scale(boards)
  Blank {
    scale,
    borders: List.filled_by(boards.size, i => boards[i].border(sheet.outlines[i], scale)),
    folds: sheet.folds.map(fold => fold.scaled(scale)),
    inner_points: Set.of(boards.flat_map(board => board.inner_points(scale))),
  }
}

fn refuse_misplaced(position: Size, design: Design, sheet: Sheet) {
  (feature, outline) = (design.features[position], sheet.features[position])
  (piece, region) = (design.pieces[feature.piece], Region(outline))
  for i, crease in design.creases {
    if crease.first.piece != feature.piece and crease.second.piece != feature.piece { continue }
    contact = region.contact(sheet.folds[i]) else continue
    if contact.interval.has_length() {
      notes = [Remark { at: crease.at, message: "the crease is declared here" }] + crease.uses
      fail feature.fault("would cut away part of a crease of {piece.title()}", notes)
    }
  }

  if outline.is_clear_of(sheet.outlines[feature.piece]) {
    fail feature.fault("never reaches inside {piece.title()}", piece.declaration())
  }
}

// `owned` has the positions of the piece's features.
fn carve(position: Size, owned: [Size], design: Design, sheet: Sheet) -> Board {
  if owned.is_empty() { return :whole }

  region = Region(sheet.outlines[position])
  features = owned.map(i => Region(sheet.features[i]))
  loops = bits.loops(border.trace(region, features))
  count = loops.count(each_loop => not each_loop.is_hole())
  if count == 1 { return :carved(loops) }

  (blamed, outcome, role) = if count == 0 {
    (bits.find_remover(region, features), "is cut away altogether", "removes some or all of it")
  } else {
    (
      bits.find_breaker(loops, region, features),
      "would fall into {count} bits",
      "borders the break",
    )
  }

  (piece, feature) = (design.pieces[position], design.features[owned[blamed]])
  note = Remark { at: feature.at, message: "this {feature.noun()} {role}" }
  fail piece.fault("{piece.title()} {outcome}", [note] + feature.uses)
}

// Returns the least number that makes every place on the boards' borders whole.
fn common_scale(boards: [Board]) -> Integer {
  var scale = Integer.from_int(1)
  for board in boards {
    :carved(loops) = board else continue
    for each_loop in loops {
      for stretch in each_loop.stretches {
        scale = common_multiple(common_multiple(scale, stretch.from.x), stretch.from.y)
      }
    }
  }

  scale
}

fn common_multiple(scale: Integer, coordinate: Fraction) -> Integer {
  scale.mul(Fraction.ratio(scale, coordinate.denominator).denominator)
}

fn Board.border(self, outline: Outline, scale: Integer) -> List<Segment> {
  match self {
    :whole => outline.edges().map(edge => edge.scaled(scale))
    :carved(loops) => loops.flat_map(each_loop => {
      each_loop.stretches.map(stretch => Segment {
        from: stretch.from.scaled(scale),
        to: stretch.to.scaled(scale),
      })
    })
  }
}

fn Board.inner_points(self, scale: Integer) -> List<Point> {
  :carved(loops) = self else return []
  loops
    .filter(each_loop => each_loop.is_hole())
    .flat_map(hole => hole.stretches.map(stretch => stretch.from.scaled(scale)))
}
