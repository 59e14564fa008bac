// A carton as it's declared, once every formula is a number and every name is what it names.
part measures, wording, proofs/design

import ./arc
import ./fault { Remark }
import ./fraction { Fraction }
import ./geometry { Span, Spot }
import ./grid { Grid }
import ./origin { Origin }
import ./syntax { PieceKind, Side, TrimStyle }

// All lengths are in millimeters.
pub data Design {
  pieces: List<Piece> = [],
  creases: List<Crease> = [],
  scores: List<Score> = [],
  features: List<Feature> = [],
}

pub type Piece {
  pub readonly origin: Origin,
  pub readonly kind: PieceKind,
  pub readonly name: Text,
  pub readonly width: Dimension,
  pub readonly height: Dimension,
  pub readonly top_left: Trim?,
  pub readonly top_right: Trim?,
}
  claim every grid: Grid {
    if @fits(grid) { @has_room_for_corners(grid) }
  }

pub type Dimension { pub readonly nominal: Fraction, pub readonly allowances: List<Allowance> }
  claim @nominal.top() > 0

pub type Allowance { pub readonly name: Text, pub readonly length: Fraction }
  claim @length.top() >= 0

// `size` is how much it takes off the top edge.
pub type Trim { pub readonly style: TrimStyle, pub readonly size: Fraction }
  claim @size.top() > 0

pub data Crease { origin: Origin, first: Edge, second: Edge }

// `piece` is a position in the design's pieces. `inset` starts with the left or the bottom end.
pub type Edge {
  pub readonly piece: Size,
  pub readonly side: Side,
  pub readonly inset: (Fraction, Fraction),
}
  claim @inset.0.top() >= 0 and @inset.1.top() >= 0

// A crease inside a piece. `piece` is a position in the design's pieces.
pub data Score { origin: Origin, piece: Size, from: Position, to: Position }

// A cutout or a slit. `piece` is a position in the design's pieces.
pub data Feature { origin: Origin, piece: Size, form: Form }

// `low` and `high` are a cutout's bottom left and top right corners, before they're rounded.
pub type Form =
  | cutout(low: Position, high: Position, radius: Fraction)
  | slit(from: Position, to: Position)

// It's measured right and up from the piece's bottom left corner, before the piece is turned.
pub data Position { x: Fraction, y: Fraction }

pub fn Piece.new(
  take origin: Origin,
  kind: PieceKind,
  take name: Text,
  take width: Dimension,
  take height: Dimension,
  take top_left: Trim?,
  take top_right: Trim?,
) -> Piece {
  proved require every grid: Grid { leaves_room(width, height, top_left, top_right, grid) }

  Piece { origin, kind, name, width, height, top_left, top_right }
}

pub fn Dimension.new(take nominal: Fraction, take allowances: List<Allowance>) -> Dimension {
  proved require nominal.top() > 0

  Dimension { nominal, allowances }
}

pub fn Allowance.new(take name: Text, take length: Fraction) -> Allowance {
  proved require length.top() >= 0

  Allowance { name, length }
}

pub fn Trim.new(style: TrimStyle, take size: Fraction) -> Trim {
  proved require size.top() > 0

  Trim { style, size }
}

pub fn Edge.new(piece: Size, side: Side, take inset: (Fraction, Fraction)) -> Edge {
  proved require inset.0.top() >= 0, inset.1.top() >= 0

  Edge { piece, side, inset }
}

// Returns the length on the flat sheet.
pub fn Dimension.total(self) -> Fraction {
  claim every grid: Grid {
    if @fits(grid) { grid.fits(result) and grid.count(result) == @steps(grid) }
  }

  var total = @nominal
  for i, allowance in @allowances {
    invariant every grid: Grid {
      if @fits(grid) {
        grid.fits(total)
          and grid.count(total)
            == grid.count(@nominal) + @allowances[..i].sum(each_one => grid.count(each_one.length))
      }
    }

    longer = total.add(allowance.length)
    prove every grid: Grid { grid.adds_up(total, allowance.length, longer) } by {
      grid.sum_fits(total, allowance.length, longer)
    }

    total = longer
  }

  total
}
