// Works out the sizes of one piece, crease, cutout or slit, and refuses any that it can't have.
part proofs/sizes

import ./design {
  Allowance, Crease, Dimension, Edge, Feature, Form, Piece, Position, Score, Trim, shoulder,
  trim_fits, trim_steps,
}
import ./fault { Fault, Remark }
import ./fraction { Fraction }
import ./grid { Grid }
import ./scope as scopes { Scope }
import ./syntax { TrimStyle, Formula }
import ./tokens { Name }

pub fn piece_in(scope: Scope, piece: syntax.Piece) -> Piece {
  name = scope.path(piece.name)
  width = dimension_in(scope, piece.width, "the width of '{name}'")
  height = dimension_in(scope, piece.height, "the height of '{name}'")
  (across, up) = (width.total(), height.total())
  top_left = corner_in(scope, piece.trims.map(trim => (trim.style, trim.sizes.0)), up)
  top_right = corner_in(scope, piece.trims.map(trim => (trim.style, trim.sizes.1)), up)

  trimmed = total_trim(top_left, top_right)
  if across.is_less_than(trimmed) {
    (needed, room) = fraction.contrast(trimmed, across)
    message = "the corners of '{name}' take {needed} mm, but it's only {room} mm wide"
    fail Fault { at: piece.at, message }
  }

  prove every grid: Grid { design.leaves_room(width, height, top_left, top_right, grid) } by {
    grid.keeps_order(across, trimmed)
    height.is_positive(grid)

    // Neither corner is higher than the piece.
    has_shoulder(top_left, up, grid)
    has_shoulder(top_right, up, grid)
  }

  Piece(scope.origin(piece.at), piece.kind, name, width, height, top_left, top_right)
}

// Returns how much the two corners take off the top edge.
fn total_trim(top_left: Trim?, top_right: Trim?) -> Fraction {
  claim every grid: Grid {
    if trim_fits(top_left, grid) and trim_fits(top_right, grid) {
      grid.fits(result)
        and grid.count(result) == trim_steps(top_left, grid) + trim_steps(top_right, grid)
    }
  }

  zero = Fraction.whole(0)
  (left, right) = (top_left?.size else zero, top_right?.size else zero)
  total = left.add(right)
  prove every grid: Grid {
    grid.fits(zero) and grid.count(zero) == 0 and grid.adds_up(left, right, total)
  } by {
    grid.sum_fits(left, right, total)
  }

  total
}

// Returns the one trim, of those given for a corner, whose size isn't zero.
fn corner_in(scope: Scope, trims: [(TrimStyle, Formula)], height: Fraction) -> Trim? {
  claim if succeeds { is_no_higher(result, height) }

  var chosen: Trim? = none
  for (style, formula) in trims {
    size = scope.length(formula, "'{style.name}'")
    if size.sign() == 0 { continue }

    if chosen is some(earlier) {
      message = "one corner can't have both '{earlier.style.name}' and '{style.name}'"
      fail Fault { at: formula.at, message }
    }

    if style is not :taper and height.is_less_than(size) {
      (needed, room) = fraction.contrast(size, height)
      message = "'{style.name}' is {needed} mm, but the piece is only {room} mm high"
      fail Fault { at: formula.at, message }
    }

    chosen = Trim(style, size)
  }

  chosen
}

fn dimension_in(scope: Scope, dimension: syntax.Dimension, subject: Str) -> Dimension {
  nominal = scope.size(dimension.nominal, subject)
  Dimension(nominal, dimension.allowances.map(name => allowance_in(scope, name)))
}

fn allowance_in(scope: Scope, name: Name) -> Allowance {
  value = scope.value(name)
  if value.kind is not :allowance {
    notes: List<Remark> = [Remark { at: value.at, message: "it's declared here" }]
    fail Fault { at: name.at, message: "'{name.text}' isn't an allowance", notes }
  }

  Allowance(name.text, value.number)
}

pub fn crease_in(scope: Scope, crease: syntax.Crease) -> Crease {
  Crease {
    origin: scope.origin(crease.at),
    first: edge_in(scope, crease.first),
    second: edge_in(scope, crease.second),
  }
}

fn edge_in(scope: Scope, edge: syntax.Edge) -> Edge {
  piece = scope.find_piece(edge.piece).position
  inset = match edge.inset {
    some((start, end)) => (scope.length(start, "this inset"), scope.length(end, "this inset"))
    none => (Fraction.whole(0), Fraction.whole(0))
  }

  Edge(piece, edge.side, inset)
}

pub fn score_in(scope: Scope, score: syntax.Score) -> Score {
  piece = scope.find_piece(score.piece).position
  (from, to) = (position_in(scope, score.from), position_in(scope, score.to))
  if from == to {
    fail Fault { at: score.at, message: "this crease has no length" }
  }

  Score { origin: scope.origin(score.at), piece, from, to }
}

pub fn feature_in(scope: Scope, feature: syntax.Feature) -> Feature {
  piece = scope.find_piece(feature.piece).position
  form: Form = match feature.form {
    :cutout(cutout) => cutout_in(scope, cutout)
    :slit(from, to) => :slit(position_in(scope, from), position_in(scope, to))
  }

  if form is :slit(from, to) and from == to {
    fail Fault { at: feature.at, message: "this slit has no length" }
  }

  Feature { origin: scope.origin(feature.at), piece, form }
}

fn cutout_in(scope: Scope, cutout: syntax.Cutout) -> Form {
  center = position_in(scope, cutout.center)
  across = scope.size(cutout.width, "the width of this cutout").half()
  up = scope.size(cutout.height, "the height of this cutout").half()

  var radius = Fraction.whole(0)
  if cutout.round is some(formula) {
    radius = scope.length(formula, "'round'")
    if across.lesser(up).is_less_than(radius) {
      (needed, room) = fraction.contrast(radius, across.lesser(up))
      side = if up.is_less_than(across) { "height" } else { "width" }
      message = "'round' is {needed} mm, but half of this cutout's {side} is only {room} mm"
      fail Fault { at: formula.at, message }
    }
  }

  low = Position { x: center.x.sub(across), y: center.y.sub(up) }
  :cutout(low, Position { x: center.x.add(across), y: center.y.add(up) }, radius)
}

fn position_in(scope: Scope, position: syntax.Position) -> Position {
  Position { x: scope.number(position.x), y: scope.number(position.y) }
}
