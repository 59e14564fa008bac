// Why a point is just as far along its line on a finer grid.
part of clip

proof fn stays_along(
  large: Integer,
  small: Fraction,
  from: Int,
  to: Int,
  along: Fraction,
  scale: Int,
) {
  require border.is_along(small, from, to, along)
  require large.value() * small.bottom() == small.top() * scale
  claim (large.value() - from * scale) * along.bottom() == (to * scale - from * scale) * along.top()
}
