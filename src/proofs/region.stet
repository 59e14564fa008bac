// How the sign of a line's depth in a bound changes along it.
part of region

// The depth is between those at the line's ends.
proof fn Bound.keeps_sign(self, line: Segment, along: Fraction) {
  spec first = @level(line.from)
  spec last = @level(line.to)
  claim if is_on_line(along) and first < 0 and last < 0 {
    not @holds(line, along) and not @is_left_of(line, along)
  }

  claim if is_on_line(along) and first >= 0 and last >= 0 { @holds(line, along) }
  claim if leads_along_line(along) and first >= 0 and last >= 0 {
    @is_left_of(line, along) == (first != 0 or last != 0 or @opens_left(line))
  }
}

spec fn Bound.changes_sign_at(self, crossing: Fraction, line: Segment, along: Fraction) -> Bool {
  if @level(line.from) < @level(line.to) {
    @holds(line, along) != along.is_below(crossing)
      and @is_left_of(line, along) != along.is_below(crossing)
  } else {
    @holds(line, along) != crossing.is_below(along)
      and @is_left_of(line, along) == along.is_below(crossing)
  }
}

proof fn Bound.changes_sign(self, crossing: Fraction, line: Segment, along: Fraction) {
  require @level(line.from) != @level(line.to)
  require crossing.is_ratio(@level(line.from), @level(line.from) - @level(line.to))
  claim @changes_sign_at(crossing, line, along)

  blend_changes_sign(crossing, @level(line.from), @level(line.to), along)
}

proof fn blend_changes_sign(root: Fraction, first: Int, last: Int, along: Fraction) {
  require first != last, root.is_ratio(first, first - last)

  spec here = blend(first, last, along)
  claim along.is_below(root) == (if first < last { here < 0 } else { here > 0 })
  claim root.is_below(along) == (if first < last { here > 0 } else { here < 0 })

  // The depth is the slope times the distance from the root.
  prove here * root.bottom()
    == (last - first) * (along.top() * root.bottom() - root.top() * along.bottom())
}
