// How arithmetic on fractions carries over to their counts of steps.
part of grid

proof fn Grid.has_count(self, length: Fraction, steps: Int) {
  require steps * length.bottom() == length.top() * @steps_per_mm.value()
  claim @fits(length) and @count(length) == steps
}

proof fn Grid.multiple_fits(self, small: Fraction, large: Fraction, times: Int) {
  require @fits(small), small.is_ratio(large.top(), large.bottom() * times)
  claim @fits(large) and @count(large) == times * @count(small)

  @has_count(large, times * @count(small))
}

proof fn Grid.finer_keeps(self, coarse: Grid, times: Int) {
  require @steps_per_mm.value() == coarse.steps_per_mm.value() * times
  claim @keeps(coarse)

  prove every length: Fraction {
    if coarse.fits(length) {
      @fits(length) and @count(length) == coarse.count(length) * times
    }
  } by {
    @has_count(length, coarse.count(length) * times)
  }
}

pub spec fn Grid.adds_up(self, a: Fraction, b: Fraction, sum: Fraction) -> Bool {
  not (@fits(a) and @fits(b)) or (@fits(sum) and @count(sum) == @count(a) + @count(b))
}

pub proof fn Grid.sum_fits(self, a: Fraction, b: Fraction, sum: Fraction) {
  require sum.is_ratio(a.top() * b.bottom() + b.top() * a.bottom(), a.bottom() * b.bottom())
  claim @adds_up(a, b, sum)

  if @fits(a) and @fits(b) {
    (scale, steps, both) = (@steps_per_mm.value(), @count(a) + @count(b), a.bottom() * b.bottom())
    prove @count(a) * a.bottom() == a.top() * scale and @count(b) * b.bottom() == b.top() * scale
    prove steps * sum.bottom() * both == sum.top() * scale * both
    @has_count(sum, steps)
  }
}

pub proof fn Grid.keeps_sign(self, length: Fraction) {
  claim if @fits(length) {
    (@count(length) > 0) == (length.top() > 0) and (@count(length) < 0) == (length.top() < 0)
  }
}

pub proof fn Grid.keeps_order(self, a: Fraction, b: Fraction) {
  claim if @fits(a) and @fits(b) {
    (@count(a) < @count(b)) == (a.top() * b.bottom() < b.top() * a.bottom())
  }

  if @fits(a) and @fits(b) {
    scale = @steps_per_mm.value()
    prove (@count(b) - @count(a)) * (a.bottom() * b.bottom())
      == (b.top() * a.bottom() - a.top() * b.bottom()) * scale
  }
}
