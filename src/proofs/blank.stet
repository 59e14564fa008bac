// Why folds that don't run along each other still don't on a finer grid.
part of blank

proof fn stay_apart(step: Step, large: [Fold], small: [Fold], scale: Integer) {
  require scale.value() > 0, large.size == small.size, none_repeat(small)
  require every i, fold in small { is_scaled(large[i], fold, scale) }
  claim step.times_on(large) <= 1

  if large.size > 0 {
    last = large.size - 1
    stay_apart(step, large[..last], small[..last], scale)
    prove every i in 0..last { not (step.is_on(large[i]) and step.is_on(large[last])) } by {
      step.follows_axis(large[last].from, large[last].to)
      keeps_running_along(large[i], large[last], small[i], small[last], scale)
    }
  }
}

proof fn keeps_running_along(a: Fold, b: Fold, small_a: Fold, small_b: Fold, scale: Integer) {
  require scale.value() > 0, is_scaled(a, small_a, scale), is_scaled(b, small_b, scale)
  claim a.runs_along(b) == small_a.runs_along(small_b)
}
