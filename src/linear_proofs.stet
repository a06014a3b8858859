// Proves that Gaussian elimination misses no solution. An unknown with no pivot is called free.
part of linear

// Each equation is filed under its first unknown.
spec fn is_echelon(pivots: Map<Size, Equation>) -> Bool {
  every first, pivot in pivots { pivot.factors.has(first) and starts_at(pivot, first) }
}

spec fn starts_at(equation: Equation, first: Int) -> Bool {
  every unknown, _ in equation.factors { unknown >= first }
}

spec fn solves_pivots(pivots: Map<Size, Equation>, values: Values) -> Bool {
  every _, pivot in pivots { pivot.total(values) == 0 }
}

spec fn is_free(pivots: Map<Size, Equation>, unknown: Int) -> Bool {
  every first, _ in pivots { first != unknown }
}

// Of the free unknowns, just this one isn't 0.
spec fn frees_only(pivots: Map<Size, Equation>, values: Values, free: Int) -> Bool {
  values.at(free) != 0 and every other in 0..values.numbers.size {
    if other != free and is_free(pivots, other) { values.at(other) == 0 }
  }
}

// Each free unknown before `end` has a solution of its own.
spec fn covers(pivots: Map<Size, Equation>, found: [List<Integer>], end: Int) -> Bool {
  every free in 0..end {
    if is_free(pivots, free) {
      any one in found { frees_only(pivots, values_of(one), free) }
    }
  }
}

spec fn is_scaled_but_for(before: Values, after: Values, scale: Int, unknown: Int) -> Bool {
  after.numbers.size == before.numbers.size and every other in 0..before.numbers.size {
    other == unknown or after.at(other) == scale * before.at(other)
  }
}

spec fn Equation.factor_of(self, unknown: Size) -> Int {
  if @factors.get(unknown) is some(factor) { factor.value() } else { 0 }
}

// Any solution can be cleared of its free unknowns one by one, by taking away the solutions that
// were found. That only scales an unknown that's 0 in all of those, and what's left at the end is
// all 0.
proof fn none_is_missed(
  pivots: Map<Size, Equation>,
  found: [List<Integer>],
  values: Values,
  unknown: Int,
  end: Int,
) {
  require is_echelon(pivots), solves_pivots(pivots, values)
  require 0 <= end <= values.numbers.size, covers(pivots, found, end)
  require every one in found {
    one.size == values.numbers.size
      and solves_pivots(pivots, values_of(one))
      and values_of(one).at(unknown) == 0
  }

  require every free in end..values.numbers.size {
    if is_free(pivots, free) { values.at(free) == 0 }
  }

  claim values.at(unknown) == 0
  decreases end

  last = end - 1
  if end == 0 {
    pivots_follow(pivots, values, 0)
  } else if not is_free(pivots, last) {
    none_is_missed(pivots, found, values, unknown, last)
  } else if found.first_where(one => frees_only(pivots, values_of(one), last)) is some(one) {
    own = values_of(one)
    cleared = mix(values, own.at(last), own, -values.at(last))
    prove every _, pivot in pivots { pivot.total(cleared) == 0 } by {
      mixed_terms(pivot.factors.entry_list(), values, own.at(last), own, -values.at(last))
    }

    none_is_missed(pivots, found, cleared, unknown, last)
  }
}

// If the free unknowns are 0 then so are the others, from the last to the first.
proof fn pivots_follow(pivots: Map<Size, Equation>, values: Values, start: Int) {
  require is_echelon(pivots), solves_pivots(pivots, values), start >= 0
  require every free in 0..values.numbers.size {
    if is_free(pivots, free) { values.at(free) == 0 }
  }

  claim every unknown in start..values.numbers.size { values.at(unknown) == 0 }
  decreases values.numbers.size - start

  if start < values.numbers.size {
    pivots_follow(pivots, values, start + 1)
    prove every first, pivot in pivots {
      if first == start { values.at(start) == 0 }
    }
  }
}

proof fn only_first_counts(equation: Equation, first: Size, values: Values) {
  require starts_at(equation, first)
  require every later in first + 1..values.numbers.size { values.at(later) == 0 }
  claim equation.total(values) == equation.factor_of(first) * values.at(first)
}

proof fn moved_total(equation: Equation, before: Values, after: Values, scale: Int, unknown: Size) {
  require is_scaled_but_for(before, after, scale, unknown), before.at(unknown) == 0
  claim equation.total(after)
    == scale * equation.total(before) + equation.factor_of(unknown) * after.at(unknown)

  terms = equation.factors.entry_list()
  sum_scaled(
    map_without_key(terms, unknown),
    scale,
    term => term.value.value() * before.at(term.key),
    term => term.value.value() * after.at(term.key),
  )
}

spec fn mix(one: Values, one_scale: Int, other: Values, other_scale: Int) -> Values {
  claim result.numbers.size == one.numbers.size
  claim every unknown in 0..one.numbers.size {
    result.at(unknown) == one_scale * one.at(unknown) + other_scale * other.at(unknown)
  }

  Values {
    numbers: range_list(0, one.numbers.size)
      .map(unknown => one_scale * one.at(unknown) + other_scale * other.at(unknown)),
  }
}

proof fn mixed_terms(
  terms: [MapEntry<Size, Integer>],
  one: Values,
  one_scale: Int,
  other: Values,
  other_scale: Int,
) {
  require one.numbers.size == other.numbers.size
  claim total_of(terms, mix(one, one_scale, other, other_scale))
    == one_scale * total_of(terms, one) + other_scale * total_of(terms, other)

  if terms.size > 0 {
    mixed_terms(terms[..terms.size - 1], one, one_scale, other, other_scale)
  }
}

proof fn scaled_terms(
  small: [MapEntry<Size, Integer>],
  large: [MapEntry<Size, Integer>],
  scale: Int,
  values: Values,
) {
  require small.size == large.size
  require every at, term in small {
    large[at].key == term.key and large[at].value.value() == term.value.value() * scale
  }

  claim total_of(large, values) == scale * total_of(small, values)

  if small.size > 0 {
    scaled_terms(small[..small.size - 1], large[..small.size - 1], scale, values)
  }
}
