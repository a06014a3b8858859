// Solves linear equations exactly. Every equation of a rig has 0 on its right side, so a solution
// can be scaled at will, and whole numbers will do in place of fractions.
part linear_proofs

import big { Integer }

// Says that a sum of multiples of the unknowns is 0.
pub type Equation { factors: Map<Size, Integer> = Map() }
  claim every _, factor in @factors { factor.value() != 0 }

// A value for each unknown, of any size, for claims to range over.
pub spec data Values { numbers: List<Int> }

pub spec fn Values.at(self, unknown: Int) -> Int {
  if 0 <= unknown < @numbers.size { @numbers[unknown] } else { 0 }
}

pub spec fn values_of(numbers: [Integer]) -> Values {
  claim result.numbers.size == numbers.size
  claim every index in 0..numbers.size { result.at(index) == numbers[index].value() }

  Values { numbers: numbers.map(number => number.value()) }
}

// What an equation's left side comes to.
pub spec fn Equation.total(self, values: Values) -> Int { total_of(@factors.entry_list(), values) }

spec fn total_of(terms: [MapEntry<Size, Integer>], values: Values) -> Int {
  terms.sum(term => term.value.value() * values.at(term.key))
}

pub spec fn solves(equations: [Equation], values: Values) -> Bool {
  every equation in equations { equation.total(values) == 0 }
}

// Makes an equation from pairs of a factor and an unknown.
pub fn Equation.new(terms: [(Int, Size)]) -> Equation {
  claim every values: Values {
    result.total(values) == terms.sum(term => term.0 * values.at(term.1))
  }

  var equation = Equation {}
  for (factor, unknown) in terms { equation.add(Integer.from_int(factor), unknown) }

  equation
}

pub fn Equation.add(edit self, factor: Integer, unknown: Size) {
  claim every values: Values {
    @total(values) == (old self).total(values) + factor.value() * values.at(unknown)
  }

  sum = if @factors.get(unknown) is some(had) { had.add(factor) } else { factor }
  if sum.is_zero() { @factors.swap_remove(unknown) } else { @factors[unknown] = sum }
}

// Returns independent solutions, of which every other is a mix. There are none if the unknowns all
// have to be 0.
pub fn solutions(equations: [Equation], unknown_count: Size) -> List<List<Integer>> {
  claim every found in result {
    found.size == unknown_count and solves(equations, values_of(found))
  }

  // No unknown is 0 in all of these unless it's 0 in every solution that there is.
  claim every values: Values {
    if values.numbers.size == unknown_count and solves(equations, values) {
      every unknown in 0..unknown_count {
        values.at(unknown) == 0 or any found in result { found[unknown].value() != 0 }
      }
    }
  }

  var pivots = Map<Size, Equation>()
  for at, equation in equations {
    // The pivots keep their shape, and have just the solutions of the equations so far.
    invariant is_echelon(pivots)
    invariant every values: Values {
      solves_pivots(pivots, values) == solves(equations[..at], values)
    }

    file_under_first(edit pivots, equation)
  }

  var found = List<List<Integer>>()
  for free in 0..unknown_count {
    // What's been found solves the equations, and each free unknown so far has its own solution.
    invariant covers(pivots, found, free) and every each_one in found {
      each_one.size == unknown_count and solves_pivots(pivots, values_of(each_one))
    }

    if not pivots.has(free) { found.push(solution_with(free, pivots, unknown_count)) }
  }

  prove every values: Values {
    if values.numbers.size == unknown_count and solves(equations, values) {
      every unknown in 0..unknown_count {
        values.at(unknown) == 0 or any each_one in found { each_one[unknown].value() != 0 }
      }
    }
  } by {
    prove every unknown in 0..unknown_count {
      if every each_one in found { values_of(each_one).at(unknown) == 0 } {
        values.at(unknown) == 0
      }
    } by {
      none_is_missed(pivots, found, values, unknown, unknown_count)
    }
  }

  found
}

// One step of Gaussian elimination, which files each equation under its first unknown.
fn file_under_first(edit pivots: Map<Size, Equation>, original: Equation) {
  proved require is_echelon(pivots)
  claim is_echelon(pivots)
  claim every values: Values {
    solves_pivots(pivots, values)
      == (solves_pivots(old pivots, values) and original.total(values) == 0)
  }

  var equation = copy original
  while equation.factors.keys().min() is some(first) {
    invariant every values: Values {
      if solves_pivots(pivots, values) {
        (equation.total(values) == 0) == (original.total(values) == 0)
      }
    }

    pivot = pivots.get(first) else {
      pivots[first] = equation
      return
    }

    equation = equation.without(first, pivot)
  }
}

// Cancels an unknown that both equations have, and puts what's left in its lowest terms.
fn Equation.without(self, unknown: Size, pivot: Equation) -> Equation {
  claim every values: Values {
    if pivot.total(values) == 0 { (result.total(values) == 0) == (@total(values) == 0) }
  }

  var rest = Equation {}
  rest.add_multiple(self, pivot.factors[unknown])
  rest.add_multiple(pivot, @factors[unknown].neg())
  rest.reduce()
  rest
}

fn Equation.add_multiple(edit self, other: Equation, scale: Integer) {
  claim every values: Values {
    @total(values) == (old self).total(values) + scale.value() * other.total(values)
  }

  for unknown, factor in other.factors {
    invariant every values: Values {
      @total(values) + scale.value() * total_of(_rest.entry_list(), values)
        == (old self).total(values) + scale.value() * other.total(values)
    }

    @add(factor.mul(scale), unknown)
  }
}

fn Equation.reduce(edit self) {
  claim every values: Values { (@total(values) == 0) == ((old self).total(values) == 0) }

  var common = Integer.from_int(0)
  for _, factor in @factors { common = gcd(common, factor) }
  for _, edit factor in @factors { factor = quotient(factor, common) }
  prove every values: Values { (old self).total(values) == common.value() * @total(values) } by {
    scaled_terms(@factors.entry_list(), (old @factors).entry_list(), common.value(), values)
  }
}

// Returns the solution in which `free` isn't 0, and the other unknowns with no pivot are.
fn solution_with(free: Size, pivots: Map<Size, Equation>, unknown_count: Size) -> List<Integer> {
  proved require is_echelon(pivots), not pivots.has(free)
  claim result.size == unknown_count, solves_pivots(pivots, values_of(result))
  claim frees_only(pivots, values_of(result), free)

  var values = List.filled(unknown_count, Integer.from_int(0))
  values[free] = Integer.from_int(1)
  prove every first, pivot in pivots {
    if first >= free { pivot.total(values_of(values)) == 0 }
  } by {
    only_first_counts(pivot, first, values_of(values))
  }

  for unknown in reverse 0..free {
    invariant values.size == unknown_count, frees_only(pivots, values_of(values), free)
    invariant every earlier in 0..unknown { values_of(values).at(earlier) == 0 }
    invariant every first, pivot in pivots {
      first < unknown or pivot.total(values_of(values)) == 0
    }

    pivot = pivots.get(unknown) else continue
    spec before = values_of(values)
    scale = settle(edit values, unknown, pivot)
    prove every first, later in pivots {
      if first > unknown { later.total(values_of(values)) == 0 }
    } by {
      moved_total(later, before, values_of(values), scale.value(), unknown)
    }
  }

  values
}

// Gives an unknown the value that its equation asks for. Everything else is scaled up just enough
// for that to be whole, and the scale is returned.
fn settle(edit values: List<Integer>, unknown: Size, pivot: Equation) -> ignorable Integer {
  proved require values_of(values).at(unknown) == 0
  claim values.size == old values.size, result.value() != 0
  claim is_scaled_but_for(values_of(old values), values_of(values), result.value(), unknown)
  claim pivot.total(values_of(values)) == 0

  var rest = Integer.from_int(0)
  for other, factor in pivot.factors {
    invariant rest.value() + total_of(_rest.entry_list(), values_of(values))
      == pivot.total(values_of(values))

    rest = rest.add(factor.mul(values[other]))
  }

  // The unknown is -rest / lead.
  lead = pivot.factors[unknown]
  scale = quotient(lead.abs(), gcd(lead, rest))
  if scale != Integer.from_int(1) { scale_all(edit values, scale) }
  values[unknown] = quotient(rest.mul(scale).neg(), lead)
  proof moved_total(pivot, values_of(old values), values_of(values), scale.value(), unknown)
  scale
}

fn scale_all(edit values: List<Integer>, scale: Integer) {
  claim values.size == old values.size
  claim every at in 0..values.size {
    values[at].value() == scale.value() * (old values)[at].value()
  }

  for edit value in values { value = value.mul(scale) }
}

pub fn gcd(a: Integer, b: Integer) -> Integer { a.magnitude.gcd(b.magnitude).to_integer() }

// Divides by a number that's known to be a factor. The library's gcd isn't proved, so that's
// checked.
pub fn quotient(multiple: Integer, factor: Integer) -> Integer {
  claim factor.value() != 0, result.value() * factor.value() == multiple.value()

  division = multiple.div_rem_truncated(factor) else panic("a factor is never 0")
  if not division.remainder.is_zero() { panic("a factor leaves no remainder") }
  division.quotient
}
