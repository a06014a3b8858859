// Solves linear equations exactly. Every equation of a rig has 0 on its right side, so a solution
// can be scaled at will, and whole numbers will do in place of fractions.
import big { Integer }

// Says that a sum of multiples of the unknowns is 0. It keeps no factor that's 0.
pub type Equation { factors: Map<Size, Integer> = Map() }

// Makes an equation from pairs of a factor and an unknown.
pub fn Equation.new(terms: [(Int, Size)]) -> Equation {
  var equation = Equation {}
  for (factor, unknown) in terms { equation.add(Integer.from_int(factor), unknown) }
  equation
}

pub fn Equation.add(edit self, factor: Integer, unknown: Size) {
  sum = if @factors.get(unknown) is some(had) { had.add(factor) } else { factor }
  if sum.is_zero() { @factors.swap_remove(unknown) } else { @factors[unknown] = sum }
}

// Returns independent solutions, of which every other is a mix. There are none if the unknowns all
// have to be 0.
pub fn solutions(equations: [Equation], unknown_count: Size) -> List<List<Integer>> {
  // Gaussian elimination, which files each equation under its first unknown.
  var pivots = Map<Size, Equation>()
  for original in equations {
    var equation = copy original
    while equation.factors.keys().min() is some(first) {
      pivot = pivots.get(first) else {
        pivots[first] = equation
        break
      }

      equation = equation.without(first, pivot)
    }
  }

  var found = List<List<Integer>>()
  for free in 0..unknown_count {
    if not pivots.has(free) { found.push(solution_with(free, pivots, unknown_count)) }
  }

  found
}

// Cancels an unknown that both equations have, and puts what's left in its lowest terms.
fn Equation.without(self, unknown: Size, pivot: Equation) -> Equation {
  own_scale = pivot.factors[unknown]
  pivot_scale = @factors[unknown].neg()
  var rest = Equation {}
  for each_unknown, factor in @factors { rest.add(factor.mul(own_scale), each_unknown) }
  for each_unknown, factor in pivot.factors { rest.add(factor.mul(pivot_scale), each_unknown) }

  var common = Integer.from_int(0)
  for _, factor in rest.factors { common = gcd(common, factor) }
  for _, edit factor in rest.factors { factor = quotient(factor, common) }
  rest
}

// Returns the solution in which `free` is positive, and the other unknowns with no pivot are 0.
fn solution_with(free: Size, pivots: Map<Size, Equation>, unknown_count: Size) -> List<Integer> {
  var values = List.filled(unknown_count, Integer.from_int(0))
  values[free] = Integer.from_int(1)
  for unknown in reverse 0..free {
    pivot = pivots.get(unknown) else continue
    var rest = Integer.from_int(0)
    for other, factor in pivot.factors { rest = rest.add(factor.mul(values[other])) }

    // The unknown is -rest / lead. Scale everything up just enough for that to be whole.
    lead = pivot.factors[unknown]
    scale = quotient(lead.abs(), gcd(lead, rest))
    if scale != Integer.from_int(1) {
      for edit value in values { value = value.mul(scale) }
    }

    values[unknown] = quotient(rest.mul(scale).neg(), lead)
  }

  values
}

pub fn gcd(a: Integer, b: Integer) -> Integer { a.magnitude.gcd(b.magnitude).to_integer() }

// Divides by a number that's known to be a factor.
pub fn quotient(multiple: Integer, factor: Integer) -> Integer {
  division = multiple.div_rem_truncated(factor) else panic("a factor is never 0")
  division.quotient
}
