// Works out a rig's tensions, from the balance of forces on each part that moves.
import big { Integer }
import ./laws
import ./linear { Equation }
import ./motion { Motion }
import ./rig { Pulleys, Rig, perfect }

// These are all on one scale, and only their ratios mean anything.
pub data Forces { tensions: List<Integer>, weight: Integer }

pub fn Forces.effort(self, rig: Rig) -> Integer {
  // The solver's claims use this too, so it's tied to the tension that the laws give the hauler.
  claim result.value() == laws.at(@tensions, rig.haul_strand)

  @tensions[rig.haul_strand]
}

// Returns the tensions that keep the load moving steadily, or none unless just one set does. A
// strand that would have to push gets a tension below 0.
pub fn when_hauled(rig: Rig, motion: Motion, pulleys: Pulleys) -> Forces? {
  [forces] = solve(rig, equations(rig, motion.feeds, pulleys)) else return none
  if forces.weight.is_zero() { return none }
  forces.times(forces.weight.sign())
}

// Returns the strands that could be tightened against each other with no load and no effort. How
// they'd share a load depends on their stretch.
pub fn rival_strands(rig: Rig) -> List<Size> {
  no_effort = Equation([(1, rig.haul_strand)])
  strains = solve(rig, unloaded_equations(rig) + [no_effort])
  rig.strands_where(index => strains.any(strain => not strain.tensions[index].is_zero()))
}

// Returns the tensions that would resist the hauler, in a rig that can't move and has no rival
// strands.
pub fn when_locked(rig: Rig) -> Forces {
  [forces] = solve(rig, unloaded_equations(rig)) else panic("a locked rig resists in just one way")
  forces.times(forces.effort(rig).sign())
}

// Returns the tensions that hold the load with no effort, in a rig whose capture stops its one way
// of moving. A strand that would have to push gets a tension below 0.
pub fn when_let_go(held: Rig) -> Forces {
  no_effort = Equation([(1, held.haul_strand)])
  [forces] = solve(held, resting_equations(held) + [no_effort])
    else panic("a capture that draws rope in holds the load in just one way")
  forces.times(forces.weight.sign())
}

fn Forces.times(self, factor: Int) -> Forces {
  Forces {
    tensions: @tensions.map(tension => tension.mul_int(factor)),
    weight: @weight.mul_int(factor),
  }
}

// The unknowns are each strand's tension, and then the load's weight.
fn weight_unknown(rig: Rig) -> Size { rig.strands.size }

fn solve(rig: Rig, system: [Equation]) -> List<Forces> {
  last = weight_unknown(rig)
  linear.solutions(system, last + 1)
    .map(values => Forces { tensions: values[..last], weight: values[last] })
}

fn unloaded_equations(rig: Rig) -> List<Equation> {
  resting_equations(rig) + [Equation([(1, weight_unknown(rig))])]
}

fn resting_equations(rig: Rig) -> List<Equation> {
  equations(rig, List.filled(rig.strands.size, Integer.from_int(0)), :ideal)
}

fn equations(rig: Rig, feeds: [Integer], pulleys: Pulleys) -> List<Equation> {
  var system = List<Equation>()
  for index, strand in rig.strands {
    pulley = strand.entry else continue
    kept = pulley.efficiency_if(pulleys)

    // Friction takes from the side that the rope runs in from.
    system.push(match feeds[index].sign() {
      1 => Equation([(perfect, index - 1), (-kept, index)])
      -1 => Equation([(kept, index - 1), (-perfect, index)])
      else => Equation([(1, index - 1), (-1, index)])
    })
  }

  // A strand pulls its two ends toward each other.
  var upward = List.filled(rig.parts.size, List<(Int, Size)>())
  for index, strand in rig.strands {
    upward[strand.from].push((rig.direction(strand), index))
    upward[strand.to].push((-rig.direction(strand), index))
  }

  upward[rig.load].push((-1, weight_unknown(rig)))
  upward[rig.hauler].push((rig.haul_direction(), rig.haul_strand))
  for index, part in rig.parts {
    if part.role.moves { system.push(Equation(upward[index])) }
  }

  system
}
