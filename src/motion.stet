// Works out how a rig moves, from the fact that no rope changes its length.
part motion_proofs

import big { Integer }
import ./laws
import ./linear { Equation, Values }
import ./rig { Rig }

// These are all on one scale, and only their ratios mean anything.
pub data Motion {
  // How fast each part rises.
  speeds: List<Integer>,
  // How fast rope runs into each strand through the pulley at its start.
  feeds: List<Integer>,
}

pub fn Motion.lift(self, rig: Rig) -> Integer { @speeds[rig.load] }

pub fn Motion.rope_pulled(self, rig: Rig) -> Integer {
  @speeds[rig.hauler].mul_int(rig.haul_direction())
}

// How fast rope runs from one strand into its neighbor, through the pulley between them.
pub fn Motion.feed_between(self, from: Size, into: Size) -> Integer {
  if into > from { @feeds[into] } else { @feeds[from].neg() }
}

// Returns the parts that are free to move while the hauler holds the rope still.
pub fn loose_parts(rig: Rig) -> List<Size> {
  claim every part in result { part < rig.parts.size }
  claim every part in 0..rig.parts.size { result.has(part) == laws.is_loose(rig, part) }

  motions = when_held(rig)
  var loose = List<Size>()
  for part in 0..rig.parts.size {
    invariant every found in loose { found < part }
    invariant every done in 0..part { loose.has(done) == laws.is_loose(rig, done) }

    if motions.any(motion => not motion.speeds[part].is_zero()) { loose.push(part) }
  }

  loose
}

// Returns ways for the rig to move while the hauler holds still, which between them move every part
// that can.
fn when_held(rig: Rig) -> List<Motion> {
  claim every motion in result { laws.slips(rig, motion) }
  claim every other: Motion {
    if laws.slips(rig, other) {
      every part in 0..rig.parts.size {
        laws.at(other.speeds, part) == 0
          or any motion in result { laws.at(motion.speeds, part) != 0 }
      }
    }
  }

  found = linear.solutions(held_equations(rig), unknown_count(rig))
  var motions = List<Motion>()
  for at, values in found {
    invariant motions.size == at
    invariant every done in 0..at { matches(rig, motions[done], linear.values_of(found[done])) }
    invariant every motion in motions { laws.slips(rig, motion) }

    motion = from_values(rig, values)
    proof equations_are_the_laws(rig, motion, linear.values_of(values))
    motions.push(motion)
  }

  prove every other: Motion {
    if laws.slips(rig, other) {
      every part in 0..rig.parts.size {
        laws.at(other.speeds, part) == 0
          or any motion in motions { laws.at(motion.speeds, part) != 0 }
      }
    }
  } by {
    values = linear.values_of(other.feeds + other.speeds)
    equations_are_the_laws(rig, other, values)
    prove every part in 0..rig.parts.size {
      if laws.at(other.speeds, part) != 0 {
        any at in 0..found.size { laws.at(motions[at].speeds, part) != 0 }
      }
    } by {
      prove values.at(rig.strands.size + part) != 0
      prove any at in 0..found.size { found[at][rig.strands.size + part].value() != 0 }
    }
  }

  motions
}

// Returns how a rig with no loose parts moves as it's hauled, or none if it can't move with all its
// ropes taut.
pub fn when_hauled(rig: Rig) -> Motion? {
  motions = linear.solutions(length_equations(rig), unknown_count(rig))
  values = try motions.first()
  sign = from_values(rig, values).rope_pulled(rig).sign()
  from_values(rig, values.map(value => value.mul_int(sign)))
}

// The unknowns are each strand's feed, and then each part's speed.
fn unknown_count(rig: Rig) -> Size { rig.strands.size + rig.parts.size }

fn speed_unknown(rig: Rig, part: Size) -> Size { rig.strands.size + part }

fn from_values(rig: Rig, values: [Integer]) -> Motion {
  claim if values.size == rig.strands.size + rig.parts.size {
    matches(rig, result, linear.values_of(values))
  }

  Motion { feeds: values[..rig.strands.size], speeds: values[rig.strands.size..] }
}

fn held_equations(rig: Rig) -> List<Equation> {
  claim every values: Values {
    linear.solves(result, values)
      == (is_possible(rig, values) and speed_in(rig, values, rig.hauler) == 0)
  }

  var equations = length_equations(rig)
  equations.push(stays_zero(speed_unknown(rig, rig.hauler)))
  equations
}

fn length_equations(rig: Rig) -> List<Equation> {
  claim every values: Values { linear.solves(result, values) == is_possible(rig, values) }

  var equations = List<Equation>()
  for index, part in rig.parts {
    if not part.role.moves { equations.push(stays_zero(speed_unknown(rig, index))) }
  }

  for index, strand in rig.strands {
    invariant every values: Values {
      linear.solves(equations, values)
        == (anchors_fit(rig, values, rig.parts.size) and strands_fit(rig, values, index))
    }

    if strand.entry is none { equations.push(stays_zero(index)) }
    equations.push(growth_equation(rig, index))
  }

  equations
}

fn stays_zero(unknown: Size) -> Equation {
  claim every values: Values { result.total(values) == values.at(unknown) }

  Equation([(1, unknown)])
}

// A strand grows by the rope that runs in, less the rope that runs out.
fn growth_equation(rig: Rig, index: Size) -> Equation {
  require index < rig.strands.size
  claim every values: Values { result.total(values) == stretch(rig, values, index) }

  strand = rig.strands[index]
  direction = rig.direction(strand)
  var growth = Equation([
    (direction, speed_unknown(rig, strand.to)),
    (-direction, speed_unknown(rig, strand.from)),
    (-1, index),
  ])
  if rig.exit(index) is not none { growth.add(Integer.from_int(1), index + 1) }
  growth
}
