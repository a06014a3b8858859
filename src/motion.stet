// Works out how a rig moves, from the fact that no rope changes its length.
import big { Integer }
import ./linear { Equation }
import ./rig { Rig }

// These are all on one scale, and only their ratios mean anything.
pub data Motion {
  // How fast each part rises.
  speeds: List<Integer>,
  // How fast rope runs into each strand through the pulley at its start.
  feeds: List<Integer>,
}

pub fn Motion.lift(self, rig: Rig) -> Integer { @speeds[rig.load] }

pub fn Motion.rope_pulled(self, rig: Rig) -> Integer {
  @speeds[rig.hauler].mul_int(rig.haul_direction())
}

// Returns the parts that are free to move while the hauler holds the rope still.
pub fn loose_parts(rig: Rig) -> List<Size> {
  held = length_equations(rig) + [Equation([(1, speed_unknown(rig, rig.hauler))])]
  motions = linear.solutions(held, unknown_count(rig)).map(values => from_values(rig, values))
  var loose = List<Size>()
  for part in 0..rig.parts.size {
    if motions.any(motion => not motion.speeds[part].is_zero()) { loose.push(part) }
  }

  loose
}

// Returns how a rig with no loose parts moves as it's hauled, or none if it can't move with all its
// ropes taut.
pub fn when_hauled(rig: Rig) -> Motion? {
  motions = linear.solutions(length_equations(rig), unknown_count(rig))
  values = try motions.first()
  sign = from_values(rig, values).rope_pulled(rig).sign()
  from_values(rig, values.map(value => value.mul_int(sign)))
}

// The unknowns are each strand's feed, and then each part's speed.
fn unknown_count(rig: Rig) -> Size { rig.strands.size + rig.parts.size }

fn speed_unknown(rig: Rig, part: Size) -> Size { rig.strands.size + part }

fn from_values(rig: Rig, values: [Integer]) -> Motion {
  Motion { feeds: values[..rig.strands.size], speeds: values[rig.strands.size..] }
}

fn length_equations(rig: Rig) -> List<Equation> {
  var equations = List<Equation>()
  for index, part in rig.parts {
    if not part.role.moves { equations.push(Equation([(1, speed_unknown(rig, index))])) }
  }

  for index, strand in rig.strands {
    if strand.entry is none { equations.push(Equation([(1, index)])) }

    // A strand grows by the rope that runs in, less the rope that runs out.
    direction = rig.direction(strand)
    var growth = Equation([
      (direction, speed_unknown(rig, strand.to)),
      (-direction, speed_unknown(rig, strand.from)),
      (-1, index),
    ])
    if rig.exit(index) is not none { growth.add(Integer.from_int(1), index + 1) }
    equations.push(growth)
  }

  equations
}
