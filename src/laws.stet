// The laws of ropes and pulleys, stated for proofs and apart from the equations that the solver
// builds. Every answer is checked against them before anyone sees it. No check of one answer could
// show that a rig wouldn't collapse, so that is proved of the solver itself.
import big { Integer }
import ./forces { Forces }
import ./motion { Motion }
import ./rig { Pulleys, Rig, perfect }

// The number at an index, or 0 past either end.
pub spec fn at(numbers: [Integer], index: Int) -> Int {
  if 0 <= index < numbers.size { numbers[index].value() } else { 0 }
}

// The upward force that one strand puts on a part. It pulls each of its ends toward the other.
pub spec fn pull(rig: Rig, forces: Forces, index: Int, part: Int) -> Int {
  if not 0 <= index < rig.strands.size { return 0 }
  strand = rig.strands[index]
  tension = at(forces.tensions, index)
  on_start = if rises(rig, index) { tension } else { -tension }
  (if part == strand.from { on_start } else { 0 }) - (if part == strand.to { on_start } else { 0 })
}

pub spec fn rises(rig: Rig, index: Int) -> Bool {
  0 <= index < rig.strands.size
    and rig.parts[rig.strands[index].to].height > rig.parts[rig.strands[index].from].height
}

// The upward force that the first `count` strands put on a part.
pub spec fn net_pull(rig: Rig, forces: Forces, count: Int, part: Int) -> Int {
  if count <= 0 { return 0 }
  net_pull(rig, forces, count - 1, part) + pull(rig, forces, count - 1, part)
}

// The upward force on a part from anything but a rope: the load's weight and the hauler's effort.
pub spec fn outside_force(rig: Rig, forces: Forces, part: Int) -> Int {
  effort = rig.haul_direction() * at(forces.tensions, rig.haul_strand)
  (if part == rig.hauler { effort } else { 0 })
    - (if part == rig.load { forces.weight.value() } else { 0 })
}

pub spec fn forces_balance(rig: Rig, forces: Forces) -> Bool {
  every part in 0..rig.parts.size {
    if rig.parts[part].role.moves {
      net_pull(rig, forces, rig.strands.size, part) + outside_force(rig, forces, part) == 0
    }
  }
}

pub spec fn ropes_pull(rig: Rig, forces: Forces) -> Bool {
  forces.weight.value() > 0
    and every index in 0..rig.strands.size { at(forces.tensions, index) > 0 }
}

// How fast a strand gets longer.
pub spec fn growth(rig: Rig, motion: Motion, index: Int) -> Int {
  if not 0 <= index < rig.strands.size { return 0 }
  strand = rig.strands[index]
  faster = at(motion.speeds, strand.to) - at(motion.speeds, strand.from)
  if rises(rig, index) { faster } else { -faster }
}

// A strand only grows by rope that runs in through a pulley, and none slips past a knot or a grip.
pub spec fn ropes_keep_length(rig: Rig, motion: Motion) -> Bool {
  motion.feeds.size == rig.strands.size and every index in 0..rig.strands.size {
    growth(rig, motion, index) == at(motion.feeds, index) - at(motion.feeds, index + 1)
      and (rig.strands[index].entry is not none or at(motion.feeds, index) == 0)
  }
}

pub spec fn anchors_stay(rig: Rig, motion: Motion) -> Bool {
  every part in 0..rig.parts.size { rig.parts[part].role.moves or at(motion.speeds, part) == 0 }
}

// The rig could move like this, with every rope taut, while the hauler holds still.
pub spec fn slips(rig: Rig, motion: Motion) -> Bool {
  motion.speeds.size == rig.parts.size
    and ropes_keep_length(rig, motion)
    and anchors_stay(rig, motion)
    and at(motion.speeds, rig.hauler) == 0
}

pub spec fn is_loose(rig: Rig, part: Int) -> Bool {
  any motion: Motion { slips(rig, motion) and at(motion.speeds, part) != 0 }
}

// This is so even if its forces balance, since the least nudge would set a loose part moving.
pub spec fn would_collapse(rig: Rig) -> Bool {
  any part in 0..rig.parts.size { is_loose(rig, part) }
}

// The side of a pulley that rope runs in from has the other side's tension, times the efficiency.
pub spec fn loses_its_share(before: Int, after: Int, feed: Int, efficiency: Int) -> Bool {
  if feed > 0 {
    before * perfect == after * efficiency
  } else if feed < 0 {
    after * perfect == before * efficiency
  } else {
    before == after
  }
}

pub spec fn friction_holds(rig: Rig, motion: Motion, forces: Forces, pulleys: Pulleys) -> Bool {
  every index in 0..rig.strands.size {
    if rig.strands[index].entry is some(pulley) {
      loses_its_share(
        at(forces.tensions, index - 1),
        at(forces.tensions, index),
        at(motion.feeds, index),
        if pulleys is :ideal { perfect } else { pulley.efficiency },
      )
    }
  }
}

pub spec fn all_hold(rig: Rig, motion: Motion, forces: Forces, pulleys: Pulleys) -> Bool {
  forces_balance(rig, forces)
    and ropes_pull(rig, forces)
    and ropes_keep_length(rig, motion)
    and anchors_stay(rig, motion)
    and at(motion.speeds, rig.load) > 0
    and friction_holds(rig, motion, forces, pulleys)
}

pub fn check(rig: Rig, motion: Motion, forces: Forces, pulleys: Pulleys) -> Bool {
  require motion.speeds.size == rig.parts.size, motion.feeds.size == rig.strands.size
  require forces.tensions.size == rig.strands.size
  claim result == all_hold(rig, motion, forces, pulleys)

  check_balance(rig, forces)
    and check_pulling(rig, forces)
    and check_lengths(rig, motion)
    and check_anchors(rig, motion)
    and motion.lift(rig).sign() > 0
    and check_friction(rig, motion, forces, pulleys)
}

// With no effort and no friction, the forces balance and no rope pushes.
pub spec fn holds_still(rig: Rig, forces: Forces) -> Bool {
  forces_balance(rig, forces)
    and forces.weight.value() > 0
    and at(forces.tensions, rig.haul_strand) == 0
    and every index in 0..rig.strands.size {
      at(forces.tensions, index) >= 0
        and (rig.strands[index].entry is none
          or at(forces.tensions, index - 1) == at(forces.tensions, index))
    }
}

pub fn check_held(rig: Rig, forces: Forces) -> Bool {
  require forces.tensions.size == rig.strands.size
  claim result == holds_still(rig, forces)

  for index, strand in rig.strands {
    tension = forces.tensions[index]
    if tension.sign() < 0 { return false }
    if strand.entry is not none and forces.tensions[index - 1].compare(tension) != 0 {
      return false
    }
  }

  check_balance(rig, forces) and forces.weight.sign() > 0 and forces.effort(rig).is_zero()
}

fn check_balance(rig: Rig, forces: Forces) -> Bool {
  require forces.tensions.size == rig.strands.size
  claim result == forces_balance(rig, forces)

  for index, part in rig.parts {
    if part.role.moves and not net_force(rig, forces, index).is_zero() { return false }
  }

  true
}

fn net_force(rig: Rig, forces: Forces, part: Size) -> Integer {
  require forces.tensions.size == rig.strands.size
  claim result.value()
    == net_pull(rig, forces, rig.strands.size, part) + outside_force(rig, forces, part)

  var net = Integer.from_int(0)
  for index, strand in rig.strands {
    invariant net.value() == net_pull(rig, forces, index, part)

    if part == strand.from {
      net = net.add(forces.tensions[index].mul_int(rig.direction(strand)))
    }

    if part == strand.to {
      net = net.sub(forces.tensions[index].mul_int(rig.direction(strand)))
    }
  }

  if part == rig.hauler {
    net = net.add(forces.effort(rig).mul_int(rig.haul_direction()))
  }

  if part == rig.load { net = net.sub(forces.weight) }
  net
}

fn check_pulling(rig: Rig, forces: Forces) -> Bool {
  require forces.tensions.size == rig.strands.size
  claim result == ropes_pull(rig, forces)

  forces.weight.sign() > 0 and forces.tensions.all(tension => tension.sign() > 0)
}

fn check_lengths(rig: Rig, motion: Motion) -> Bool {
  require motion.speeds.size == rig.parts.size, motion.feeds.size == rig.strands.size
  claim result == ropes_keep_length(rig, motion)

  for index, strand in rig.strands {
    grows = motion.speeds[strand.to].sub(motion.speeds[strand.from]).mul_int(rig.direction(strand))
    runs_out = if index + 1 < rig.strands.size {
      motion.feeds[index + 1]
    } else {
      Integer.from_int(0)
    }

    if grows.compare(motion.feeds[index].sub(runs_out)) != 0 { return false }
    if strand.entry is none and not motion.feeds[index].is_zero() { return false }
  }

  true
}

fn check_anchors(rig: Rig, motion: Motion) -> Bool {
  require motion.speeds.size == rig.parts.size
  claim result == anchors_stay(rig, motion)

  for index, part in rig.parts {
    if not part.role.moves and not motion.speeds[index].is_zero() { return false }
  }

  true
}

fn check_friction(rig: Rig, motion: Motion, forces: Forces, pulleys: Pulleys) -> Bool {
  require motion.feeds.size == rig.strands.size, forces.tensions.size == rig.strands.size
  claim result == friction_holds(rig, motion, forces, pulleys)

  for index, strand in rig.strands {
    pulley = strand.entry else continue
    (before, after) = (forces.tensions[index - 1], forces.tensions[index])
    if not check_pulley(before, after, motion.feeds[index], pulley.efficiency_if(pulleys)) {
      return false
    }
  }

  true
}

fn check_pulley(before: Integer, after: Integer, feed: Integer, efficiency: Int) -> Bool {
  claim result == loses_its_share(before.value(), after.value(), feed.value(), efficiency)

  match feed.sign() {
    1 => before.mul_int(perfect).compare(after.mul_int(efficiency)) == 0
    -1 => after.mul_int(perfect).compare(before.mul_int(efficiency)) == 0
    else => before.compare(after) == 0
  }
}
