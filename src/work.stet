// Proves that the laws give nothing for free: the load never gains more work than the hauler puts
// in, and with perfect pulleys it gains all of it. The proof adds up the work that the strands do
// on the parts in two ways, part by part and strand by strand.
import ./forces { Forces }
import ./laws { at }
import ./motion { Motion }
import ./rig { Pulleys, Rig, perfect }

// Effort times rope pulled.
pub spec fn put_in(rig: Rig, motion: Motion, forces: Forces) -> Int {
  at(forces.tensions, rig.haul_strand) * (rig.haul_direction() * at(motion.speeds, rig.hauler))
}

// Load times lift.
pub spec fn got_out(rig: Rig, motion: Motion, forces: Forces) -> Int {
  forces.weight.value() * at(motion.speeds, rig.load)
}

pub proof fn is_never_free(rig: Rig, motion: Motion, forces: Forces, pulleys: Pulleys) {
  require laws.all_hold(rig, motion, forces, pulleys)
  claim got_out(rig, motion, forces) <= put_in(rig, motion, forces)
  claim if pulleys is :ideal { got_out(rig, motion, forces) == put_in(rig, motion, forces) }

  by_parts(rig, motion, forces, rig.parts.size)
  by_strands(rig, motion, forces, pulleys, rig.strands.size)
}

pub proof fn real_is_no_better(rig: Rig, motion: Motion, ideal: Forces, real: Forces) {
  require laws.all_hold(rig, motion, ideal, :ideal), laws.all_hold(rig, motion, real, :real)

  spec ideal_effort = at(ideal.tensions, rig.haul_strand)
  spec real_effort = at(real.tensions, rig.haul_strand)
  claim real.weight.value() * ideal_effort <= ideal.weight.value() * real_effort

  is_never_free(rig, motion, ideal, :ideal)
  is_never_free(rig, motion, real, :real)

  // Both share one motion, so comparing their work compares their advantages.
  lift = at(motion.speeds, rig.load)
  prove real.weight.value() * ideal_effort * lift <= put_in(rig, motion, real) * ideal_effort
}

// The work that the first `strands` strands do on the first `parts` parts.
spec fn done(rig: Rig, motion: Motion, forces: Forces, strands: Int, parts: Int) -> Int {
  if parts <= 0 { return 0 }
  done(rig, motion, forces, strands, parts - 1)
    + at(motion.speeds, parts - 1) * laws.net_pull(rig, forces, strands, parts - 1)
}

// Anchors stay still and the other parts are balanced, so only the load and the hauler count.
proof fn by_parts(rig: Rig, motion: Motion, forces: Forces, parts: Int) {
  require 0 <= parts <= rig.parts.size
  require laws.forces_balance(rig, forces), laws.anchors_stay(rig, motion)
  claim done(rig, motion, forces, rig.strands.size, parts)
    == (if rig.load < parts { got_out(rig, motion, forces) } else { 0 })
      - (if rig.hauler < parts { put_in(rig, motion, forces) } else { 0 })

  if parts > 0 { by_parts(rig, motion, forces, parts - 1) }
}

// What one strand passes through a pulley, the next takes up, less any friction.
proof fn by_strands(rig: Rig, motion: Motion, forces: Forces, pulleys: Pulleys, strands: Int) {
  require 0 <= strands <= rig.strands.size, laws.all_hold(rig, motion, forces, pulleys)

  spec passed_on = at(forces.tensions, strands - 1) * at(motion.feeds, strands)
  claim done(rig, motion, forces, strands, rig.parts.size) <= passed_on
  claim if pulleys is :ideal {
    done(rig, motion, forces, strands, rig.parts.size) == passed_on
  }

  if strands == 0 {
    no_strands(rig, motion, forces, rig.parts.size)
  } else {
    last = strands - 1
    by_strands(rig, motion, forces, pulleys, last)
    one_more_strand(rig, motion, forces, last, rig.parts.size)
    tension = at(forces.tensions, last)
    prove done(rig, motion, forces, strands, rig.parts.size)
      == done(rig, motion, forces, last, rig.parts.size) - tension * laws.growth(rig, motion, last)
    if rig.strands[last].entry is some(pulley) {
      efficiency = if pulleys is :ideal { perfect } else { pulley.efficiency }
      friction_takes(at(forces.tensions, last - 1), tension, at(motion.feeds, last), efficiency)
    }
  }
}

proof fn no_strands(rig: Rig, motion: Motion, forces: Forces, parts: Int) {
  claim done(rig, motion, forces, 0, parts) == 0
}

// A strand works only on the parts at its two ends.
proof fn one_more_strand(rig: Rig, motion: Motion, forces: Forces, index: Int, parts: Int) {
  require 0 <= index < rig.strands.size

  spec strand = rig.strands[index]
  spec tension = at(forces.tensions, index)
  spec on_start = if laws.rises(rig, index) { tension } else { -tension }
  claim done(rig, motion, forces, index + 1, parts)
    == done(rig, motion, forces, index, parts)
      + (if strand.from < parts { on_start * at(motion.speeds, strand.from) } else { 0 })
      - (if strand.to < parts { on_start * at(motion.speeds, strand.to) } else { 0 })

  if parts > 0 { one_more_strand(rig, motion, forces, index, parts - 1) }
}

proof fn friction_takes(before: Int, after: Int, feed: Int, efficiency: Int) {
  require before >= 0, after >= 0, 0 < efficiency <= perfect
  require laws.loses_its_share(before, after, feed, efficiency)
  claim before * feed <= after * feed
  claim if efficiency == perfect { before == after }
}
