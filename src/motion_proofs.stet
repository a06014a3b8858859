// Proves that the equations of length say just what the laws do.
part of motion

// The unknowns' values stand for that motion.
spec fn matches(rig: Rig, motion: Motion, values: Values) -> Bool {
  motion.feeds.size == rig.strands.size
    and motion.speeds.size == rig.parts.size
    and (every index in 0..rig.strands.size { laws.at(motion.feeds, index) == values.at(index) })
    and every part in 0..rig.parts.size {
      laws.at(motion.speeds, part) == speed_in(rig, values, part)
    }
}

spec fn speed_in(rig: Rig, values: Values, part: Int) -> Int { values.at(rig.strands.size + part) }

// How much more a strand grows than the rope that it's fed allows.
spec fn stretch(rig: Rig, values: Values, index: Int) -> Int {
  if not 0 <= index < rig.strands.size { return 0 }
  strand = rig.strands[index]
  faster = speed_in(rig, values, strand.to) - speed_in(rig, values, strand.from)
  runs_on = index + 1 < rig.strands.size and rig.strands[index + 1].entry is not none
  (if laws.rises(rig, index) { faster } else { -faster })
    - values.at(index)
    + (if runs_on { values.at(index + 1) } else { 0 })
}

spec fn anchors_fit(rig: Rig, values: Values, count: Int) -> Bool {
  every place, part in rig.parts {
    place >= count or part.role.moves or speed_in(rig, values, place) == 0
  }
}

spec fn strands_fit(rig: Rig, values: Values, count: Int) -> Bool {
  every index, strand in rig.strands {
    if index < count {
      stretch(rig, values, index) == 0 and (strand.entry is not none or values.at(index) == 0)
    }
  }
}

spec fn is_possible(rig: Rig, values: Values) -> Bool {
  anchors_fit(rig, values, rig.parts.size) and strands_fit(rig, values, rig.strands.size)
}

proof fn equations_are_the_laws(rig: Rig, motion: Motion, values: Values) {
  require matches(rig, motion, values)
  claim anchors_fit(rig, values, rig.parts.size) == laws.anchors_stay(rig, motion)
  claim strands_fit(rig, values, rig.strands.size) == laws.ropes_keep_length(rig, motion)
}
