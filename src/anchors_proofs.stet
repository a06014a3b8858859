// Proves that the anchors bear the whole load while it's held.
part of anchors

// The pulls down on the anchors among the first `parts` parts, less the pulls up.
pub spec fn borne(rig: Rig, forces: Forces, parts: Int) -> Int {
  if parts <= 0 or parts > rig.parts.size { return 0 }
  (part, count) = (parts - 1, rig.strands.size)
  downward = pulls(rig, forces, count, part, false) - pulls(rig, forces, count, part, true)
  borne(rig, forces, part) + (if rig.parts[part].role is :anchor { downward } else { 0 })
}

// Every strand pulls up as much as it pulls down. So what the moving parts get, the anchors give.
pub proof fn bear_the_load(rig: Rig, forces: Forces) {
  require laws.holds_still(rig, forces)
  claim borne(rig, forces, rig.parts.size) == forces.weight.value()

  by_parts(rig, forces, rig.parts.size)
  by_strands(rig, forces, rig.strands.size)
}

// The upward pull of the first `strands` strands on the first `parts` parts.
spec fn total_pull(rig: Rig, forces: Forces, strands: Int, parts: Int) -> Int {
  if parts <= 0 { return 0 }
  total_pull(rig, forces, strands, parts - 1) + laws.net_pull(rig, forces, strands, parts - 1)
}

proof fn by_parts(rig: Rig, forces: Forces, parts: Int) {
  require 0 <= parts <= rig.parts.size, laws.holds_still(rig, forces)
  claim total_pull(rig, forces, rig.strands.size, parts) + borne(rig, forces, parts)
    == (if rig.load < parts { forces.weight.value() } else { 0 })

  if parts > 0 {
    by_parts(rig, forces, parts - 1)
    up_less_down(rig, forces, rig.strands.size, parts - 1)
  }
}

proof fn up_less_down(rig: Rig, forces: Forces, count: Int, part: Int) {
  claim pulls(rig, forces, count, part, true) - pulls(rig, forces, count, part, false)
    == laws.net_pull(rig, forces, count, part)

  if count > 0 { up_less_down(rig, forces, count - 1, part) }
}

proof fn by_strands(rig: Rig, forces: Forces, strands: Int) {
  require 0 <= strands <= rig.strands.size
  claim total_pull(rig, forces, strands, rig.parts.size) == 0

  if strands == 0 {
    no_strands(rig, forces, rig.parts.size)
  } else {
    by_strands(rig, forces, strands - 1)
    one_more_strand(rig, forces, strands - 1, rig.parts.size)
  }
}

proof fn no_strands(rig: Rig, forces: Forces, parts: Int) {
  claim total_pull(rig, forces, 0, parts) == 0
}

proof fn one_more_strand(rig: Rig, forces: Forces, index: Int, parts: Int) {
  require 0 <= index < rig.strands.size

  spec strand = rig.strands[index]
  claim total_pull(rig, forces, index + 1, parts)
    == total_pull(rig, forces, index, parts)
      + (if strand.from < parts { laws.pull(rig, forces, index, strand.from) } else { 0 })
      + (if strand.to < parts { laws.pull(rig, forces, index, strand.to) } else { 0 })

  if parts > 0 { one_more_strand(rig, forces, index, parts - 1) }
}
