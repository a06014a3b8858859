// Finds the parts that the gap keeps apart, and refuses a rig that starts with them too near.
import ./laws
import ./motion { Motion }
import ./refusal { Refusal }
import ./rig { Rig, Strand, is_above, joins }

// Hauling brings the two parts nearer, and some strand between them has a pulley at each end.
pub spec fn is_closing_pair(rig: Rig, motion: Motion, lower: Size, upper: Size) -> Bool {
  any index in 0..rig.strands.size { closes_along(rig, motion, index, lower, upper) }
}

spec fn closes_along(rig: Rig, motion: Motion, index: Int, lower: Size, upper: Size) -> Bool {
  0 <= index < rig.strands.size - 1
    and rig.strands[index].entry is not none
    and rig.strands[index + 1].entry is not none
    and joins(rig.strands[index], lower, upper)
    and is_above(rig.parts, upper, lower)
    and laws.at(motion.speeds, lower) > laws.at(motion.speeds, upper)
}

// The gap in centimeters, or 0 if the rig has none.
pub spec fn width(rig: Rig) -> Int { rig.pulley_gap()?.units else 0 }

// How near a strand's ends may come, in centimeters. It's the same for every strand between a
// closing pair, with pulleys or without.
pub spec fn clearance(rig: Rig, motion: Motion, strand: Strand) -> Int {
  claim result >= 0

  gap = rig.pulley_gap() else return 0
  is_kept_apart = is_closing_pair(rig, motion, strand.from, strand.to)
    or is_closing_pair(rig, motion, strand.to, strand.from)
  if is_kept_apart { gap.units } else { 0 }
}

// Every closing pair starts more than the gap apart.
pub spec fn starts_clear(rig: Rig, motion: Motion) -> Bool {
  gap = rig.pulley_gap() else return true
  every lower in 0..rig.parts.size {
    every upper in 0..rig.parts.size {
      if is_closing_pair(rig, motion, lower, upper) {
        rig.parts[upper].height.units - rig.parts[lower].height.units > gap.units
      }
    }
  }
}

// Fails with a Refusal if the gap leaves no room to haul.
pub fn check_start(rig: Rig, motion: Motion) {
  require motion.speeds.size == rig.parts.size
  claim succeeds == starts_clear(rig, motion)

  gap = rig.pulley_gap() else return
  var too_near = List<(Size, Size)>()
  pairs = closing_pairs(rig, motion)
  for (lower, upper) in pairs {
    invariant if too_near.is_empty() {
      every low: Size, high: Size {
        if pairs.has((low, high)) and not _rest.has((low, high)) {
          rig.parts[high].height.units - rig.parts[low].height.units > gap.units
        }
      }
    }

    apart = i128(rig.parts[upper].height.units) - rig.parts[lower].height.units
    if apart <= gap.units { too_near.push((lower, upper)) }
  }

  if not too_near.is_empty() { fail Refusal.starts_within_gap(too_near, gap) }
}

pub fn centimeters(rig: Rig) -> Int {
  claim result == width(rig)

  rig.pulley_gap()?.units else 0
}

pub fn clearances(rig: Rig, motion: Motion, strands: [Strand]) -> List<Int> {
  require motion.speeds.size == rig.parts.size
  claim result.size == strands.size
  claim every index, strand in strands { result[index] == clearance(rig, motion, strand) }

  gap = rig.pulley_gap() else return List.filled(strands.size, 0)
  pairs = closing_pairs(rig, motion)
  strands.map(strand => {
    is_kept_apart = pairs.has((strand.from, strand.to)) or pairs.has((strand.to, strand.from))
    if is_kept_apart { gap.units } else { 0 }
  })
}

// Each pair has its lower part first.
fn closing_pairs(rig: Rig, motion: Motion) -> Set<(Size, Size)> {
  require motion.speeds.size == rig.parts.size
  claim every lower: Size, upper: Size {
    result.has((lower, upper)) == is_closing_pair(rig, motion, lower, upper)
  }

  var pairs = Set<(Size, Size)>()
  for index, strand in rig.strands {
    invariant every low: Size, high: Size {
      pairs.has((low, high)) == any done in 0..index { closes_along(rig, motion, done, low, high) }
    }

    if strand.entry is none or rig.exit(index) is none { continue }
    (lower, upper) = rig.ends(strand)
    if motion.speeds[lower].compare(motion.speeds[upper]) > 0 { pairs.add((lower, upper)) }
  }

  pairs
}
