// Finds where the first haul ends: at the first moment that some strand has no length left, or just
// the gap if it's between a closing pair.
import big { Integer }
import ./allowance { Allowance, margin, soonest, used_up_at }
import ./gap { clearance }
import ./laws
import ./motion { Motion }
import ./ratio { Ratio }
import ./rig { Rig, Strand, is_above }

// The strands that close first, by their places in `all_strands`, and when they do.
pub data FirstHaul { strands: List<Size>, time: Ratio }

// How fast a part's place rises. The hauler stays put while rope passes from hand to hand.
pub spec fn drift(rig: Rig, motion: Motion, part: Int) -> Int {
  if part == rig.hauler { 0 } else { laws.at(motion.speeds, part) }
}

// A part's height after that time, multiplied by `time.bottom` to keep it whole.
pub spec fn height_at(rig: Rig, motion: Motion, part: Int, time: Ratio) -> Int {
  require 0 <= part < rig.parts.size

  rig.parts[part].height.units * time.bottom.value() + drift(rig, motion, part) * time.top.value()
}

// Parts can meet along any of these, whether it's loaded or slack.
pub spec fn rigged(rig: Rig) -> [Strand] { rig.strands + rig.slack_strands() }

// How far a strand's upper end is then above its lower end, on the same scale.
pub spec fn room_at(rig: Rig, motion: Motion, index: Int, time: Ratio) -> Int {
  require 0 <= index < rigged(rig).size

  strand = rigged(rig)[index]
  rise = height_at(rig, motion, strand.to, time) - height_at(rig, motion, strand.from, time)
  if is_above(rig.parts, strand.to, strand.from) { rise } else { -rise }
}

// How much of that room is more than its ends have to keep.
pub spec fn spare_at(rig: Rig, motion: Motion, index: Int, time: Ratio) -> Int {
  require 0 <= index < rigged(rig).size

  room_at(rig, motion, index, time)
    - clearance(rig, motion, rigged(rig)[index]) * time.bottom.value()
}

// Every strand starts with some room and loses it steadily, so none can have closed any sooner.
pub spec fn is_first(rig: Rig, motion: Motion, ending: FirstHaul) -> Bool {
  ending.time.bottom.value() > 0
    and ending.time.top.value() > 0
    // Nothing has run past what it's roped to.
    and (every index in 0..rigged(rig).size { room_at(rig, motion, index, ending.time) >= 0 })
    // No closing pair is nearer than the gap.
    and (every index in 0..rigged(rig).size { spare_at(rig, motion, index, ending.time) >= 0 })
    // Something has met or stopped, and all that has is named.
    and not ending.strands.is_empty()
    and (every index in ending.strands { index < rigged(rig).size })
    and every index in 0..rigged(rig).size {
      ending.strands.has(index) == (spare_at(rig, motion, index, ending.time) == 0)
    }
}

// Said of the parts themselves: the first haul leaves no closing pair nearer than the gap.
pub proof fn keeps_the_gap(rig: Rig, motion: Motion, ending: FirstHaul, lower: Size, upper: Size) {
  require is_first(rig, motion, ending), gap.is_closing_pair(rig, motion, lower, upper)
  claim height_at(rig, motion, upper, ending.time) - height_at(rig, motion, lower, ending.time)
    >= gap.width(rig) * ending.time.bottom.value()
}

// By that time, two parts that a strand joins are nearer than they started, and than the gap.
pub spec fn crowds(rig: Rig, motion: Motion, time: Ratio) -> Bool {
  any index in 0..rigged(rig).size { crowds_along(rig, motion, index, time) }
}

spec fn crowds_along(rig: Rig, motion: Motion, index: Int, time: Ratio) -> Bool {
  require 0 <= index < rigged(rig).size

  strand = rigged(rig)[index]
  apart = (rig.parts[strand.to].height.units - rig.parts[strand.from].height.units).abs()
  room = room_at(rig, motion, index, time)
  room < apart * time.bottom.value() and room < gap.width(rig) * time.bottom.value()
}

// The loaded strands keep their places, and the slack ones follow.
pub fn all_strands(rig: Rig) -> List<Strand> {
  claim result == rigged(rig)

  rig.strands + rig.slack_strands()
}

pub fn find(rig: Rig, motion: Motion) -> FirstHaul {
  require motion.speeds.size == rig.parts.size
  proved require gap.starts_clear(rig, motion)
  claim is_first(rig, motion, result)

  all = all_strands(rig)
  clearances = gap.clearances(rig, motion, all)
  var allowances = List<Allowance>()
  for index, strand in all {
    invariant allowances.size == index
    invariant every done in 0..index {
      is_closing(rig, motion, all[done], clearances[done], allowances[done])
    }

    allowances.push(closing(rig, motion, strand, clearances[index]))
  }

  time = soonest(allowances) else panic("what rises fastest gains on whatever holds it up")
  proof {
    prove every index in 0..rigged(rig).size {
      spare_at(rig, motion, index, time) == margin(allowances[index], time)
    }
  }

  strands = used_up_at(allowances, time)
  FirstHaul { strands, time }
}

// Whether the haul brings the ends of any strand nearer than the gap, with pulleys or without.
pub fn is_crowded(rig: Rig, motion: Motion, ending: FirstHaul) -> Bool {
  require motion.speeds.size == rig.parts.size
  proved require is_first(rig, motion, ending)
  claim result == crowds(rig, motion, ending.time)

  time = ending.time
  for index, strand in all_strands(rig) {
    whole = closing(rig, motion, strand, 0)
    room = whole.length.mul(time.bottom).sub(time.top.mul(whole.speed))
    prove room.value() == room_at(rig, motion, index, time)
    is_near = whole.speed.sign() > 0 and gap.is_wider_than(rig, room, time.bottom)
    prove is_near == crowds_along(rig, motion, index, time)
    if is_near { return true }
  }

  false
}

spec fn is_closing(rig: Rig, motion: Motion, strand: Strand, kept: Int, found: Allowance) -> Bool {
  require strand.from < rig.parts.size, strand.to < rig.parts.size

  rise = rig.parts[strand.to].height.units - rig.parts[strand.from].height.units
  gain = drift(rig, motion, strand.from) - drift(rig, motion, strand.to)
  found.length.value() == (if rise > 0 { rise } else { -rise }) - kept
    and found.speed.value() == (if rise > 0 { gain } else { -gain })
}

// `kept` is the length that the strand may not lose.
fn closing(rig: Rig, motion: Motion, strand: Strand, kept: Int) -> Allowance {
  require strand.from < rig.parts.size, strand.to < rig.parts.size
  require motion.speeds.size == rig.parts.size
  claim is_closing(rig, motion, strand, kept, result)

  rise =
    Integer.from_int(rig.parts[strand.to].height.units).sub_int(rig.parts[strand.from].height.units)
  length = rise.mul_int(rig.direction(strand)).sub_int(kept)
  Allowance { length, speed: closing_speed(rig, motion, strand) }
}

pub fn closing_speed(rig: Rig, motion: Motion, strand: Strand) -> Integer {
  gain = place_speed(rig, motion, strand.from).sub(place_speed(rig, motion, strand.to))
  gain.mul_int(rig.direction(strand))
}

pub fn place_speed(rig: Rig, motion: Motion, part: Size) -> Integer {
  if part == rig.hauler { Integer.from_int(0) } else { motion.speeds[part] }
}
