// Finds where a haul ends: at the first moment that some strand has no length left, or just the gap
// if it's between a closing pair.
import big { Integer }
import ./gap { clearance }
import ./laws
import ./motion { Motion }
import ./rig { Rig, Strand, is_above }

// The centimeters that a strand has to lose, and how fast it shrinks on the motion's scale. They're
// gone after a time of length / speed.
pub data Closing { length: Integer, speed: Integer }

// The strands that close first, by their places in `all_strands`, and when they do.
pub data Reset { strands: List<Size>, time: Closing }

// How fast a part's place rises. The hauler stays put while rope passes from hand to hand.
pub spec fn drift(rig: Rig, motion: Motion, part: Int) -> Int {
  if part == rig.hauler { 0 } else { laws.at(motion.speeds, part) }
}

// A part's height after that time, multiplied by `time.speed` to keep it whole.
pub spec fn height_at(rig: Rig, motion: Motion, part: Int, time: Closing) -> Int {
  require 0 <= part < rig.parts.size

  rig.parts[part].height.units * time.speed.value() + drift(rig, motion, part) * time.length.value()
}

// Parts can meet along any of these, whether it's loaded or slack.
pub spec fn rigged(rig: Rig) -> [Strand] { rig.strands + rig.slack_strands() }

// How far a strand's upper end is then above its lower end, on the same scale.
pub spec fn room_at(rig: Rig, motion: Motion, index: Int, time: Closing) -> Int {
  require 0 <= index < rigged(rig).size

  strand = rigged(rig)[index]
  rise = height_at(rig, motion, strand.to, time) - height_at(rig, motion, strand.from, time)
  if is_above(rig.parts, strand.to, strand.from) { rise } else { -rise }
}

// How much of that room is more than its ends have to keep.
pub spec fn spare_at(rig: Rig, motion: Motion, index: Int, time: Closing) -> Int {
  require 0 <= index < rigged(rig).size

  room_at(rig, motion, index, time)
    - clearance(rig, motion, rigged(rig)[index]) * time.speed.value()
}

// Every strand starts with some room and loses it steadily, so none can have closed any sooner.
pub spec fn is_first(rig: Rig, motion: Motion, ending: Reset) -> Bool {
  ending.time.speed.value() > 0
    and ending.time.length.value() > 0
    // Nothing has run past what it's roped to.
    and (every index in 0..rigged(rig).size { room_at(rig, motion, index, ending.time) >= 0 })
    // No closing pair is nearer than the gap.
    and (every index in 0..rigged(rig).size { spare_at(rig, motion, index, ending.time) >= 0 })
    // Something has met or stopped, and all that has is named.
    and not ending.strands.is_empty()
    and (every index in ending.strands { index < rigged(rig).size })
    and every index in 0..rigged(rig).size {
      ending.strands.has(index) == (spare_at(rig, motion, index, ending.time) == 0)
    }
}

// Said of the parts themselves: the first haul leaves no closing pair nearer than the gap.
pub proof fn keeps_the_gap(rig: Rig, motion: Motion, ending: Reset, lower: Size, upper: Size) {
  require is_first(rig, motion, ending), gap.is_closing_pair(rig, motion, lower, upper)
  claim height_at(rig, motion, upper, ending.time) - height_at(rig, motion, lower, ending.time)
    >= gap.width(rig) * ending.time.speed.value()
}

// By that time, two parts that a strand joins are nearer than they started, and than the gap.
pub spec fn crowds(rig: Rig, motion: Motion, time: Closing) -> Bool {
  any index in 0..rigged(rig).size { crowds_along(rig, motion, index, time) }
}

spec fn crowds_along(rig: Rig, motion: Motion, index: Int, time: Closing) -> Bool {
  require 0 <= index < rigged(rig).size

  strand = rigged(rig)[index]
  apart = (rig.parts[strand.to].height.units - rig.parts[strand.from].height.units).abs()
  room = room_at(rig, motion, index, time)
  room < apart * time.speed.value() and room < gap.width(rig) * time.speed.value()
}

// The loaded strands keep their places, and the slack ones follow.
pub fn all_strands(rig: Rig) -> List<Strand> {
  claim result == rigged(rig)

  rig.strands + rig.slack_strands()
}

pub fn first(rig: Rig, motion: Motion) -> Reset {
  require motion.speeds.size == rig.parts.size
  proved require gap.starts_clear(rig, motion)
  claim is_first(rig, motion, result)

  all = all_strands(rig)
  clearances = gap.clearances(rig, motion, all)
  var closings = List<Closing>()
  for index, strand in all {
    invariant closings.size == index
    invariant every done in 0..index {
      is_closing(rig, motion, all[done], clearances[done], closings[done])
    }

    closings.push(closing(rig, motion, strand, clearances[index]))
  }

  soonest = find_soonest(closings) else panic("what rises fastest gains on whatever holds it up")
  time = closings[soonest]
  proof {
    prove every index in 0..rigged(rig).size {
      spare_at(rig, motion, index, time) == margin(closings[index], time)
    }
  }

  strands = gone_at(closings, time)
  Reset { strands, time }
}

// Whether the haul brings the ends of any strand nearer than the gap, with pulleys or without.
pub fn is_crowded(rig: Rig, motion: Motion, ending: Reset) -> Bool {
  require motion.speeds.size == rig.parts.size
  proved require is_first(rig, motion, ending)
  claim result == crowds(rig, motion, ending.time)

  time = ending.time
  for index, strand in all_strands(rig) {
    whole = closing(rig, motion, strand, 0)
    room = whole.length.mul(time.speed).sub(time.length.mul(whole.speed))
    prove room.value() == room_at(rig, motion, index, time)
    is_near = whole.speed.sign() > 0 and gap.is_wider_than(rig, room, time.speed)
    prove is_near == crowds_along(rig, motion, index, time)
    if is_near { return true }
  }

  false
}

spec fn is_closing(rig: Rig, motion: Motion, strand: Strand, kept: Int, found: Closing) -> Bool {
  require strand.from < rig.parts.size, strand.to < rig.parts.size

  rise = rig.parts[strand.to].height.units - rig.parts[strand.from].height.units
  gain = drift(rig, motion, strand.from) - drift(rig, motion, strand.to)
  found.length.value() == (if rise > 0 { rise } else { -rise }) - kept
    and found.speed.value() == (if rise > 0 { gain } else { -gain })
}

// `kept` is the length that the strand may not lose.
fn closing(rig: Rig, motion: Motion, strand: Strand, kept: Int) -> Closing {
  require strand.from < rig.parts.size, strand.to < rig.parts.size
  require motion.speeds.size == rig.parts.size
  claim is_closing(rig, motion, strand, kept, result)

  rise =
    Integer.from_int(rig.parts[strand.to].height.units).sub_int(rig.parts[strand.from].height.units)
  length = rise.mul_int(rig.direction(strand)).sub_int(kept)
  Closing { length, speed: closing_speed(rig, motion, strand) }
}

pub fn closing_speed(rig: Rig, motion: Motion, strand: Strand) -> Integer {
  gain = place_speed(rig, motion, strand.from).sub(place_speed(rig, motion, strand.to))
  gain.mul_int(rig.direction(strand))
}

pub fn place_speed(rig: Rig, motion: Motion, part: Size) -> Integer {
  if part == rig.hauler { Integer.from_int(0) } else { motion.speeds[part] }
}

// What's left of a strand at a time, multiplied by `time.speed`.
pub spec fn margin(strand: Closing, time: Closing) -> Int {
  strand.length.value() * time.speed.value() - time.length.value() * strand.speed.value()
}

// Returns -1, 0 or 1 as the strand is gone before that time, at it, or later if ever.
fn compare(strand: Closing, time: Closing) -> Int {
  claim (result < 0) == (margin(strand, time) < 0) and (result == 0) == (margin(strand, time) == 0)

  strand.length.mul(time.speed).compare(time.length.mul(strand.speed))
}

pub fn find_soonest(closings: [Closing]) -> Size? {
  proved require every each_one in closings { each_one.length.value() >= 0 }
  claim if result is some(best) {
    best < closings.size
      and closings[best].speed.value() > 0
      and every other in closings { margin(other, closings[best]) >= 0 }
  }

  var soonest = try closings.find_where(strand => strand.speed.sign() > 0)
  for index, strand in closings {
    invariant 0 <= soonest < closings.size and closings[soonest].speed.value() > 0
    invariant every done in 0..index { margin(closings[done], closings[soonest]) >= 0 }

    if compare(strand, closings[soonest]) < 0 {
      prove every done in 0..index { margin(closings[done], strand) >= 0 } by {
        sooner_still(closings[done], closings[soonest], strand)
      }

      soonest = index
    }
  }

  soonest
}

fn gone_at(closings: [Closing], time: Closing) -> List<Size> {
  claim every index in result { index < closings.size }
  claim every index in 0..closings.size {
    result.has(index) == (margin(closings[index], time) == 0)
  }

  var gone = List<Size>()
  for index, strand in closings {
    invariant every found in gone { found < index }

    if compare(strand, time) == 0 { gone.push(index) }
  }

  gone
}

proof fn sooner_still(strand: Closing, time: Closing, sooner: Closing) {
  require strand.length.value() >= 0, time.length.value() >= 0, sooner.length.value() >= 0
  require time.speed.value() > 0, margin(strand, time) >= 0, margin(sooner, time) < 0
  claim sooner.speed.value() > 0 and margin(strand, sooner) >= 0

  speed = strand.speed.value()
  if speed > 0 {
    prove margin(strand, sooner) * time.speed.value()
      == margin(strand, time) * sooner.speed.value() - margin(sooner, time) * speed
  }
}
