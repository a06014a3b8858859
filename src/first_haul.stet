// Finds where the first haul ends: at the first moment that some strand has no length left, or just
// the gap if it's between a closing pair.
import ./allowance { margin, soonest, used_up_at }
import ./gap { clearance }
import ./motion { Motion }
import ./ratio { Ratio }
import ./rig { Rig, is_above }
import ./stage { Stage, drift, gain, rigged, room }

pub data FirstHaul {
  // The strands that end it, by their places in `all_strands`.
  strands: List<Size>,
  // How long it lasts.
  time: Ratio,
  // Whether it brings the ends of any strand together, or nearer than the gap. Real gear would stop
  // it sooner.
  is_crowded: Bool,
}

// A part's height after that time, multiplied by `time.bottom` to keep it whole.
pub spec fn height_at(rig: Rig, motion: Motion, part: Int, time: Ratio) -> Int {
  require 0 <= part < rig.parts.size

  rig.parts[part].height.units * time.bottom.value() + drift(rig, motion, part) * time.top.value()
}

// How far a strand's upper end is then above its lower end, on the same scale.
pub spec fn room_at(rig: Rig, motion: Motion, index: Int, time: Ratio) -> Int {
  require 0 <= index < rigged(rig).size

  strand = rigged(rig)[index]
  rise = height_at(rig, motion, strand.to, time) - height_at(rig, motion, strand.from, time)
  if is_above(rig.parts, strand.to, strand.from) { rise } else { -rise }
}

// How much of that room is more than its ends have to keep.
pub spec fn spare_at(rig: Rig, motion: Motion, index: Int, time: Ratio) -> Int {
  require 0 <= index < rigged(rig).size

  room_at(rig, motion, index, time)
    - clearance(rig, motion, rigged(rig)[index]) * time.bottom.value()
}

// Every strand starts with some room and loses it steadily, so none can have closed any sooner.
pub spec fn is_first(rig: Rig, motion: Motion, ending: FirstHaul) -> Bool {
  ending.time.bottom.value() > 0
    and ending.time.top.value() > 0
    // Nothing has run past what it's roped to.
    and (every index in 0..rigged(rig).size { room_at(rig, motion, index, ending.time) >= 0 })
    // No closing pair is nearer than the gap.
    and (every index in 0..rigged(rig).size { spare_at(rig, motion, index, ending.time) >= 0 })
    // Something has met or stopped, and all that has is named.
    and not ending.strands.is_empty()
    and (every index in ending.strands { index < rigged(rig).size })
    and every index in 0..rigged(rig).size {
      ending.strands.has(index) == (spare_at(rig, motion, index, ending.time) == 0)
    }
}

// Said of the parts themselves: the first haul leaves no closing pair nearer than the gap.
pub proof fn keeps_the_gap(rig: Rig, motion: Motion, ending: FirstHaul, lower: Size, upper: Size) {
  require is_first(rig, motion, ending), gap.is_closing_pair(rig, motion, lower, upper)
  claim height_at(rig, motion, upper, ending.time) - height_at(rig, motion, lower, ending.time)
    >= gap.width(rig) * ending.time.bottom.value()
}

// By that time, two parts that a strand joins are nearer than they started, and either touch or are
// less than the gap apart.
pub spec fn crowds(rig: Rig, motion: Motion, time: Ratio) -> Bool {
  any index in 0..rigged(rig).size { crowds_along(rig, motion, index, time) }
}

spec fn crowds_along(rig: Rig, motion: Motion, index: Int, time: Ratio) -> Bool {
  require 0 <= index < rigged(rig).size

  strand = rigged(rig)[index]
  apart = (rig.parts[strand.to].height.units - rig.parts[strand.from].height.units).abs()
  left = room_at(rig, motion, index, time)
  left < apart * time.bottom.value() and (left == 0 or left < gap.width(rig) * time.bottom.value())
}

pub fn find(rig: Rig, motion: Motion) -> FirstHaul {
  require motion.speeds.size == rig.parts.size
  proved require gap.starts_clear(rig, motion)
  claim is_first(rig, motion, result), result.is_crowded == crowds(rig, motion, result.time)

  start = Stage(rig, motion)
  allowances = start.allowances()

  // Every strand starts with something to spare, so the haul goes some way.
  prove every allowance in allowances { allowance.length.value() > 0 }
  time = soonest(allowances) else panic("what rises fastest gains on whatever holds it up")
  prove every index in 0..rigged(rig).size {
    spare_at(rig, motion, index, time) == margin(allowances[index], time)
  } by {
    from_start(start, index, time)
  }

  FirstHaul { strands: used_up_at(allowances, time), is_crowded: is_crowded(start, time), time }
}

fn is_crowded(start: Stage, time: Ratio) -> Bool {
  proved require start.is_start(), time.top.value() > 0, time.bottom.value() > 0
  claim result == crowds(start.rig, start.motion, time)

  width = gap.centimeters(start.rig)
  for index, strand in start.strands {
    (whole, beyond_gap) = (start.allowance(strand, 0), start.allowance(strand, width))
    is_near = whole.speed.sign() > 0 and (whole.compare(time) == 0 or beyond_gap.compare(time) < 0)
    proof from_start(start, index, time)

    // A strand ends shorter than it started just if it's shrinking.
    prove (whole.speed.value() > 0)
      == (margin(whole, time) < whole.length.value() * time.bottom.value())
    prove margin(whole, time) == room_at(start.rig, start.motion, index, time)
    prove margin(beyond_gap, time) == margin(whole, time) - width * time.bottom.value()
    prove is_near == crowds_along(start.rig, start.motion, index, time)
    if is_near { return true }
  }

  false
}

// A strand's room at any time is what it had at the start, less what it has lost since.
proof fn from_start(start: Stage, index: Int, time: Ratio) {
  require start.is_start(), 0 <= index < rigged(start.rig).size

  spec strand = rigged(start.rig)[index]
  spec apart = room(start.rig, start.scale, start.risen, strand)
  claim apart
    == (start.rig.parts[strand.to].height.units - start.rig.parts[strand.from].height.units).abs()
  claim room_at(start.rig, start.motion, index, time)
    == apart * time.bottom.value() - time.top.value() * gain(start.rig, start.motion, strand)
}
