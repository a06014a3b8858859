// Works out what holds the load once the hauler lets go, or refuses the capture.
import big { Integer }
import ./anchors
import ./forces { Forces }
import ./laws
import ./motion { Motion }
import ./refusal { Refusal }
import ./rig { Capture, Rig }

pub type Hold {
  // The rig as it's held, which `Rig.held_by` describes.
  pub readonly rig: Rig,
  pub readonly forces: Forces,
  pub readonly capture: Capture,
  // What the capture itself holds, on the scale of `forces`.
  pub readonly on_capture: Integer,
}
  claim laws.holds_still(@rig, @forces)
  claim anchors.borne(@rig, @forces, @rig.parts.size) == @forces.weight.value()

// Returns none if the rig has no capture, and fails with a Refusal if its capture can't hold.
pub fn solve(rig: Rig, motion: Motion) -> Hold? {
  claim if rig.progress_capture() is some(capture) {
    if succeeds {
      result is some(hold) and hold.capture == capture and hold.rig == rig.held_by(capture)
    }
  } else {
    succeeds and result is none
  }

  claim if succeeds { not rig.turns_before_capture() }

  capture = try rig.progress_capture()
  if may_run_past_source(rig, capture) {
    fail Refusal.slack_passes(rig.captured_strand(capture).rope, capture.source)
  }

  if drawn_in(rig, motion, capture).sign() <= 0 {
    fail Refusal.capture_draws_nothing(capture.source)
  }

  held = rig.held_by(capture)
  found = forces.when_let_go(held)
  pushing = held.strands_where(index => found.tensions[index].sign() < 0)

  // The capture pulls against the rope that it draws in, so a slack strand is never among these.
  if not pushing.is_empty() { fail Refusal.holding_pushes(pushing) }
  if not laws.check_held(held, found) { panic("the held rig breaks the laws") }

  proof anchors.bear_the_load(held, found)
  Hold { on_capture: load_on_capture(rig, found, capture), rig: held, forces: found, capture }
}

// A slack line can't say whether its rope is tied to a part or runs through it. A captured strand
// is solved as tied at its far end, which could mislead if that is an anchor or a turn.
fn may_run_past_source(rig: Rig, capture: Capture) -> Bool {
  before = rig.slack_before(capture) else return false
  strand = rig.captured_strand(capture)
  source = if strand.to == capture.anchor { strand.from } else { strand.to }
  rig.parts[source].role is :anchor or rig.direction(before) != rig.direction(strand)
}

// How fast hauling draws rope out of the captured strand and through the capture.
fn drawn_in(rig: Rig, motion: Motion, capture: Capture) -> Integer {
  if capture.is_slack {
    strand = rig.captured_strand(capture)
    return motion.speeds[strand.from].sub(motion.speeds[strand.to]).mul_int(rig.direction(strand))
  }

  // No rope runs through a knot.
  beyond = other_side(rig, capture) else return Integer.from_int(0)
  if beyond > capture.strand { motion.feeds[beyond] } else { motion.feeds[capture.strand].neg() }
}

// Returns the strand on the other side of the capture's pulley, or none if it has no pulley.
fn other_side(rig: Rig, capture: Capture) -> Size? {
  if capture.is_slack { return none }
  strand = rig.captured_strand(capture)
  if strand.to == capture.anchor {
    if rig.exit(capture.strand) is none { none } else { capture.strand + 1 }
  } else {
    if strand.entry is none { none } else { capture.strand - 1 }
  }
}

fn load_on_capture(rig: Rig, found: Forces, capture: Capture) -> Integer {
  tension = found.tensions[if capture.is_slack { rig.strands.size } else { capture.strand }]
  if other_side(rig, capture) is some(beyond) {
    tension.sub(found.tensions[beyond])
  } else {
    tension
  }
}

// Returns the strands that have tension, by their places in the held rig.
pub fn Hold.strands(self) -> List<Size> {
  @rig.strands_where(index => not @forces.tensions[index].is_zero())
}
