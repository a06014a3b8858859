// Works out what holds the load once the hauler lets go, or refuses the capture.
import big { Integer }
import ./anchors
import ./forces { Forces }
import ./laws
import ./motion { Motion }
import ./refusal { Refusal }
import ./rig { Capture, Rig, Strand }

pub type Hold {
  // The rig as it's held, which `Rig.held_by` describes.
  pub readonly rig: Rig,
  pub readonly forces: Forces,
  pub readonly capture: Capture,
  // What the capture itself holds, on the scale of `forces`.
  pub readonly on_capture: Integer,
}
  claim laws.holds_still(@rig, @forces)
  claim anchors.borne(@rig, @forces, @rig.parts.size) == @forces.weight.value()

// Returns none if the rig has no capture, and fails with a Refusal if its capture can't hold.
pub fn solve(rig: Rig, motion: Motion) -> Hold? {
  claim if rig.progress_capture() is some(capture) {
    if succeeds {
      result is some(hold) and hold.capture == capture and hold.rig == rig.held_by(capture)
    }
  } else {
    succeeds and result is none
  }

  claim if succeeds { not rig.turns_before_capture() }

  capture = try rig.progress_capture()
  if may_run_past_source(rig, capture) {
    fail Refusal.slack_passes(capture.rope, capture.source_name)
  }

  if drawn_in(rig, motion, capture).sign() <= 0 {
    fail Refusal.capture_draws_nothing(capture.source_name)
  }

  held = rig.held_by(capture)
  found = forces.when_let_go(held)
  pushing = held.strands_where(index => found.tensions[index].sign() < 0)

  // The capture pulls against the rope that it draws in, so a slack strand is never among these.
  if not pushing.is_empty() { fail Refusal.holding_pushes(pushing) }
  if not laws.check_held(held, found) { panic("the held rig breaks the laws") }

  proof anchors.bear_the_load(held, found)
  Hold { on_capture: load_on_capture(rig, found, capture), rig: held, forces: found, capture }
}

// A slack line can't say whether its rope is tied to a part or runs through it. A captured strand
// is solved as tied at its far end, which could mislead if that is an anchor or a turn.
fn may_run_past_source(rig: Rig, capture: Capture) -> Bool {
  :slack(_, some(before)) = capture.seat else return false
  rig.parts[capture.source].role is :anchor
    or rig.way(before, capture.source) != rig.way(capture.source, capture.anchor)
}

// How fast hauling draws rope out of the captured strand and through the capture.
fn drawn_in(rig: Rig, motion: Motion, capture: Capture) -> Integer {
  match capture.seat {
    :knot(_) => Integer.from_int(0)
    :pulley(strand, beyond) => motion.feed_between(strand, beyond)
    :slack(_, _) => motion.speeds[capture.source].mul_int(rig.way(capture.source, capture.anchor))
  }
}

fn load_on_capture(rig: Rig, found: Forces, capture: Capture) -> Integer {
  tension = found.tensions[rig.held_place(capture)]
  if capture.seat is :pulley(_, beyond) { tension.sub(found.tensions[beyond]) } else { tension }
}

// Returns the strands that have tension, by their places in the held rig.
pub fn Hold.strands(self) -> List<Size> {
  @rig.strands_where(index => not @forces.tensions[index].is_zero())
}

// Whether a strand of the held rig is one that hangs slack in a haul.
pub fn Hold.was_slack(self, strand: Strand) -> Bool {
  @capture.seat is :slack(_, _) and strand.rope == @capture.rope
}

// Names a strand of the held rig as the rig's description does.
pub fn Hold.strand_name(self, described: Rig, index: Size) -> Text {
  // The held rig has a knot in place of the capture's pulley, so it only names a slack strand.
  if @was_slack(@rig.strands[index]) {
    @rig.strand_name(index)
  } else {
    described.strand_name(index)
  }
}
