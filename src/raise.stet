// Plans a whole raise, haul by haul.
import ./gap
import ./holding { Hold }
import ./motion { Motion }
import ./ratio { Ratio }
import ./rig { Lift, Rig, Strand }
import ./stage { Stage }

pub const max_hauls = 1000

pub type Shortfall = cannot_reset | too_many_hauls | next_haul_too_short

// What a raise comes to. Its lengths are in meters.
pub data Summary {
  wanted: Lift,
  lift: Ratio,
  hauls: Size,
  last_lift: Ratio,
  rope_pulled: Ratio,
  // The parts that go back at each reset, if there is one.
  taken_back: List<Size>,
  shortfall: Shortfall?,
}

data Plan { end: Stage, shortfall: Shortfall? }

// Returns none unless the rig asks for a raise.
pub fn summarize(rig: Rig, motion: Motion, hold: Hold?) -> Summary? {
  proved require gap.starts_clear(rig, motion)

  wanted = try rig.lift_wanted()
  Plan { end, shortfall } = plan(rig, motion, hold, wanted)
  lift = end.in_meters(end.lift())
  Summary {
    wanted,
    lift,
    hauls: end.hauls.size,
    last_lift: end.in_meters(end.hauls[end.hauls.size - 1]),
    rope_pulled: lift.times(Ratio(motion.rope_pulled(rig), motion.lift(rig))),
    taken_back: if hold is some(held) { parts_taken_back(rig, held) } else { [] },
    shortfall,
  }
}

// Every haul after the first lifts at least a centimeter, or finishes the raise.
spec fn hauls_are_worthwhile(stage: Stage, wanted: Lift) -> Bool {
  every index in 1..stage.hauls.size {
    stage.lifts_a_centimeter(index)
      or (index == stage.hauls.size - 1 and stage.short_by(wanted) == 0)
  }
}

fn plan(rig: Rig, motion: Motion, hold: Hold?, wanted: Lift) -> Plan {
  proved require gap.starts_clear(rig, motion)
  claim result.end.rig == rig, result.end.motion == motion, 1 <= result.end.hauls.size <= 1000

  // The lift is the one wanted unless there's a shortfall. Then it's less, and parts have met or
  // stopped.
  claim if result.shortfall is none {
    result.end.short_by(wanted) == 0
  } else {
    result.end.short_by(wanted) > 0
      and result.end.has_meeting()
      and (result.shortfall == :too_many_hauls) == (result.end.hauls.size == 1000)
  }

  claim if hold is none { result.end.hauls.size == 1 }
  claim hauls_are_worthwhile(result.end, wanted)

  var stage = Stage(rig, motion)
  reset = hold.map(held => (parts_taken_back(rig, held), fixed_spans(rig, held)))
  stage.haul(wanted)
  loop {
    invariant stage.short_by(wanted) == 0 or (stage.short_by(wanted) > 0 and stage.has_meeting())

    if stage.lift_left(wanted).is_zero() { return Plan { end: stage, shortfall: none } }
    if stage.hauls.size == max_hauls { return Plan { end: stage, shortfall: :too_many_hauls } }

    // The reset and the next haul are tried on a copy, since a haul that's too short gets neither.
    var next = stage
    is_reset = reset is some((parts, spans)) and next.take_back(parts, spans)
    if not is_reset { return Plan { end: stage, shortfall: :cannot_reset } }
    next.haul(wanted)
    if next.last_haul_is_tiny() and not next.lift_left(wanted).is_zero() {
      return Plan { end: stage, shortfall: :next_haul_too_short }
    }

    stage = next
  }
}

// Returns the parts that go back to their starting heights at a reset, in the order described.
fn parts_taken_back(rig: Rig, hold: Hold) -> List<Size> {
  claim not result.has(rig.load)

  var pulling = List.filled(rig.parts.size, List<Size>())
  for index in hold.strands() {
    pulling[hold.rig.strands[index].from].push(index)
    pulling[hold.rig.strands[index].to].push(index)
  }

  var parts = List<Size>()
  for index, part in rig.parts {
    goes_back = match part.role {
      :grip => pulling[index].is_empty() or can_slide(hold, pulling[index])
      :block => pulling[index].is_empty()
      :anchor | :load | :hauler => false
    }

    if goes_back { parts.push(index) }
  }

  parts
}

// Whether a grip can slide while those held strands pull on it.
fn can_slide(hold: Hold, pulling: [Size]) -> Bool {
  [one, other] = pulling else return false
  strands = hold.rig.strands
  strands[one].rope == strands[other].rope or pulling.any(index => hold.was_slack(strands[index]))
}

// Returns each length of loaded rope from one fastening to the next, which a reset mustn't change.
// The capture is a fastening, but the hauler and the grips that go back aren't.
fn fixed_spans(rig: Rig, hold: Hold) -> List<List<Strand>> {
  var sliding = Set.of(parts_taken_back(rig, hold).filter(part => rig.parts[part].role is :grip))
  sliding.add(rig.hauler)

  var spans = List<List<Strand>>()
  for rope in hold.rig.strands.chunks_by(strand => strand.rope) {
    if hold.was_slack(rope[0]) { continue }

    // Each fastening is given by how many of the rope's strands come before it.
    var fastenings = List<Size>()
    for at, strand in rope {
      if strand.entry is none and not sliding.has(strand.from) { fastenings.push(at) }
    }

    if not sliding.has(rope[rope.size - 1].to) { fastenings.push(rope.size) }
    for at in 1..fastenings.size { spans.push(rope[fastenings[at - 1]..fastenings[at]]) }
  }

  spans
}
