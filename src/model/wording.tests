// The model words a handout. Its spaces and line breaks mean nothing, and its numbers aren't
// rounded.
import ./floats { near, places_where, to_float }
import ./hauling { Answer }
import ./holding { HeldRopes }
import ./raising { Tally, ticks }
import ./rigs { ModelRig, Piece, hauler, load }

// The sections that every handout has, between its sketch and its notice.
pub fn handout(model: ModelRig, answer: Answer) -> Text {
  [
    not_drawn(model),
    "Advantage {advantage(model, answer)}",
    "First reset {first_reset(model, answer)}",
    "Tensions {tension_table(model, answer)}",
    "Anchor loads {anchor_table(model, answer)}",
    "Pulleys {pulley_table(model, answer)}",
    "Movement {movement_table(model, answer)}",
  ].join("\n")
}

fn not_drawn(model: ModelRig) -> Text {
  var text = ""
  for rope, parts in model.slack {
    text.add("Not drawn: slack rope s{rope} ({parts.map(part => "n{part}").join(", ")}).\n")
  }

  text
}

fn advantage(model: ModelRig, answer: Answer) -> Text {
  (ideal, real) = answer.efforts()
  """
    Advantage Effort for {model.weight} {model.unit}
    Ideal {1.0 / ideal}:1 {force(model, ideal)}
    Real {1.0 / real}:1 {force(model, real)}
    Each 1 m of lift takes {1.0 / answer.speeds[load]} m of rope,
    and {100.0 * ideal / real}% of the hauler's work reaches the load.
    """
}

pub fn first_reset(model: ModelRig, answer: Answer) -> Text {
  (pulled, heights) = hauling.ending(model, answer)
  var text = "", warning = ""
  for (lower, upper) in hauling.stopped(model, answer, heights) {
    (below, above) = (facing(answer.pieces, lower, upper), facing(answer.pieces, upper, lower))
    if model.gap is some(gap) and answer.is_closing(lower, upper) {
      verb = if below.contains(" and ") { "stop" } else { "stops" }
      text.add("{below} {verb} at {heights[lower]} m, {gap} m below {above}.\n")
    } else {
      verb = if below.contains(" and ") { "meet" } else { "meets" }
      text.add("{below} {verb} {above} at {heights[upper]} m.\n")
      warning = "Pulleys and knots take up room, so expect less."
    }
  }

  if hauling.is_crowded(model, heights) {
    warning = "Pulleys and knots take up room, so expect less."
  }

  text + """
    That's after {pulled * answer.speeds[load]} m of lift and {pulled} m of rope pulled.
    {warning}
    Parts with no strand between them are taken to pass each other.
    """
}

// Names a part, with the pulleys on it from which rope runs to the other.
fn facing(pieces: [Piece], part: Size, other: Size) -> Text {
  var pulleys = List<Text>()
  for piece in pieces {
    if (piece.from, piece.to) == (part, other) { pulleys.push_unique(piece.start) }
    if (piece.to, piece.from) == (part, other) { pulleys.push_unique(piece.end) }
  }

  pulleys.retain(name => name.starts_with("p"))
  if pulleys.is_empty() { "n{part}" } else { "{pulleys.join(" and ")} (on n{part})" }
}

fn tension_table(model: ModelRig, answer: Answer) -> Text {
  (ideal_effort, real_effort) = answer.efforts()
  var text = "Rope Strand Ideal Real Ideal force Real force\n"
  for at, piece in answer.pieces {
    (ideal, real) = (answer.ideal[at], answer.real[at])
    text.add("r{piece.rope} {piece.start} to {piece.end} ")
    text.add(
      "{ideal / ideal_effort} T {real / real_effort} T {force(model, ideal)} {force(model, real)}\n"
    )
  }

  text + "T is the hauler's effort."
}

fn anchor_table(model: ModelRig, answer: Answer) -> Text {
  var text = "Anchor Pulled Ideal force Real force\n"
  for anchor in places_where(0, model.all_heights().size, part => model.is_anchor(part)) {
    if not answer.pieces.any(piece => piece.from == anchor or piece.to == anchor) {
      word = if model.slack.any(parts => parts.has(anchor)) { "slack" } else { "unused" }
      text.add("n{anchor} {word}\n")
    }

    for (word, direction) in [("down", -1.0), ("up", 1.0)] {
      ideal = answer.pull_on(anchor, direction, answer.ideal)
      real = answer.pull_on(anchor, direction, answer.real)
      if ideal > 0.0 {
        text.add("n{anchor} {word} {force(model, ideal)} {force(model, real)}\n")
      }
    }
  }

  text
}

fn pulley_table(model: ModelRig, answer: Answer) -> Text {
  if answer.pieces.all(piece => piece.percent == 0) { return "This rig has no pulleys." }
  var text = "Pulley On Efficiency Real force Rope through it\n"
  for at, piece in answer.pieces {
    if piece.percent == 0 { continue }
    carried = force(model, answer.real[at - 1] + answer.real[at])
    through = piece.feed.abs() / answer.speeds[load]
    text.add("{piece.start} n{piece.from} {piece.percent}% {carried} {through} m\n")
  }

  text.add("The rope through a pulley is for each 1 m of lift.\n")
  idle = answer.pieces.filter(piece => piece.percent > 0 and near(piece.feed, 0.0))
  if idle.is_empty() { return text }
  text + """
    No rope runs through {idle.map(piece => piece.start).join(", ")}. A pulley that doesn't turn
    is taken to have one tension on both sides, though friction can hold a difference.
    """
}

fn movement_table(model: ModelRig, answer: Answer) -> Text {
  (_, heights) = hauling.ending(model, answer)
  var text = "Part Moves Per 1 m of lift Starts at At the reset\n"
  for part in hauler..model.heights.size {
    speed = answer.speeds[part] / answer.speeds[load]
    way = if near(speed, 0.0) { "no" } else if speed > 0.0 { "up" } else { "down" }
    row = "{way} {speed.abs()} m {model.heights[part]} m"
    text.add(
      if part == hauler { "n{part}'s rope {row}\n" } else { "n{part} {row} {heights[part]} m\n" }
    )
  }

  text
}

pub fn holding_section(model: ModelRig, answer: Answer, held: HeldRopes) -> Text {
  // The work of lifting the load could as well be done by pulling at the capture.
  holds = force(model, answer.speeds[load] / holding.drawn_through(answer, held.site))
  var text = "Holding When the hauler lets go, the capture on n{held.site.seat()} holds {holds}.\n"
  text.add("Rope Strand Force\n")
  for at, piece in held.pieces {
    if held.tensions[at] > 1e-9 {
      text.add("{held.ropes[at]} {piece.start} to {piece.end} {force(model, held.tensions[at])}\n")
    }
  }

  text.add("Anchor Pulled Force\n")
  var downward = 0.0
  for anchor in places_where(0, model.all_heights().size, part => model.is_anchor(part)) {
    for (word, direction) in [("down", -1.0), ("up", 1.0)] {
      pull = Answer { ..answer, pieces: held.pieces }.pull_on(anchor, direction, held.tensions)
      if pull > 1e-9 { text.add("n{anchor} {word} {force(model, pull)}\n") }
      downward -= direction * pull
    }
  }

  expect near(downward, 1.0)
  text + "Other strands and anchors carry nothing. Friction is left out.\n"
}

pub fn raise_section(
  model: ModelRig,
  answer: Answer,
  hold: HeldRopes?,
  wanted: F64,
  tally: Tally,
) -> Text {
  (lift, last) = (to_float(tally.lift, ticks(1.0)), to_float(tally.last, ticks(1.0)))
  var text = "Whole raise Lift Hauls Resets Last lift Rope pulled\n"
  text.add("{lift} m {tally.hauls} {tally.hauls - 1} {last} m {lift / answer.speeds[load]} m\n")
  if tally.hauls > 1 and hold is some(held) {
    parts = places_where(0, model.heights.size, part => raising.goes_back(model, held, part))
    text.add("Each reset takes back: {parts.map(part => "n{part}").join(", ")}.\n")
  }

  match tally.why {
    "reached" => text
    "endless" => "{text}That's short of the {wanted} m wanted, since counting stops at 1000 hauls."
    "dwindled" => "{text}That's short of the {wanted} m wanted, "
      + "since the next haul would lift less than a centimeter."
    else => "{text}That's short of the {wanted} m wanted, since the rig can't be fully reset there."
  }
}

fn force(model: ModelRig, share: F64) -> Text {
  "{share * model.weight} {if model.unit == "kg" { "kgf" } else { "kN" }}"
}
