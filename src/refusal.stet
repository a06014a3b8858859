// Why a rig that can be built doesn't work, in words for the classroom.
import ./rig { Gap, Rig }

pub type Refusal =
  | collapses(parts: List<Size>)
  | pushes(strands: List<Size>)
  | not_taut(strands: List<Size>)
  | rivals(strands: List<Size>)
  | locked
  | load_stays
  | jams
  | slack_passes(rope: Text, source: Text)
  | capture_draws_nothing(source: Text)
  | holding_pushes(strands: List<Size>)
  | starts_within_gap(pairs: List<(Size, Size)>, gap: Gap)

const advice =
  "If that rope is meant to hang slack, put it on a slack line: slack NAME: FIRST, LAST"

pub fn Refusal.explain(self, rig: Rig) -> Text {
  match self {
    :collapses(parts) => {
      names = parts.map(part => rig.parts[part].name).join(", ")
      "it would collapse. With the hauler holding still, nothing keeps these in place: {names}."
    }
    :pushes(strands) => "a rope would have to push: {names_of(rig, strands)}. {advice}"
    :not_taut(strands) => "nothing keeps a rope taut: {names_of(rig, strands)}. {advice}"
    :rivals(strands) => "the tension here depends on stretch and on how tightly the rope was tied, "
      + "so it can't be worked out: {names_of(rig, strands)}. Describe only the ropes that are needed."
    :locked => "it's locked. The hauler can't pull in any rope."
    :load_stays => "hauling doesn't move the load."
    :jams => "it works with perfect pulleys, but friction jams it. "
      + "With these efficiencies, no one set of taut ropes keeps the load moving."
    :slack_passes(rope, source) => "slack rope {rope} passes {source} on its way to the capture, "
      + "and holding on such rope isn't solved."
    :capture_draws_nothing(source) => "hauling draws no rope in through the capture from {source}."
    :holding_pushes(strands) =>
      "to hold the load on the capture, a rope would have to push: " + "{names_of(rig, strands)}."
    :starts_within_gap(pairs, gap) => {
      names = pairs.map(((lower, upper)) => "{rig.parts[lower].name} and {rig.parts[upper].name}")
      "a gap of {gap.text().without_trailing_zeros()} m leaves no room to haul. "
        + "These parts start that near, or nearer: {names.join(", ")}."
    }
  }
}

fn names_of(rig: Rig, strands: [Size]) -> Text {
  strands.map(index => "{rig.strands[index].rope} from {rig.strand_name(index)}").join(", ")
}
