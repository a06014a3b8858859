import ./rig_file
import ./samples { example_text, example_with, rig_with, verdict }
import ./solver

fn clearances_of(rig: Rig) -> List<Int> {
  clearances(rig, solver.solve(rig).motion, rig.strands + rig.slack_strands())
}

test "every strand between a closing pair keeps the gap, with pulleys or without" {
  rig = example_with("z-rig", ["slack tag: litter, tree, prusik", "gap 0.6 m"])
  expect clearances_of(rig) == [0, 60, 60, 0, 0, 60]
}

test "pulleys that stay put, or move apart, aren't a closing pair" {
  still = rig_with([
    "anchor bracket at 9.8 m",
    "pulley P1 90% on tree",
    "pulley P2 90% on bracket",
    "rope whip: litter, P1, P2, crew",
    "gap 0.5 m",
  ])
  expect clearances_of(still) == [0, 0, 0] and verdict(still) == "accepted"

  // The link rises, and takes C away from B.
  parting = rig_with([
    "anchor floor at 1 m",
    "block link at 1.2 m",
    "pulley A 90% on tree",
    "pulley B 90% on floor",
    "pulley C 90% on link",
    "rope first: litter, A, B, C, floor",
    "rope second: link, crew",
    "gap 0.5 m",
  ])
  expect clearances_of(parting) == [0, 0, 0, 0, 0] and verdict(parting) == "accepted"
}

test "a closing pair has to start more than the gap apart" {
  refused = "m leaves no room to haul. These parts start that near, or nearer: prusik and tree."
  expect verdict(example_with("z-rig", ["gap 7.99 m"])) == "accepted"
  expect verdict(example_with("z-rig", ["gap 8 m"])) == "a gap of 8 {refused}"
  expect verdict(example_with("z-rig", ["gap 8,01 m"])) == "a gap of 8.01 {refused}"
}

test "each pair that starts too near is named once" {
  expect verdict(example_with("block-and-tackle", ["gap 10 m"])).ends_with(": rescuer and tripod.")
  expect verdict(example_with("compound-9", ["gap 9 m"])).ends_with(": back and truck.")
  expect verdict(example_with("compound-9", ["gap 90 m"]))
    .ends_with(": front and truck, back and truck.")
}

test "parts may be farther apart than a number can say" {
  far = "90000000000000000"
  text = example_text("block-and-tackle").replace("2,5 m", "{far} m").replace("-6 m", "-{far} m")
  expect verdict(rig_file.parse("{text}gap {far} m")) == "accepted"
}
