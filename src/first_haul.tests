import ./samples { example, example_with, ints, rig_with }
import ./solver

// The strands that close first, and the centimeters of lift by then.
fn ending(rig: Rig) -> (List<Text>, Int) {
  motion = solver.solve(rig).motion
  found = find(rig, motion)
  [length, speed, lift] =
    ints([found.time.top, found.time.bottom, motion.lift(rig)]) else panic("three went in")
  expect length * lift % speed == 0
  (found.strands.map(index => rig.strand_name(index)), length * lift / speed)
}

test "a Z-rig ends when its two pulleys meet" {
  expect ending(example("z-rig")) == (["prusik to P1", "P1 to P2"], 800)
}

test "the fast pulley of a compound rig arrives first, though the slow one may be nearer" {
  expect ending(example("compound-9")) == (["back to P3", "P3 to P4"], 300)
}

test "pulleys that run toward each other meet halfway" {
  expect ending(example("complex-5")) == (["upper to P2", "P2 to P3"], 350)
  expect ending(example("spanish-burton")) == (["crate to P2"], 250)
}

test "a gap ends the haul sooner, on every strand between the closing pair" {
  expect ending(example_with("z-rig", ["gap 0.6 m"])) == (["prusik to P1", "P1 to P2"], 740)
  expect ending(example_with("complex-5", ["gap 1 m"])) == (["upper to P2", "P2 to P3"], 300)
}

test "a part may reach the hauler first" {
  expect ending(rig_with(["rope r: litter, crew"])) == (["litter to crew"], 1200)
}

test "separate meetings at the same moment are all named" {
  (post, strands) = each<(Int, List<Text>)>((5, ["B to tree"]), (4, ["post to A", "B to tree"]))
  rig = rig_with([
    "anchor post at {post} m",
    "block link at 2 m",
    "pulley A 90% on litter",
    "pulley B 90% on link",
    "rope first: post, A, link",
    "rope second: crew, B, tree",
  ])
  expect ending(rig) == (strands, 400)
}
