import ./samples { example, example_with }
import ./solver

fn Stage.shown(self, lengths: [Integer]) -> Text {
  lengths.map(length => @in_meters(length).show(:fractions)).join(" ")
}

// The Z-rig's parts are its tree, litter, prusik and crew.
const prusik = 2

test "a haul ends at its first meeting, or at the lift wanted" {
  rig = example("z-rig")
  motion = solver.solve(rig).motion
  var stage = Stage(rig, motion)
  stage.haul(9.5)
  expect stage.shown(stage.risen) == "0 8 8 0"

  var short = Stage(rig, motion)
  short.haul(1.5)
  expect short.take_back([prusik], [])
  expect short.shown(short.risen) == "0 3/2 0 0"
  short.haul(30)
  expect short.shown(short.risen) == "0 19/2 8 0" and short.shown(short.hauls) == "3/2 8"
}

test "no part goes back to or past one that a strand joins it to" {
  (wanted, can_go_back) = each<(Lift, Bool)>((1.99, true), (2, false), (2.01, false))
  rig = example("z-rig")
  motion = solver.solve(rig).motion
  var stage = Stage(rig, motion)
  stage.haul(wanted)
  expect stage.take_back([prusik], []) == can_go_back
  expect stage.risen[prusik].is_zero() == can_go_back
}

// The complex rig's pulleys start 7 m apart, and each closes at the load's speed.
test "no reset leaves a closing pair the gap apart" {
  (lower, upper) = (Size(2), Size(3))
  rig = example_with("complex-5", ["gap 4 m"])
  motion = solver.solve(rig).motion
  var stage = Stage(rig, motion)
  stage.haul(30)
  expect stage.shown(stage.risen) == "0 3/2 3/2 -3/2 0"
  expect not stage.take_back([], [])
  expect stage.take_back([each(lower, upper)], [])
}

test "a part may slide along a span, but not change its length" {
  rig = example("z-rig")
  motion = solver.solve(rig).motion
  var stage = Stage(rig, motion)
  stage.haul(1)
  expect not stage.take_back([prusik], [copy rig.strands[..1]])
  expect not stage.take_back([prusik], [copy rig.strands[1..2]])
  expect stage.take_back([prusik], [copy rig.strands[..2]])
}
