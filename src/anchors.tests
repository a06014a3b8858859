import ./samples { example, ints, rig_with }
import ./solver

// The pull up and the pull down on the first part, and the load's weight, with perfect pulleys.
fn on_first_anchor(rig: Rig) -> List<Int> {
  forces = solver.solve(rig).ideal
  load = load_on(rig, forces, 0)
  ints([load.up, load.down, forces.weight])
}

test "a Z-rig's anchor carries less than the load, since the hauler takes the rest" {
  expect on_first_anchor(example("z-rig")) == [0, 2, 3]
}

test "hauling downward puts more than the load on the anchor" {
  expect on_first_anchor(example("block-and-tackle")) == [0, 5, 4]
}

test "pulls up and down on one anchor don't cancel" {
  rig = rig_with([
    "anchor top at 20 m",
    "pulley A 90% on top",
    "pulley B 90% on tree",
    "pulley C 90% on litter",
    "pulley D 90% on top",
    "rope hang: tree, C, A, B, D, crew",
  ])
  expect on_first_anchor(rig) == [2, 1, 2]
}
