import ./rig_file
import ./samples { example, example_text, ints, rig_with }

// Each strand's tension, and then the load's weight.
fn tensions(rig: Rig, pulleys: Pulleys) -> List<Int> {
  moving = motion.when_hauled(rig) else panic("the rig moves")
  forces = when_hauled(rig, moving, pulleys) else panic("the rig balances")
  ints(forces.tensions + [forces.weight])
}

// These were all counted by hand with the T-method, starting from the hauler.
test "the classic rigs have the tensions that the T-method counts" {
  (name, ideal, real) = each<(Str, List<Int>, List<Int>)>(
    ("z-rig", [3, 1, 1, 1, 3], [271, 81, 90, 100, 271]),
    ("spanish-burton", [2, 2, 1, 1, 3], [171, 190, 90, 100, 261]),
    ("piggyback", [4, 2, 2, 1, 1, 4], [117, 57, 60, 20, 40, 117]),
    ("complex-5", [5, 3, 3, 1, 1, 1, 5], [4149, 2439, 2710, 810, 900, 1000, 4149]),
    (
      "compound-9",
      [9, 3, 3, 3, 1, 1, 1, 9],
      [73441, 21951, 24390, 27100, 8100, 9000, 10000, 73441],
    ),
  )
  expect tensions(example(name), :ideal) == ideal
  expect tensions(example(name), :real) == real
}

test "a rope may be described from the hauler's end" {
  backward =
    example_text("z-rig").replace("litter, prusik, P1, P2, crew", "crew, P2, P1, prusik, litter")
  expect tensions(rig_file.parse(backward), :real) == [100, 90, 81, 271, 271]
}

test "a pulley that doesn't turn loses nothing" {
  rig = rig_with([
    "block ring at 1 m",
    "pulley bridle 50% on ring",
    "rope sling: litter, bridle, litter",
    "rope r: ring, crew",
  ])
  expect tensions(rig, :real) == [1, 1, 2, 2]
}

test "two slings side by side are rivals" {
  rig = rig_with([
    "block ring at 1 m",
    "rope a: litter, ring",
    "rope b: litter, ring",
    "rope r: ring, crew",
  ])
  expect rival_strands(rig) == [0, 1]
  expect rival_strands(example("compound-9")).is_empty()
}

test "a belay that stayed taut would have to push" {
  rig = rig_with(["rope belay: tree, litter", "rope r: litter, crew"])
  expect ints(when_locked(rig).tensions) == [-1, 1]
}
