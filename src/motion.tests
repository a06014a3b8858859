import ./samples { example, ints, rig_with }

test "each part of a classic rig moves as the textbooks say" {
  // The speeds are in the order that the file names the parts.
  (name, speeds) = each<(Str, List<Int>)>(
    ("z-rig", [0, 1, 1, 3]),
    ("block-and-tackle", [0, 1, -4]),
    ("compound-9", [0, 1, 1, 3, 9]),
    ("complex-5", [0, 1, 1, -1, -5]),
    ("piggyback", [0, 0, 0, 1, 1, 2, 4]),
    ("spanish-burton", [0, 1, -1, -3]),
  )
  rig = example(name)
  expect loose_parts(rig).is_empty()
  expect when_hauled(rig) is some(motion) and ints(motion.speeds) == speeds
}

test "rope runs faster through each pulley that's nearer the hauler" {
  expect when_hauled(example("block-and-tackle")) is some(motion)
    and ints(motion.feeds) == [0, 1, 2, 3, 4]
}

test "nothing holds the runner or the crate of a fool's tackle" {
  expect loose_parts(example("fools-tackle")) == [1, 2]
}

test "a load with no rope is loose" { expect loose_parts(rig_with(["rope r: tree, crew"])) == [1] }

test "a load that's tied to an anchor can't be hauled" {
  expect when_hauled(rig_with(["rope belay: tree, litter", "rope r: litter, crew"])) is none
}
