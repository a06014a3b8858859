import big { Integer }
import ./rig_file
import ./samples { example, integers, rig_with, verdict }

test "the classic rigs are solved" {
  name = each(
    "z-rig",
    "block-and-tackle",
    "compound-9",
    "complex-5",
    "piggyback",
    "spanish-burton",
    "cliff",
  )
  expect verdict(example(name)) == "accepted"
}

test "a fool's tackle collapses" {
  expect verdict(example("fools-tackle"))
    == "it would collapse. With the hauler holding still, nothing keeps these in place: crate, runner."
}

test "a Z-rig whose prusik doesn't grip the rope collapses" {
  rig = rig_with([
    "grip prusik at 2 m",
    "pulley P1 90% on tree",
    "pulley P2 90% on prusik",
    "rope main: litter, P1, P2, crew",
  ])
  expect solve(rig) fails :collapses([1, 3])
}

test "a load can't be held up from below" {
  rig = rig_with(["anchor floor at -2 m", "pulley P 90% on floor", "rope r: litter, P, crew"])
  expect verdict(rig)
    .starts_with("a rope would have to push: r from litter to P, r from P to crew.")
}

test "the main line behind a piggyback's grip would have to push" {
  rig = rig_with([
    "grip grab at 2 m",
    "pulley P 90% on grab",
    "rope main: litter, grab, tree",
    "rope haul: tree, P, crew",
  ])
  expect verdict(rig)
    == "a rope would have to push: main from grab to tree. "
      + "If that rope is meant to hang slack, put it on a slack line: slack NAME: FIRST, LAST"
}

test "that main line is solved once its tail is on a slack line" {
  rig = rig_with([
    "grip grab at 2 m",
    "pulley P 90% on grab",
    "rope main: litter, grab",
    "slack tail: grab, tree",
    "rope haul: tree, P, crew",
  ])
  expect verdict(rig) == "accepted"
}

test "a block that hangs with nothing on it leaves its rope with no tension" {
  rig = rig_with(["block spare at 5 m", "rope cord: tree, spare", "rope r: litter, crew"])
  expect verdict(rig)
    == "nothing keeps a rope taut: cord from tree to spare. "
      + "If that rope is meant to hang slack, put it on a slack line: slack NAME: FIRST, LAST"
}

test "a rope between two anchors has no tension that can be worked out" {
  rig = rig_with(["anchor post at 5 m", "rope tie: tree, post", "rope r: litter, crew"])
  expect solve(rig) fails :rivals([0])
  expect verdict(rig)
    == "the tension here depends on stretch and on how tightly the rope was tied, so it can't be "
      + "worked out: tie from tree to post. Describe only the ropes that are needed."
}

test "a plate on two fixed legs is refused, since only stretch decides each leg's share" {
  rig = rig_with([
    "anchor post at 11 m",
    "block plate at 8 m",
    "pulley P 90% on litter",
    "rope left: tree, plate",
    "rope right: post, plate",
    "rope r: plate, P, crew",
  ])
  expect solve(rig) fails :rivals([0, 1])
}

test "a load that's tied down is locked" {
  rig = rig_with(["anchor floor at -2 m", "rope tie: floor, litter", "rope r: litter, crew"])
  expect verdict(rig) == "it's locked. The hauler can't pull in any rope."
}

test "hauling on something else doesn't move the load" {
  rig = rig_with(["block b at 3 m", "rope hang: tree, litter", "rope r: b, crew"])
  expect solve(rig) fails :load_stays
  expect verdict(rig) == "hauling doesn't move the load."
}

test "friction jams a rig whose load has to drag its own rope through bad pulleys" {
  rig = rig_with([
    "anchor floor at -2 m",
    "pulley A 75% on litter",
    "pulley B 50% on tree",
    "pulley C 50% on floor",
    "rope r: crew, A, B, C, litter",
  ])
  expect verdict(rig).starts_with("it works with perfect pulleys, but friction jams it.")
}

test "a rig that balances is still refused if a part is free to slide" {
  rig = rig_with([
    "block ring at 8 m",
    "block slider at 4 m",
    "pulley A 90% on ring",
    "pulley B 90% on litter",
    "rope loop: slider, A, B, slider",
    "rope r: ring, crew",
  ])
  as_one = Motion { speeds: integers([0, 1, 1, 1, 1]), feeds: integers([0, 0, 0, 0]) }
  balanced = Forces { tensions: integers([1, 1, 1, 2]), weight: Integer.from_int(2) }
  expect laws.check(rig, as_one, balanced, :real)
  expect solve(rig) fails :collapses([4])
}

// Friction doubles the pull of the fall's end on the runner, which leaves the whip with exactly 0.
test "a rope that friction leaves with no tension at all jams the rig" {
  rig = rig_file.parse("""
    anchor beam at 10 m
    anchor floor at -2 m
    load crate 100 kg at 0 m
    block runner at 8 m
    hauler crew at 7 m
    pulley A 100% on floor
    pulley B 100% on runner
    pulley C 100% on crate
    pulley D 50% on beam
    pulley E 90% on beam
    pulley F 90% on crate
    rope fall: crew, A, B, C, D, runner
    rope whip: runner, E, F, beam
    """)
  moving = motion.when_hauled(rig) else panic("the rig moves")
  expect forces.when_hauled(rig, moving, :real) is some(real) and real.tensions[5].is_zero()
  expect solve(rig) fails :jams
}
