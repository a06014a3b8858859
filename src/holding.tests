import ./samples { example, example_with, ints, rig_with, verdict }
import ./solver

fn hold_of(rig: Rig) -> Hold? { solve(rig, solver.solve(rig).motion) }

// Each strand's tension and what the capture holds, under a load of 36.
fn held(rig: Rig) -> (List<Int>, Int) {
  hold = hold_of(rig) else panic("the rig has a capture")
  [weight, on_capture] = ints([hold.forces.weight, hold.on_capture]) else panic("two went in")
  expect 36 % weight == 0
  (ints(hold.forces.tensions).map(tension => tension * 36 / weight), on_capture * 36 / weight)
}

expect hold_of(example("z-rig")) is none

test "a Z-rig's capture takes the whole load, whichever way its rope is listed" {
  (way, tensions) = each<(Text, List<Int>)>(
    ("litter, prusik, P1, P2, crew", [36, 36, 0, 0]),
    ("crew, P2, P1, prusik, litter", [0, 0, 36, 36]),
  )
  rig = rig_with([
    "grip prusik at 2 m",
    "pulley P1 90% on tree",
    "pulley P2 90% on prusik",
    "rope main: {way}",
    "capture main: prusik, P1",
  ])
  expect held(rig) == (tensions, 36)
}

test "the pulleys between the load and the capture share the load without friction" {
  expect held(example_with("block-and-tackle", ["capture fall: bottom2, top2"]))
    == ([9, 9, 9, 9, 0], 9)
  expect held(example_with("block-and-tackle", ["capture fall: bottom1, top1"]))
    == ([18, 18, 0, 0, 0], 18)
  expect held(example_with("compound-9", ["capture main: back, P3"]))
    == ([36, 12, 12, 12, 12, 0, 0], 12)
}

test "a captured slack strand takes load, and no other does" {
  rig = example_with("piggyback", ["slack belay: litter, post", "capture tail: grab, capture"])
  expect held(rig) == ([36, 0, 0, 0, 0, 36], 36)
}

test "a capture may be below the part that it holds" {
  rig = example_with("spanish-burton", [
    "anchor floor at -1 m",
    "slack stay: floor, runner",
    "capture stay: runner, floor",
  ])
  expect held(rig) == ([36, 36, 0, 0, 36], 36)
}

test "a capture that hauling draws no rope in through is refused" {
  (name, lines, source) = each(
    // It faces the wrong way.
    ("z-rig", "capture main: P2, P1", "P2"),
    ("block-and-tackle", "capture fall: crew, top2", "crew"),
    // It's at a knot.
    ("block-and-tackle", "capture fall: bottom1, tripod", "bottom1"),
    // Its slack strand grows, or keeps its length.
    (
      "z-rig",
      "anchor floor at -1 m\nslack tag: litter, floor\ncapture tag: litter, floor",
      "litter",
    ),
    ("z-rig", "anchor post at 1 m\nslack s: tree, post\ncapture s: tree, post", "tree"),
  )
  expect verdict(example_with(name, [lines]))
    == "hauling draws no rope in through the capture from {source}."
}

test "a capture is refused if its slack rope passes an anchor or turns back, just before it" {
  (way, source) = each<(List<Text>, Text)>(
    (["tree", "litter", "post"], "litter"),
    (["litter", "tree", "post"], "tree"),
    (["tree", "rail", "post"], "rail"),
    // This would draw no rope in, either.
    (["litter", "prusik", "post"], "prusik"),
  )
  rig = example_with("z-rig", [
    "anchor post at 1 m",
    "anchor rail at 5 m",
    "slack s: {each(way, way.reversed()).join(", ")}",
    "capture s: {source}, post",
  ])
  expect verdict(rig)
    == "slack rope s passes {source} on its way to the capture, and holding on such rope isn't solved."
}

test "a slack leg that's tied to the load holds it, beside another leg or if it turns at the capture" {
  lines = each(
    "slack other: post, litter\nslack leg: litter, tree",
    "slack leg: tree, litter\nslack other: litter, post",
    "slack leg: litter, tree, prusik",
  )
  rig = example_with("z-rig", ["anchor post at 11 m", lines, "capture leg: litter, tree"])
  expect held(rig) == ([0, 0, 0, 0, 36], 36)
}

test "a capture that leaves a rope to push is refused" {
  rig = rig_with([
    "block link at 4 m",
    "pulley A 90% on litter",
    "pulley B 90% on tree",
    "pulley C 90% on link",
    "rope sling: litter, link",
    "rope fall: link, A, B, C, crew",
    "capture fall: A, B",
  ])
  expect verdict(rig)
    == "to hold the load on the capture, a rope would have to push: sling from litter to link."
}
