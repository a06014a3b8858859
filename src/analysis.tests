// Which refusal a rig gets if it has several faults.
import ./samples { example_with, rig_with, verdict }

test "a rig that jams is refused for that, and not for its capture or its gap" {
  rig = rig_with([
    "anchor floor at -2 m",
    "pulley A 75% on litter",
    "pulley B 50% on tree",
    "pulley C 50% on floor",
    "rope main: crew, A, B, C, litter",
    "capture main: C, B",
    "gap 20 m",
  ])
  expect verdict(rig).starts_with("it works with perfect pulleys, but friction jams it.")
}

test "a capture that leaves a rope to push is refused before the gap is" {
  rig = rig_with([
    "block link at 4 m",
    "pulley A 90% on litter",
    "pulley B 90% on tree",
    "pulley C 90% on link",
    "rope sling: litter, link",
    "rope fall: link, A, B, C, crew",
    "capture fall: A, B",
    "gap 20 m",
  ])
  expect verdict(rig)
    == "to hold the load on the capture, a rope would have to push: sling from litter to link."
}

test "a capture whose slack rope passes an anchor is refused before the gap is" {
  rig = example_with("z-rig", [
    "anchor rail at 5 m",
    "anchor truck at 11 m",
    "slack belay: truck, rail, litter",
    "capture belay: rail, truck",
    "gap 8 m",
  ])
  expect verdict(rig).starts_with("slack rope belay passes rail on its way to the capture")
}
