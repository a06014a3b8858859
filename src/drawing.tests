import ./samples { example, rig_with }

fn lines_of(rig: Rig) -> List<Text> {
  drawn = sketch(rig)
  drawn.trim_suffix("\n\n{legend}\n").lines().map(line => Text(line))
}

test "one rope goes straight through its grips and turns at its pulleys" {
  expect lines_of(example("complex-5")) == [
    "10 m  tree    ┄┄╭─P1─╮",
    "                │    │",
    " 9 m  upper   ┄┄│┄┄┄┄●┄┄┄┄╭─P3─╮",
    "                │    │    │    │",
    " 2 m  lower   ┄┄●┄┄┄┄╰─P2─╯    │",
    "                │              │",
    " 1 m  crew    ┄┄│┄┄┄┄┄┄┄┄┄┄┄┄┄┄↓",
    "                │",
    " 0 m  litter  ┄┄●",
  ]
}

test "separate ropes stand side by side, and a slack one isn't drawn" {
  expect lines_of(example("piggyback")) == [
    "16 m  crew     ┄┄┄┄┄┄┄┄┄┄┄┄┄┄┄┄┄┄┄┄┄┄┄┄┄┄┄↑",
    "                                          │",
    "15 m  truck    ┄┄┄┄┄┄┄┄┄┄┄┄┄┄┄●           │",
    "                              │           │",
    "12 m  post     ┄┄┄┄┄┄●        │           │",
    "                     │        │           │",
    " 6 m  link     ┄┄┄┄┄┄│┄┄┄┄●┄┄┄╰─carabiner─╯",
    "                     │    │",
    " 5 m  capture        │    │",
    "                     │    │",
    " 3 m  grab     ┄┄●┄┄┄╰─P1─╯",
    "                 │",
    " 0 m  litter   ┄┄●",
  ]
}

test "a rope that's tied back on itself, or another that goes on from it, has a lane of its own" {
  rig = rig_with([
    "anchor pozo at -1,5 m",
    "block ring at 4 m",
    "pulley reenvío 90% on pozo",
    "rope sling: litter, ring",
    "rope r: ring, tree, reenvío, crew",
  ])
  expect lines_of(rig) == [
    "  12 m  crew    ┄┄┄┄┄┄┄┄┄┄┄┄┄┄┄┄┄┄┄┄↑",
    "                                    │",
    "  10 m  tree    ┄┄┄┄┄┄●┄┄┄●         │",
    "                      │   │         │",
    "   4 m  ring    ┄┄●┄┄┄●   │         │",
    "                  │       │         │",
    "   0 m  litter  ┄┄●       │         │",
    "                          │         │",
    "-1.5 m  pozo    ┄┄┄┄┄┄┄┄┄┄╰─reenvío─╯",
  ]
}

test "the arrow points the way that the hauler pulls, wherever the load is" {
  rig = rig_with(["anchor top at 20 m", "pulley P 90% on top", "rope r: litter, P, crew"])
  expect lines_of(rig).has("12 m  crew    ┄┄│┄┄┄↓")
}
