import ./samples { example }

fn lines_of(name: Str) -> List<Text> {
  drawn = sketch(example(name))
  drawn.trim_suffix("\n\n{legend}\n").lines().map(line => Text(line))
}

test "one rope goes straight through its grips and turns at its pulleys" {
  expect lines_of("complex-5") == [
    "10 m  tree    ┄┄╭─P1─╮",
    "                │    │",
    " 9 m  upper   ┄┄│┄┄┄┄●┄┄┄┄╭─P3─╮",
    "                │    │    │    │",
    " 2 m  lower   ┄┄●┄┄┄┄╰─P2─╯    │",
    "                │              │",
    " 1 m  crew    ┄┄│┄┄┄┄┄┄┄┄┄┄┄┄┄┄↓",
    "                │",
    " 0 m  litter  ┄┄●",
  ]
}

test "separate ropes stand side by side" {
  expect lines_of("piggyback") == [
    "16 m  crew    ┄┄┄┄┄┄┄┄┄┄┄┄┄┄┄┄┄┄┄┄┄┄┄┄┄┄┄↑",
    "                                         │",
    "15 m  truck   ┄┄┄┄┄┄┄┄┄┄┄┄┄┄┄●           │",
    "                             │           │",
    "12 m  post    ┄┄┄┄┄┄●        │           │",
    "                    │        │           │",
    " 6 m  link    ┄┄┄┄┄┄│┄┄┄┄●┄┄┄╰─carabiner─╯",
    "                    │    │",
    " 3 m  grab    ┄┄●┄┄┄╰─P1─╯",
    "                │",
    " 0 m  litter  ┄┄●",
  ]
}
