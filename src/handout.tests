import ./samples { example, rig_with }

fn shows(rig: Rig, lines: [Str]) -> Bool {
  write(rig, :decimals).contains("\n{lines.join("\n")}\n")
}

test "the handout gives the ideal and the real advantage" {
  expect shows(example("z-rig"), [
    "       Advantage  Effort for 100 kg",
    "Ideal        3:1          33.33 kgf",
    "Real      2.71:1          36.90 kgf",
    "",
    "Each 1 m of lift takes 3 m of rope, and 90.33% of the hauler's work reaches",
    "the load.",
  ])
}

test "the handout names the pulleys that meet, once for each pair of parts" {
  (name, meeting, travel) = each(
    ("z-rig", "P2 (on prusik) meets P1 (on tree) at 10 m.", "8 m of lift and 24 m"),
    ("complex-5", "P2 (on lower) meets P3 (on upper) at 5.5 m.", "3.5 m of lift and 17.5 m"),
    ("piggyback", "carabiner (on link) meets truck at 15 m.", "4.5 m of lift and 18 m"),
    (
      "block-and-tackle",
      "bottom1 and bottom2 (on rescuer) meet top1 and top2 (on tripod) at 2.5 m.",
      "8.5 m of lift and 34 m",
    ),
  )
  expect write(example(name), :decimals).contains("-\n{meeting}\nThat's after {travel} of rope")
}

test "the hauler stays put, whichever way the rope is pulled" {
  expect shows(rig_with(["rope r: litter, crew"]), ["litter meets crew at 12 m."])
  rig = rig_with([
    "anchor top at 50 m",
    "block runner at 15 m",
    "pulley P 90% on top",
    "rope whip: litter, P, runner",
    "rope r: runner, crew",
  ])
  expect shows(rig, ["crew meets runner at 12 m."])
}

test "safety is only mentioned to disclaim it" {
  page = write(example(each("z-rig", "compound-9", "piggyback")), each(Notation.all))
  expect page.contains("does not certify any rig as safe")
  expect page.lower_ascii().count("safe") == 1
}
