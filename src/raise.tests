import ./rig_file
import ./samples { example_with }
import ./solver

// The lift of each haul in meters, and why they stop short.
fn hauls(rig: Rig, wanted: Lift) -> (List<Text>, Shortfall?) {
  motion = solver.solve(rig).motion
  found = plan(rig, motion, holding.solve(rig, motion), wanted)
  (found.end.hauls.map(lift => found.end.in_meters(lift).show(:fractions)), found.shortfall)
}

fn taken_back(rig: Rig) -> List<Text> {
  hold = holding.solve(rig, solver.solve(rig).motion) else panic("the rig has a capture")
  parts_taken_back(rig, hold).map(part => rig.parts[part].name)
}

// A Z-rig with a capture, which lifts 8 m in a haul. Its prusik starts at 2 m.
fn z_rig(litter: Int) -> Rig {
  example_with("cliff", changes: [("at -30 m", "at {litter} m")])
}

test "the last haul stops at the lift wanted, and needs no reset" {
  expect hauls(z_rig(-30), 0.01) == (["1/100"], none)
  expect hauls(z_rig(-30), 8) == (["8"], none)
  expect hauls(z_rig(-30), 8.01) == (["8", "1/100"], none)
  expect hauls(z_rig(-30), 32) == (["8", "8", "8", "8"], none)
}

test "a raise stops short once the prusik would go back to the load, or past it" {
  expect hauls(z_rig(-15), 30) == (["8", "8", "8"], :cannot_reset)
  expect hauls(z_rig(-14), 30) == (["8", "8"], :cannot_reset)
}

test "with no capture there's just one haul" {
  rig = example_with("cliff", changes: [("capture main: prusik, P1\n", "")])
  expect hauls(rig, 8) == (["8"], none)
  expect hauls(rig, 9) == (["8"], :cannot_reset)
}

test "a block can't go back if that would change its rope's length" {
  rig = example_with("spanish-burton", [
    "anchor stop at 4 m",
    "slack stay: runner, stop",
    "capture whip: crate, P1",
  ])
  expect taken_back(rig) == ["runner"]
  expect hauls(rig, 2) == (["1"], :cannot_reset)
}

test "a held part stays, unless it's a grip that can slide" {
  (name, line, parts) = each<(Text, Text, List<Text>)>(
    ("compound-9", "capture main: front, P1", ["front", "back"]),
    ("compound-9", "capture main: back, P3", ["back"]),
    ("piggyback", "capture tail: grab, capture", ["grab", "link"]),
    ("piggyback", "slack s: link, truck\ncapture s: link, truck", []),
    ("block-and-tackle", "capture fall: bottom2, top2", []),
  )
  expect taken_back(example_with(name, [line])) == parts
}

test "a block doesn't slide, and nor does a grip between two loaded ropes" {
  (written, changed) = each(
    ("grip prusik", "block prusik"),
    ("rope main: litter, prusik,", "rope sling: litter, prusik\nrope main: prusik,"),
  )
  rig = example_with("z-rig", ["capture main: prusik, P1"], [(written, changed)])
  expect taken_back(rig).is_empty()
}

test "counting stops at 1000 hauls, whether or not the rig could be reset then" {
  (litter, wanted, count, shortfall) = each<(Int, Lift, Int, Shortfall?)>(
    (-9000, 8000, 1000, none),
    (-9000, 8000.01, 1000, :too_many_hauls),
    (-7998, 8000.01, 1000, :too_many_hauls),
    (-7990, 8000.01, 999, :cannot_reset),
  )
  expect hauls(z_rig(litter), wanted) == (List.filled(count, Text("8")), shortfall)
}

test "with a gap each haul is shorter, and the last still ends at the lift wanted" {
  rig = example_with("cliff", ["gap 0.6 m"])
  expect hauls(rig, 7.4) == (["37/5"], none)
  expect hauls(rig, 7.41) == (["37/5", "1/100"], none)
  expect hauls(rig, 14.8) == (["37/5", "37/5"], none)
}

// The belay's rail is reached in the second haul, before the pulleys stop.
test "with a gap, no haul takes a part past one that it's joined to" {
  rig = example_with("cliff", ["gap 0.6 m", "anchor rail at -20 m", "slack belay: litter, rail"])
  expect hauls(rig, 30) == (["37/5", "13/5"], :cannot_reset)
}

// The runner comes down to meet the prusik, and stays there at each reset.
test "hauls that halve each time stop before one of less than a centimeter" {
  rig = rig_file.parse("""
    anchor top at 20 m
    anchor floor at 0 m
    load crate 100 kg at 0 m
    block runner at 9 m
    grip prusik at 1 m
    hauler crew at 21 m
    pulley A 90% on top
    pulley B 90% on floor
    pulley P1 90% on top
    pulley P2 90% on prusik
    rope whip: crate, A, runner
    rope main: runner, B, prusik, P1, P2, crew
    slack tag: prusik, runner
    capture main: prusik, P1
    """)
  expect hauls(rig, 7.6) == (["4", "2", "1", "1/2", "1/10"], none)
  expect hauls(rig, 8)
    == (["4", "2", "1", "1/2", "1/4", "1/8", "1/16", "1/32", "1/64"], :next_haul_too_short)
}

// A Z-rig on a Z-rig, which lifts a third of the way from its back grip to the truck in each haul.
fn cramped(back: Str, lines: Str) -> Rig {
  rig_file.parse("""
    anchor truck at 10 m
    load litter 100 kg at -20 m
    grip front at 2 m
    grip back at {back} m
    hauler crew at 12 m
    pulley P1 90% on truck
    pulley P2 90% on front
    pulley P3 90% on truck
    pulley P4 90% on back
    rope main: litter, front, P1, P2, back, P3, P4, crew
    {lines}
    """)
}

test "the first haul counts however short it is, and so does one that finishes the raise" {
  rig = cramped("9.98", "capture main: front, P1")
  expect hauls(rig, 0.01) == (["1/150", "1/300"], none)
  expect hauls(rig, 0.02) == (["1/150"], :next_haul_too_short)
}

test "any other reason for stopping comes before a haul that would be too short" {
  expect hauls(cramped("9.98", ""), 1) == (["1/150"], :cannot_reset)

  // The rail is 1/150 m beyond the 1000th haul.
  rig = cramped("9.96", "capture main: front, P1\nanchor rail at -6.66 m\nslack b: litter, rail")
  expect hauls(rig, 20) == (List.filled(1000, Text("1/75")), :too_many_hauls)
}
