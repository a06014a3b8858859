// The section First reset: which parts meet or stop, after how much travel, and with what warning.
import ../rig { Rig }
import ../samples { example, example_text, example_with, handout_of, rig_with, two_z_rigs }
import ./checks { expect_changed, shows }

test "the handout names the pulleys that meet, once for each pair of parts" {
  (name, meeting, travel) = each(
    ("z-rig", "P2 (on prusik) meets P1 (on tree) at 10 m.", "8 m of lift and 24 m"),
    ("complex-5", "P2 (on lower) meets P3 (on upper) at 5.5 m.", "3.5 m of lift and 17.5 m"),
    ("piggyback", "grab meets capture at 5 m.", "2 m of lift and 8 m"),
    (
      "block-and-tackle",
      "bottom1 and bottom2 (on rescuer) meet top1 and top2 (on tripod) at 2.5 m.",
      "8.5 m of lift and 34 m",
    ),
  )
  expect handout_of(example(name)).contains("-\n{meeting}\nThat's after {travel} of rope")
}

test "with its capture out of reach, a piggyback ends when its pulley meets the truck" {
  rig = example_with("piggyback", changes: [("capture at 5 m", "capture at 12 m")])
  expect handout_of(rig).contains(
    "-\ncarabiner (on link) meets truck at 15 m.\nThat's after 4.5 m of lift and 18 m of rope"
  )
}

test "the hauler stays put, whichever way the rope is pulled" {
  expect shows(rig_with(["rope r: litter, crew"]), ["litter meets crew at 12 m."])
  rig = rig_with([
    "anchor top at 50 m",
    "block runner at 15 m",
    "pulley P 90% on top",
    "rope whip: litter, P, runner",
    "rope r: runner, crew",
  ])
  expect shows(rig, ["crew meets runner at 12 m."])
}

test "two pairs that meet at the same moment are both named" {
  rig = rig_with([
    "anchor post at 4 m",
    "block link at 2 m",
    "pulley A 90% on litter",
    "pulley B 90% on link",
    "rope first: post, A, link",
    "rope second: crew, B, tree",
  ])
  expect shows(rig, [
    "A (on litter) meets post at 4 m.",
    "B (on link) meets tree at 10 m.",
    "That's after 4 m of lift and 16 m of rope pulled. Pulleys and knots take up",
  ])
}

test "a slack strand adds no meeting, and no pulley, where a loaded one joins the same parts" {
  rig = example_with("z-rig", ["slack tail: {each("prusik, tree", "tree, prusik, tree")}"])
  expect handout_of(rig).contains("-\nP2 (on prusik) meets P1 (on tree) at 10 m.\nThat's after 8 m")
}

test "in a tie, loaded strands come first, and then slack ones in the order described" {
  rig = rig_with([
    "anchor near at 8 m",
    "anchor far at 8 m",
    "grip prusik at 2 m",
    "slack z: far, litter, near",
    "slack a: litter, far",
    "pulley P1 90% on tree",
    "pulley P2 90% on prusik",
    "rope main: litter, prusik, P1, P2, crew",
  ])
  expect shows(rig, [
    "-----------",
    "P2 (on prusik) meets P1 (on tree) at 10 m.",
    "litter meets far at 8 m.",
    "litter meets near at 8 m.",
    "That's after 8 m of lift and 24 m of rope pulled. Pulleys and knots take up",
  ])
}

test "a slack rope joins only its neighbors, and is drawn out as they part" {
  rig = rig_with([
    "anchor rail at -2 m",
    "anchor post at 5 m",
    "rope r: litter, crew",
    "slack tether: litter, rail, post",
  ])
  expect shows(rig, ["-----------", "litter meets crew at 12 m."])
}

test "pulleys that run toward each other stop the gap apart" {
  description = "gap 0.25 m  # two small pulleys\n" + example_text("complex-5")
  sections = """
    First reset
    -----------
    P2 (on lower) stops at 43/8 m, 1/4 m below P3 (on upper).
    That's after 27/8 m of lift and 135/8 m of rope pulled. Parts with no strand
    between them are taken to pass each other.

    Movement
    --------
    Part         Moves  Per 1 m of lift  Starts at  At the reset
    litter       up                 1 m        0 m        27/8 m
    lower        up                 1 m        2 m        43/8 m
    upper        down               1 m        9 m        45/8 m
    crew's rope  down               5 m        1 m
    """
  expect_changed(description, sections, :fractions)
}

test "pairs that stop together are all named" {
  description = two_z_rigs(["gap 0.6 m"])
  sections = """
    First reset
    -----------
    P2 (on front) stops at 4.8 m, 0.6 m below P1 (on post).
    P4 (on back) stops at 11.4 m, 0.6 m below P3 (on truck).
    That's after 2.8 m of lift and 25.2 m of rope pulled. Parts with no strand
    between them are taken to pass each other.

    Movement
    --------
    Part         Moves  Per 1 m of lift  Starts at  At the reset
    litter       up                 1 m      -20 m       -17.2 m
    front        up                 1 m        2 m         4.8 m
    back         up                 3 m        3 m        11.4 m
    crew's rope  up                 9 m       14 m
    """
  expect_changed(description, sections, :decimals)
}

// A Z-rig whose pulleys would stop after 7.4 m of lift.
fn belayed(rail: Str, changes: [(Str, Str)] = []) -> Rig {
  example_with(
    "z-rig",
    ["anchor rail at {rail} m", "slack belay: litter, rail", "gap 0.6 m"],
    changes,
  )
}

test "parts that meet before a closing pair stops still end the haul" {
  with_no_gap = example_with("z-rig", ["anchor rail at 7.39 m", "slack belay: litter, rail"])
  expect handout_of(belayed("7.39")) == handout_of(with_no_gap)
  expect not handout_of(belayed("7.41")).contains("meets")
}

test "parts that meet just as a closing pair stops are named too, with their warning" {
  expect handout_of(belayed("7.4")).contains("""
    -----------
    P2 (on prusik) stops at 9.4 m, 0.6 m below P1 (on tree).
    litter meets rail at 7.4 m.
    That's after 7.4 m of lift and 22.2 m of rope pulled. Pulleys and knots take
    up room, so expect less. Parts with no strand between them are taken to pass
    each other.
    """)
}

test "a litter that ends a centimeter from its belay gets the warning" {
  expect handout_of(belayed("7,41")).contains("""
    -----------
    P2 (on prusik) stops at 9.4 m, 0.6 m below P1 (on tree).
    That's after 7.4 m of lift and 22.2 m of rope pulled. Pulleys and knots take
    up room, so expect less. Parts with no strand between them are taken to pass
    each other.
    """)
}

// The prusik is within the gap of the litter too, but hauling brings them no nearer.
test "a litter that ends just the gap from its belay gets no warning" {
  expect handout_of(belayed("9,5", [("prusik at 2 m", "prusik at 0,5 m")])).contains("""
      -----------
      P2 (on prusik) stops at 9.4 m, 0.6 m below P1 (on tree).
      That's after 8.9 m of lift and 26.7 m of rope pulled. Parts with no strand
      between them are taken to pass each other.
      """)
}

test "a pulley that ends within the gap of the hauler gets the warning" {
  (crew, is_warned) = each(("9.99", true), ("10", false))
  rig = example_with("z-rig", ["gap 0.6 m"], [("crew at 12 m", "crew at {crew} m")])
  expect handout_of(rig).contains("expect less") == is_warned
}
