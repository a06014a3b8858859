// The section First reset: which parts meet or stop, after how much travel, and with what warning.
import ../rig_file
import ../samples { example, example_text, handout_of, rig_with }
import ./checks { expect_changed, shows, without_gap }

test "the handout names the pulleys that meet, once for each pair of parts" {
  (name, meeting, travel) = each(
    ("z-rig", "P2 (on prusik) meets P1 (on tree) at 10 m.", "8 m of lift and 24 m"),
    ("complex-5", "P2 (on lower) meets P3 (on upper) at 5.5 m.", "3.5 m of lift and 17.5 m"),
    ("piggyback", "grab meets capture at 5 m.", "2 m of lift and 8 m"),
    (
      "block-and-tackle",
      "bottom1 and bottom2 (on rescuer) meet top1 and top2 (on tripod) at 2.5 m.",
      "8.5 m of lift and 34 m",
    ),
  )
  expect handout_of(example(name)).contains("-\n{meeting}\nThat's after {travel} of rope")
}

test "with its capture out of reach, a piggyback ends when its pulley meets the truck" {
  rig = rig_file.parse(example_text("piggyback").replace("capture at 5 m", "capture at 12 m"))
  expect handout_of(rig).contains(
    "-\ncarabiner (on link) meets truck at 15 m.\nThat's after 4.5 m of lift and 18 m of rope"
  )
}

test "the hauler stays put, whichever way the rope is pulled" {
  expect shows(rig_with(["rope r: litter, crew"]), ["litter meets crew at 12 m."])
  rig = rig_with([
    "anchor top at 50 m",
    "block runner at 15 m",
    "pulley P 90% on top",
    "rope whip: litter, P, runner",
    "rope r: runner, crew",
  ])
  expect shows(rig, ["crew meets runner at 12 m."])
}

test "two pairs that meet at the same moment are both named" {
  rig = rig_with([
    "anchor post at 4 m",
    "block link at 2 m",
    "pulley A 90% on litter",
    "pulley B 90% on link",
    "rope first: post, A, link",
    "rope second: crew, B, tree",
  ])
  expect shows(rig, [
    "A (on litter) meets post at 4 m.",
    "B (on link) meets tree at 10 m.",
    "That's after 4 m of lift and 16 m of rope pulled. Pulleys and knots take up",
  ])
}

test "a slack strand adds no meeting, and no pulley, where a loaded one joins the same parts" {
  rig = rig_file.parse(
    example_text("z-rig") + "slack tail: {each("prusik, tree", "tree, prusik, tree")}"
  )
  expect handout_of(rig).contains("-\nP2 (on prusik) meets P1 (on tree) at 10 m.\nThat's after 8 m")
}

test "in a tie, loaded strands come first, and then slack ones in the order described" {
  rig = rig_with([
    "anchor near at 8 m",
    "anchor far at 8 m",
    "grip prusik at 2 m",
    "slack z: far, litter, near",
    "slack a: litter, far",
    "pulley P1 90% on tree",
    "pulley P2 90% on prusik",
    "rope main: litter, prusik, P1, P2, crew",
  ])
  expect shows(rig, [
    "-----------",
    "P2 (on prusik) meets P1 (on tree) at 10 m.",
    "litter meets far at 8 m.",
    "litter meets near at 8 m.",
    "That's after 8 m of lift and 24 m of rope pulled. Pulleys and knots take up",
  ])
}

test "a slack rope joins only its neighbors, and is drawn out as they part" {
  rig = rig_with([
    "anchor rail at -2 m",
    "anchor post at 5 m",
    "rope r: litter, crew",
    "slack tether: litter, rail, post",
  ])
  expect shows(rig, ["-----------", "litter meets crew at 12 m."])
}

test "pulleys that run toward each other stop the gap apart" {
  description = """
    gap 0.25 m  # two small pulleys
    title Complex 5:1, whose pulleys run toward each other
    anchor tree at 10 m
    load litter 100 kg at 0 m
    grip lower at 2 m
    grip upper at 9 m
    hauler crew at 1 m
    pulley P1 90% on tree
    pulley P2 90% on lower
    pulley P3 90% on upper
    rope main: litter, lower, P1, upper, P2, P3, crew
    """
  sections = """
    First reset
    -----------
    P2 (on lower) stops at 43/8 m, 1/4 m below P3 (on upper).
    That's after 27/8 m of lift and 135/8 m of rope pulled. Parts with no strand
    between them are taken to pass each other.

    Movement
    --------
    Part         Moves  Per 1 m of lift  Starts at  At the reset
    litter       up                 1 m        0 m        27/8 m
    lower        up                 1 m        2 m        43/8 m
    upper        down               1 m        9 m        45/8 m
    crew's rope  down               5 m        1 m
    """
  expect_changed(description, sections, :fractions)
}

test "pairs that stop together are all named" {
  description = """
    title A Z-rig on a Z-rig, from two anchors
    anchor truck at 12 m
    anchor post at 5.4 m
    load litter 200 kg at -20 m
    grip front at 2 m
    grip back at 3 m
    hauler crew at 14 m
    pulley P1 90% on post
    pulley P2 90% on front
    pulley P3 90% on truck
    pulley P4 90% on back
    rope main: litter, front, P1, P2, back, P3, P4, crew
    gap 0.6 m
    """
  sections = """
    First reset
    -----------
    P2 (on front) stops at 4.8 m, 0.6 m below P1 (on post).
    P4 (on back) stops at 11.4 m, 0.6 m below P3 (on truck).
    That's after 2.8 m of lift and 25.2 m of rope pulled. Parts with no strand
    between them are taken to pass each other.

    Movement
    --------
    Part         Moves  Per 1 m of lift  Starts at  At the reset
    litter       up                 1 m      -20 m       -17.2 m
    front        up                 1 m        2 m         4.8 m
    back         up                 3 m        3 m        11.4 m
    crew's rope  up                 9 m       14 m
    """
  expect_changed(description, sections, :decimals)
}

// A Z-rig whose pulleys would stop after 7.4 m of lift.
fn belayed(rail: Str) -> Text {
  example_text("z-rig") + "anchor rail at {rail} m\nslack belay: litter, rail\ngap 0.6 m"
}

test "parts that meet before a closing pair stops still end the haul" {
  expect handout_of(rig_file.parse(belayed("7.39")))
    == handout_of(rig_file.parse(without_gap(belayed("7.39"))))
  expect not handout_of(rig_file.parse(belayed("7.41"))).contains("meets")
}

test "parts that meet just as a closing pair stops are named too, with their warning" {
  expect handout_of(rig_file.parse(belayed("7.4"))).contains("""
    -----------
    P2 (on prusik) stops at 9.4 m, 0.6 m below P1 (on tree).
    litter meets rail at 7.4 m.
    That's after 7.4 m of lift and 22.2 m of rope pulled. Pulleys and knots take
    up room, so expect less. Parts with no strand between them are taken to pass
    each other.
    """)
}

test "a litter that ends a centimeter from its belay gets the warning" {
  expect handout_of(rig_file.parse(belayed("7,41"))).contains("""
    -----------
    P2 (on prusik) stops at 9.4 m, 0.6 m below P1 (on tree).
    That's after 7.4 m of lift and 22.2 m of rope pulled. Pulleys and knots take
    up room, so expect less. Parts with no strand between them are taken to pass
    each other.
    """)
}

// The prusik is within the gap of the litter too, but hauling brings them no nearer.
test "a litter that ends just the gap from its belay gets no warning" {
  expect handout_of(rig_file.parse(belayed("9,5").replace("prusik at 2 m", "prusik at 0,5 m")))
    .contains("""
      -----------
      P2 (on prusik) stops at 9.4 m, 0.6 m below P1 (on tree).
      That's after 8.9 m of lift and 26.7 m of rope pulled. Parts with no strand
      between them are taken to pass each other.
      """)
}

test "a pulley that ends within the gap of the hauler gets the warning" {
  (crew, is_warned) = each(("9.99", true), ("10", false))
  description = example_text("z-rig").replace("crew at 12 m", "crew at {crew} m") + "gap 0.6 m"
  expect handout_of(rig_file.parse(description)).contains("expect less") == is_warned
}
