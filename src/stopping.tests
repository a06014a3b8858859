// The sections of a handout that a `gap` line changes, as the owner wrote them out.
import ./ratio { Notation }
import ./rig_file
import ./samples { example, example_text, example_with, handout_of }

fn without_gap(description: Str) -> Text {
  description.lines().filter(line => not line.starts_with("gap")).join("\n")
}

// Splits a page into what's about travel, and all the rest.
fn split_travel(page: Str) -> (Text, Text) {
  headings = ["First reset", "Movement", "Whole raise", "Each reset", "That's short"]
  var travel = List<Str>(), rest = List<Str>()
  for block in page.split_text("\n\n") {
    if headings.any(heading => block.starts_with(heading)) {
      travel.push(block)
    } else {
      rest.push(block)
    }
  }

  (travel.join("\n\n"), rest.join("\n\n"))
}

// The rest of the handout has to be just what the rig gets with no gap.
fn expect_changed(description: Str, sections: Str, notation: Notation) {
  (_, rest) = split_travel(handout_of(rig_file.parse(without_gap(description)), notation))
  expect split_travel(handout_of(rig_file.parse(description), notation)) == (sections, rest)
}

test "pulleys that run toward each other stop the gap apart" {
  description = """
    gap 0.25 m  # two small pulleys
    title Complex 5:1, whose pulleys run toward each other
    anchor tree at 10 m
    load litter 100 kg at 0 m
    grip lower at 2 m
    grip upper at 9 m
    hauler crew at 1 m
    pulley P1 90% on tree
    pulley P2 90% on lower
    pulley P3 90% on upper
    rope main: litter, lower, P1, upper, P2, P3, crew
    """
  sections = """
    First reset
    -----------
    P2 (on lower) stops at 43/8 m, 1/4 m below P3 (on upper).
    That's after 27/8 m of lift and 135/8 m of rope pulled. Parts with no strand
    between them are taken to pass each other.

    Movement
    --------
    Part         Moves  Per 1 m of lift  Starts at  At the reset
    litter       up                 1 m        0 m        27/8 m
    lower        up                 1 m        2 m        43/8 m
    upper        down               1 m        9 m        45/8 m
    crew's rope  down               5 m        1 m
    """
  expect_changed(description, sections, :fractions)
}

test "pairs that stop together are all named" {
  description = """
    title A Z-rig on a Z-rig, from two anchors
    anchor truck at 12 m
    anchor post at 5.4 m
    load litter 200 kg at -20 m
    grip front at 2 m
    grip back at 3 m
    hauler crew at 14 m
    pulley P1 90% on post
    pulley P2 90% on front
    pulley P3 90% on truck
    pulley P4 90% on back
    rope main: litter, front, P1, P2, back, P3, P4, crew
    gap 0.6 m
    """
  sections = """
    First reset
    -----------
    P2 (on front) stops at 4.8 m, 0.6 m below P1 (on post).
    P4 (on back) stops at 11.4 m, 0.6 m below P3 (on truck).
    That's after 2.8 m of lift and 25.2 m of rope pulled. Parts with no strand
    between them are taken to pass each other.

    Movement
    --------
    Part         Moves  Per 1 m of lift  Starts at  At the reset
    litter       up                 1 m      -20 m       -17.2 m
    front        up                 1 m        2 m         4.8 m
    back         up                 3 m        3 m        11.4 m
    crew's rope  up                 9 m       14 m
    """
  expect_changed(description, sections, :decimals)
}

test "a gap on the 30 m cliff makes four resets" {
  description = """
    title Z-rig over a cliff
    anchor tree at 10 m
    load litter 100 kg at -30 m
    grip prusik at 2 m
    hauler crew at 12 m
    pulley P1 90% on tree
    pulley P2 90% on prusik
    rope main: litter, prusik, P1, P2, crew
    capture main: prusik, P1
    raise 30 m
    gap 0,6 m
    """
  sections = """
    First reset
    -----------
    P2 (on prusik) stops at 9.4 m, 0.6 m below P1 (on tree).
    That's after 7.4 m of lift and 22.2 m of rope pulled. Parts with no strand
    between them are taken to pass each other.

    Movement
    --------
    Part         Moves  Per 1 m of lift  Starts at  At the reset
    litter       up                 1 m      -30 m       -22.6 m
    prusik       up                 1 m        2 m         9.4 m
    crew's rope  up                 3 m       12 m

    Whole raise
    -----------
    Lift  Hauls  Resets  Last lift  Rope pulled
    30 m      5       4      0.4 m         90 m

    Each reset takes back: prusik.
    """
  expect_changed(description, sections, :decimals)
}

test "several pulleys stop, and can't be reset if they stay the gap apart" {
  description = """
    title Block and tackle on a tripod
    anchor tripod at 2,5 m
    load rescuer 1,2 kN at -6 m
    hauler crew at 1 m
    pulley top1 85% on tripod
    pulley top2 85% on tripod
    pulley bottom1 85% on rescuer
    pulley bottom2 85% on rescuer
    rope fall: tripod, bottom1, top1, bottom2, top2, crew
    gap 0,4 m
    capture fall: bottom2, top2
    raise 8,25 m
    """
  sections = """
    First reset
    -----------
    bottom1 and bottom2 (on rescuer) stop at 2.1 m, 0.4 m below top1 and top2
    (on tripod).
    That's after 8.1 m of lift and 32.4 m of rope pulled. Parts with no strand
    between them are taken to pass each other.

    Movement
    --------
    Part         Moves  Per 1 m of lift  Starts at  At the reset
    rescuer      up                 1 m       -6 m         2.1 m
    crew's rope  down               4 m        1 m

    Whole raise
    -----------
     Lift  Hauls  Resets  Last lift  Rope pulled
    8.1 m      1       0      8.1 m       32.4 m

    That's short of the 8.25 m wanted, since the rig can't be fully reset there.
    """
  expect_changed(description, sections, :decimals)
}

test "only the pair that stops first is named, and the raise follows it" {
  description = """
    title A Z-rig on a Z-rig, from two anchors
    anchor truck at 12 m
    anchor post at 5.4 m
    load litter 200 kg at -20 m
    grip front at 2 m
    grip back at 3 m
    hauler crew at 14 m
    pulley P1 90% on post
    pulley P2 90% on front
    pulley P3 90% on truck
    pulley P4 90% on back
    rope main: litter, front, P1, P2, back, P3, P4, crew
    capture main: front, P1
    gap 1 m
    raise 20 m
    """
  sections = """
    First reset
    -----------
    P2 (on front) stops at 4.4 m, 1 m below P1 (on post).
    That's after 2.4 m of lift and 21.6 m of rope pulled. Parts with no strand
    between them are taken to pass each other.

    Movement
    --------
    Part         Moves  Per 1 m of lift  Starts at  At the reset
    litter       up                 1 m      -20 m       -17.6 m
    front        up                 1 m        2 m         4.4 m
    back         up                 3 m        3 m        10.2 m
    crew's rope  up                 9 m       14 m

    Whole raise
    -----------
    Lift  Hauls  Resets  Last lift  Rope pulled
    20 m      9       8      0.8 m        180 m

    Each reset takes back: front, back.
    """
  expect_changed(description, sections, :decimals)
}

test "a rig with no closing pair gets the same handout with a gap" {
  description = """
    title Two changes of direction
    anchor beam at 6 m
    anchor bracket at 5.8 m
    load crate 50 kg at 0 m
    hauler crew at 8 m
    pulley P1 90% on beam
    pulley P2 90% on bracket
    rope whip: crate, P1, P2, crew
    gap 0.5 m
    """
  expect handout_of(rig_file.parse(description))
    == handout_of(rig_file.parse(without_gap(description)))

  // In these, no strand has a pulley at each end.
  name = each("piggyback", "spanish-burton")
  expect handout_of(example_with(name, ["gap 90 m"])) == handout_of(example(name))
}

// A Z-rig whose pulleys would stop after 7.4 m of lift.
fn belayed(rail: Str) -> Text {
  example_text("z-rig") + "anchor rail at {rail} m\nslack belay: litter, rail\ngap 0.6 m"
}

test "parts that meet before a closing pair stops still end the haul" {
  expect handout_of(rig_file.parse(belayed("7.39")))
    == handout_of(rig_file.parse(without_gap(belayed("7.39"))))
  expect not handout_of(rig_file.parse(belayed("7.41"))).contains("meets")
}

test "parts that meet just as a closing pair stops are named too, with their warning" {
  expect handout_of(rig_file.parse(belayed("7.4"))).contains("""
    -----------
    P2 (on prusik) stops at 9.4 m, 0.6 m below P1 (on tree).
    litter meets rail at 7.4 m.
    That's after 7.4 m of lift and 22.2 m of rope pulled. Pulleys and knots take
    up room, so expect less. Parts with no strand between them are taken to pass
    each other.
    """)
}

test "a litter that ends a centimeter from its belay gets the warning" {
  expect handout_of(rig_file.parse(belayed("7,41"))).contains("""
    -----------
    P2 (on prusik) stops at 9.4 m, 0.6 m below P1 (on tree).
    That's after 7.4 m of lift and 22.2 m of rope pulled. Pulleys and knots take
    up room, so expect less. Parts with no strand between them are taken to pass
    each other.
    """)
}

// The prusik is within the gap of the litter too, but hauling brings them no nearer.
test "a litter that ends just the gap from its belay gets no warning" {
  expect handout_of(rig_file.parse(belayed("9,5").replace("prusik at 2 m", "prusik at 0,5 m")))
    .contains("""
      -----------
      P2 (on prusik) stops at 9.4 m, 0.6 m below P1 (on tree).
      That's after 8.9 m of lift and 26.7 m of rope pulled. Parts with no strand
      between them are taken to pass each other.
      """)
}

test "a pulley that ends within the gap of the hauler gets the warning" {
  (crew, is_warned) = each(("9.99", true), ("10", false))
  description = example_text("z-rig").replace("crew at 12 m", "crew at {crew} m") + "gap 0.6 m"
  expect handout_of(rig_file.parse(description)).contains("expect less") == is_warned
}
