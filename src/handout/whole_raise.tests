// The section Whole raise, which a `raise` line adds.
import ../handout { notice }
import ../ratio { Notation }
import ../samples { example_text, example_with, two_z_rigs }
import ./checks { expect_added, expect_changed, shows }

test "a raise that takes one haul has no remarks" {
  expect shows(example_with("z-rig", ["capture main: prusik, P1", "raise 5 m"]), [
    "Lift  Hauls  Resets  Last lift  Rope pulled",
    " 5 m      1       0        5 m         15 m",
    "",
    notice.lines()[0],
  ])
}

test "a Z-rig's capture holds the whole load, through three resets" {
  description = example_text("cliff")
  sections = """
    Holding
    -------
    When the hauler lets go, the capture on tree holds 100 kgf.

    Rope  Strand              Force
    main  litter to prusik  100 kgf
    main  prusik to P1      100 kgf

    Anchor  Pulled    Force
    tree    down    100 kgf

    Other strands and anchors carry nothing. Friction is left out.

    Whole raise
    -----------
    Lift  Hauls  Resets  Last lift  Rope pulled
    30 m      4       3        6 m         90 m

    Each reset takes back: prusik.
    """
  expect_added(description, sections, :decimals)
}

test "a piggyback is held by its slack tail, and its grab slides back" {
  description = "raise 12 m\n" + example_text("piggyback", changes: [
    ("kg at 0 m", "kg at -12 m"),
    ("rope first", "capture tail: grab, capture\nrope first"),
  ])
  sections = """
    Holding
    -------
    When the hauler lets go, the capture on capture holds 150 kgf.

    Rope  Strand             Force
    main  litter to grab   150 kgf
    tail  grab to capture  150 kgf

    Anchor   Pulled    Force
    capture  down    150 kgf

    Other strands and anchors carry nothing. Friction is left out.

    Whole raise
    -----------
    Lift  Hauls  Resets  Last lift  Rope pulled
    12 m      6       5        2 m         48 m

    Each reset takes back: grab, link.
    """
  expect_added(description, sections, :decimals)
}

test "with no capture, a raise ends at the first meeting" {
  description = example_text("cliff", changes: [("capture main: prusik, P1\n", "")])
  sections = """
    Whole raise
    -----------
    Lift  Hauls  Resets  Last lift  Rope pulled
     8 m      1       0        8 m         24 m

    That's short of the 30 m wanted, since the rig can't be fully reset there.
    """
  expect_added(description, sections, :decimals)
}

test "a belay that meets its rail stops the raise short" {
  description = """
    title A Z-rig on a 2:1, with a belay
    anchor truck at 10 m
    anchor post at 9 m
    anchor rail at 1 m
    load litter 125 kg at -12 m
    block frame at -11 m
    grip prusik at 3 m
    hauler crew at 12 m
    pulley P0 90% on frame
    pulley P1 90% on truck
    pulley P2 90% on prusik
    rope sling: litter, frame
    rope main: post, P0, prusik, P1, P2, crew
    slack belay: litter, rail
    capture main: prusik, P1
    raise 15 m
    """
  sections = """
    Holding
    -------
    When the hauler lets go, the capture on truck holds 125/2 kgf.

    Rope   Strand               Force
    sling  litter to frame    125 kgf
    main   post to P0       125/2 kgf
    main   P0 to prusik     125/2 kgf
    main   prusik to P1     125/2 kgf

    Anchor  Pulled      Force
    truck   down    125/2 kgf
    post    down    125/2 kgf

    Other strands and anchors carry nothing. Friction is left out.

    Whole raise
    -----------
    Lift  Hauls  Resets  Last lift  Rope pulled
    13 m      4       3      5/2 m         78 m

    Each reset takes back: prusik.
    That's short of the 15 m wanted, since the rig can't be fully reset there.
    """
  expect_added(description, sections, :fractions)
}

test "a Spanish burton is held, but can't be reset" {
  description = example_text("spanish-burton", ["capture whip: crate, P1", "raise 3 m"])
  sections = """
    Holding
    -------
    When the hauler lets go, the capture on beam holds 90 kgf.

    Rope  Strand        Force
    whip  crate to P1  90 kgf

    Anchor  Pulled   Force
    beam    down    90 kgf

    Other strands and anchors carry nothing. Friction is left out.

    Whole raise
    -----------
     Lift  Hauls  Resets  Last lift  Rope pulled
    2.5 m      1       0      2.5 m        7.5 m

    That's short of the 3 m wanted, since the rig can't be fully reset there.
    """
  expect_added(description, sections, :decimals)
}

// Each haul of this burton is half the last, so the lift never reaches its runner's height.
fn expect_burton_raise(runner: Str, wanted: Str, figures: Str, notation: Notation) {
  description = example_text(
    "spanish-burton",
    ["capture whip: crate, P1", "raise {wanted} m"],
    [("block runner at 5", "grip runner at {runner}")],
  )
  holding = """
    Holding
    -------
    When the hauler lets go, the capture on beam holds 90 kgf.

    Rope  Strand        Force
    whip  crate to P1  90 kgf

    Anchor  Pulled   Force
    beam    down    90 kgf

    Other strands and anchors carry nothing. Friction is left out.
    """
  expect_added(description, "{holding}\n\nWhole raise\n-----------\n{figures}", notation)
}

test "a raise stops short before a haul of less than a centimeter" {
  figures = """
      Lift  Hauls  Resets  Last lift  Rope pulled
    4.98 m      8       7    0.020 m      14.94 m

    Each reset takes back: runner.
    That's short of the 5.5 m wanted, since the next haul would lift less than a
    centimeter.
    """
  expect_burton_raise("5", "5,5", figures, :decimals)
}

test "a haul of less than a centimeter counts if it finishes the raise" {
  figures = """
      Lift  Hauls  Resets  Last lift  Rope pulled
    4.99 m      9       8   0.0095 m      14.97 m

    Each reset takes back: runner.
    """
  expect_burton_raise("5", "4,99", figures, :decimals)
}

test "a haul of just a centimeter counts" {
  figures = """
         Lift  Hauls  Resets  Last lift  Rope pulled
    511/100 m      9       8    1/100 m   1533/100 m

    Each reset takes back: runner.
    That's short of the 11/2 m wanted, since the next haul would lift less than
    a centimeter.
    """
  expect_burton_raise("5,12", "5,5", figures, :fractions)
}

test "a raise of more than 1000 hauls says where counting stops" {
  rig = example_with("cliff", changes: [("at -30 m", "at -9000 m"), ("raise 30 m", "raise 9000 m")])
  expect shows(rig, [
    "  Lift  Hauls  Resets  Last lift  Rope pulled",
    "8000 m   1000     999        8 m      24000 m",
    "",
    "Each reset takes back: prusik.",
    "That's short of the 9000 m wanted, since counting stops at 1000 hauls.",
  ])
}

test "a rope that's listed from the hauler's end is held, and raised as far" {
  description = example_text("cliff", changes: [
    ("at -30 m", "at -9000 m"),
    ("litter, prusik, P1, P2, crew", "crew, P2, P1, prusik, litter"),
    ("raise 30 m", "raise 9000 m"),
  ])
  sections = """
    Holding
    -------
    When the hauler lets go, the capture on tree holds 100 kgf.

    Rope  Strand              Force
    main  P1 to prusik      100 kgf
    main  prusik to litter  100 kgf

    Anchor  Pulled    Force
    tree    down    100 kgf

    Other strands and anchors carry nothing. Friction is left out.

    Whole raise
    -----------
      Lift  Hauls  Resets  Last lift  Rope pulled
    8000 m   1000     999        8 m      24000 m

    Each reset takes back: prusik.
    That's short of the 9000 m wanted, since counting stops at 1000 hauls.
    """
  expect_added(description, sections, :decimals)
}

test "a gap on the 30 m cliff makes four resets" {
  description = example_text("cliff", ["gap 0,6 m"])
  sections = """
    First reset
    -----------
    P2 (on prusik) stops at 9.4 m, 0.6 m below P1 (on tree).
    That's after 7.4 m of lift and 22.2 m of rope pulled. Parts with no strand
    between them are taken to pass each other.

    Movement
    --------
    Part         Moves  Per 1 m of lift  Starts at  At the reset
    litter       up                 1 m      -30 m       -22.6 m
    prusik       up                 1 m        2 m         9.4 m
    crew's rope  up                 3 m       12 m

    Whole raise
    -----------
    Lift  Hauls  Resets  Last lift  Rope pulled
    30 m      5       4      0.4 m         90 m

    Each reset takes back: prusik.
    """
  expect_changed(description, sections, :decimals)
}

test "several pulleys stop, and can't be reset if they stay the gap apart" {
  description =
    example_text("block-and-tackle", ["gap 0,4 m", "capture fall: bottom2, top2", "raise 8,25 m"])
  sections = """
    First reset
    -----------
    bottom1 and bottom2 (on rescuer) stop at 2.1 m, 0.4 m below top1 and top2
    (on tripod).
    That's after 8.1 m of lift and 32.4 m of rope pulled. Parts with no strand
    between them are taken to pass each other.

    Movement
    --------
    Part         Moves  Per 1 m of lift  Starts at  At the reset
    rescuer      up                 1 m       -6 m         2.1 m
    crew's rope  down               4 m        1 m

    Whole raise
    -----------
     Lift  Hauls  Resets  Last lift  Rope pulled
    8.1 m      1       0      8.1 m       32.4 m

    That's short of the 8.25 m wanted, since the rig can't be fully reset there.
    """
  expect_changed(description, sections, :decimals)
}

test "only the pair that stops first is named, and the raise follows it" {
  description = two_z_rigs(["capture main: front, P1", "gap 1 m", "raise 20 m"])
  sections = """
    First reset
    -----------
    P2 (on front) stops at 4.4 m, 1 m below P1 (on post).
    That's after 2.4 m of lift and 21.6 m of rope pulled. Parts with no strand
    between them are taken to pass each other.

    Movement
    --------
    Part         Moves  Per 1 m of lift  Starts at  At the reset
    litter       up                 1 m      -20 m       -17.6 m
    front        up                 1 m        2 m         4.4 m
    back         up                 3 m        3 m        10.2 m
    crew's rope  up                 9 m       14 m

    Whole raise
    -----------
    Lift  Hauls  Resets  Last lift  Rope pulled
    20 m      9       8      0.8 m        180 m

    Each reset takes back: front, back.
    """
  expect_changed(description, sections, :decimals)
}

test "a raise goes on from a pulley that stops just as it meets the hauler" {
  description = example_text(
    "cliff",
    ["gap 0,6 m"],
    [("crew at 12 m", "crew at 9,4 m"), ("raise 30 m", "raise 20 m")],
  )
  sections = """
    First reset
    -----------
    P2 (on prusik) stops at 47/5 m, 3/5 m below P1 (on tree).
    P2 (on prusik) meets crew at 47/5 m.
    That's after 37/5 m of lift and 111/5 m of rope pulled. Pulleys and knots
    take up room, so expect less. Parts with no strand between them are taken to
    pass each other.

    Movement
    --------
    Part         Moves  Per 1 m of lift  Starts at  At the reset
    litter       up                 1 m      -30 m      -113/5 m
    prusik       up                 1 m        2 m        47/5 m
    crew's rope  up                 3 m     47/5 m

    Whole raise
    -----------
    Lift  Hauls  Resets  Last lift  Rope pulled
    20 m      3       2     26/5 m         60 m

    Each reset takes back: prusik.
    """
  expect_changed(description, sections, :fractions)
}
