// The sections that `capture` and `raise` add to a handout, as the owner wrote them out.
import ./handout
import ./ratio { Notation }
import ./rig_file
import ./samples { example_text, handout_of }

// The rest of the handout has to be just what the rig gets without those lines.
fn expect_added(description: Str, sections: Str, notation: Notation) {
  bare = description.lines()
    .filter(line => not line.starts_with("capture") and not line.starts_with("raise"))
  rest = handout_of(rig_file.parse(bare.join("\n")), notation).trim_suffix(handout.notice)
  expect handout_of(rig_file.parse(description), notation) == "{rest}{sections}\n\n{handout.notice}"
}

test "a block and tackle's capture holds a quarter of the load" {
  description = """
    anchor tripod at 2,5 m
    load rescuer 1,2 kN at -6 m
    hauler crew at 1 m
    pulley top1 85% on tripod
    pulley top2 85% on tripod
    pulley bottom1 85% on rescuer
    pulley bottom2 85% on rescuer
    rope fall: crew, top2, bottom2, top1, bottom1, tripod
    capture fall: bottom2, top2
    """
  sections = """
    Holding
    -------
    When the hauler lets go, the capture on tripod holds 0.3 kN.

    Rope  Strand              Force
    fall  top2 to bottom2    0.3 kN
    fall  bottom2 to top1    0.3 kN
    fall  top1 to bottom1    0.3 kN
    fall  bottom1 to tripod  0.3 kN

    Anchor  Pulled   Force
    tripod  down    1.2 kN

    Other strands and anchors carry nothing. Friction is left out.
    """
  expect_added(description, sections, :decimals)
}

test "a Z-rig's capture holds the whole load, through three resets" {
  description = """
    title Z-rig over a cliff
    anchor tree at 10 m
    load litter 100 kg at -30 m
    grip prusik at 2 m
    hauler crew at 12 m
    pulley P1 90% on tree
    pulley P2 90% on prusik
    rope main: litter, prusik, P1, P2, crew
    capture main: prusik, P1
    raise 30 m
    """
  sections = """
    Holding
    -------
    When the hauler lets go, the capture on tree holds 100 kgf.

    Rope  Strand              Force
    main  litter to prusik  100 kgf
    main  prusik to P1      100 kgf

    Anchor  Pulled    Force
    tree    down    100 kgf

    Other strands and anchors carry nothing. Friction is left out.

    Whole raise
    -----------
    Lift  Hauls  Resets  Last lift  Rope pulled
    30 m      4       3        6 m         90 m

    Each reset takes back: prusik.
    """
  expect_added(description, sections, :decimals)
}

test "a piggyback is held by its slack tail, and its grab slides back" {
  description = """
    raise 12 m
    anchor truck at 15 m
    anchor post at 12 m
    anchor capture at 5 m
    load litter 150 kg at -12 m
    grip grab at 3 m
    block link at 6 m
    hauler crew at 16 m
    pulley P1 95% on grab
    pulley carabiner 50% on link
    rope main: litter, grab
    slack tail: grab, capture
    capture tail: grab, capture
    rope first: post, P1, link
    rope second: truck, carabiner, crew
    """
  sections = """
    Holding
    -------
    When the hauler lets go, the capture on capture holds 150 kgf.

    Rope  Strand             Force
    main  litter to grab   150 kgf
    tail  grab to capture  150 kgf

    Anchor   Pulled    Force
    capture  down    150 kgf

    Other strands and anchors carry nothing. Friction is left out.

    Whole raise
    -----------
    Lift  Hauls  Resets  Last lift  Rope pulled
    12 m      6       5        2 m         48 m

    Each reset takes back: grab, link.
    """
  expect_added(description, sections, :decimals)
}

test "a slack tail holds though it runs straight on past the grab, and on past the capture" {
  description = """
    anchor truck at 15 m
    anchor post at 12 m
    anchor capture at 5 m
    load litter 150 kg at 0 m
    grip grab at 3 m
    block link at 6 m
    hauler crew at 16 m
    pulley P1 95% on grab
    pulley carabiner 50% on link
    rope main: litter, grab
    slack tail: post, capture, grab, litter
    rope first: post, P1, link
    rope second: truck, carabiner, crew
    capture tail: grab, capture
    """
  sections = """
    Holding
    -------
    When the hauler lets go, the capture on capture holds 150 kgf.

    Rope  Strand             Force
    main  litter to grab   150 kgf
    tail  capture to grab  150 kgf

    Anchor   Pulled    Force
    capture  down    150 kgf

    Other strands and anchors carry nothing. Friction is left out.
    """
  expect_added(description, sections, :decimals)
}

test "a belay that meets its rail stops the raise short" {
  description = """
    title A Z-rig on a 2:1, with a belay
    anchor truck at 10 m
    anchor post at 9 m
    anchor rail at 1 m
    load litter 125 kg at -12 m
    block frame at -11 m
    grip prusik at 3 m
    hauler crew at 12 m
    pulley P0 90% on frame
    pulley P1 90% on truck
    pulley P2 90% on prusik
    rope sling: litter, frame
    rope main: post, P0, prusik, P1, P2, crew
    slack belay: litter, rail
    capture main: prusik, P1
    raise 15 m
    """
  sections = """
    Holding
    -------
    When the hauler lets go, the capture on truck holds 125/2 kgf.

    Rope   Strand               Force
    sling  litter to frame    125 kgf
    main   post to P0       125/2 kgf
    main   P0 to prusik     125/2 kgf
    main   prusik to P1     125/2 kgf

    Anchor  Pulled      Force
    truck   down    125/2 kgf
    post    down    125/2 kgf

    Other strands and anchors carry nothing. Friction is left out.

    Whole raise
    -----------
    Lift  Hauls  Resets  Last lift  Rope pulled
    13 m      4       3      5/2 m         78 m

    Each reset takes back: prusik.
    That's short of the 15 m wanted, since the rig can't be fully reset there.
    """
  expect_added(description, sections, :fractions)
}

test "a Spanish burton is held, but can't be reset" {
  description = """
    title Spanish burton
    anchor beam at 6 m
    load crate 90 kg at 0 m
    block runner at 5 m
    hauler crew at 1 m
    pulley P1 90% on beam
    pulley P2 90% on runner
    rope whip: crate, P1, runner
    rope fall: crate, P2, crew
    capture whip: crate, P1
    raise 3 m
    """
  sections = """
    Holding
    -------
    When the hauler lets go, the capture on beam holds 90 kgf.

    Rope  Strand        Force
    whip  crate to P1  90 kgf

    Anchor  Pulled   Force
    beam    down    90 kgf

    Other strands and anchors carry nothing. Friction is left out.

    Whole raise
    -----------
     Lift  Hauls  Resets  Last lift  Rope pulled
    2.5 m      1       0      2.5 m        7.5 m

    That's short of the 3 m wanted, since the rig can't be fully reset there.
    """
  expect_added(description, sections, :decimals)
}

// Each haul of this burton is half the last, so the lift never reaches its runner's height.
fn expect_burton_raise(runner: Str, wanted: Str, figures: Str, notation: Notation) {
  burton = example_text("spanish-burton").replace("block runner at 5", "grip runner at {runner}")
  holding = """
    Holding
    -------
    When the hauler lets go, the capture on beam holds 90 kgf.

    Rope  Strand        Force
    whip  crate to P1  90 kgf

    Anchor  Pulled   Force
    beam    down    90 kgf

    Other strands and anchors carry nothing. Friction is left out.
    """
  expect_added(
    "{burton}capture whip: crate, P1\nraise {wanted} m",
    "{holding}\n\nWhole raise\n-----------\n{figures}",
    notation,
  )
}

test "a raise stops short before a haul of less than a centimeter" {
  figures = """
      Lift  Hauls  Resets  Last lift  Rope pulled
    4.98 m      8       7    0.020 m      14.94 m

    Each reset takes back: runner.
    That's short of the 5.5 m wanted, since the next haul would lift less than a
    centimeter.
    """
  expect_burton_raise("5", "5,5", figures, :decimals)
}

test "a haul of less than a centimeter counts if it finishes the raise" {
  figures = """
      Lift  Hauls  Resets  Last lift  Rope pulled
    4.99 m      9       8   0.0095 m      14.97 m

    Each reset takes back: runner.
    """
  expect_burton_raise("5", "4,99", figures, :decimals)
}

test "a haul of just a centimeter counts" {
  figures = """
         Lift  Hauls  Resets  Last lift  Rope pulled
    511/100 m      9       8    1/100 m   1533/100 m

    Each reset takes back: runner.
    That's short of the 11/2 m wanted, since the next haul would lift less than
    a centimeter.
    """
  expect_burton_raise("5,12", "5,5", figures, :fractions)
}

test "with no capture, a raise ends at the first meeting" {
  description = """
    title Z-rig over a cliff
    anchor tree at 10 m
    load litter 100 kg at -30 m
    grip prusik at 2 m
    hauler crew at 12 m
    pulley P1 90% on tree
    pulley P2 90% on prusik
    rope main: litter, prusik, P1, P2, crew
    raise 30 m
    """
  sections = """
    Whole raise
    -----------
    Lift  Hauls  Resets  Last lift  Rope pulled
     8 m      1       0        8 m         24 m

    That's short of the 30 m wanted, since the rig can't be fully reset there.
    """
  expect_added(description, sections, :decimals)
}
