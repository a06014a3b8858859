// The section Holding, which a `capture` line adds.
import ../samples { example_text, example_with }
import ./checks { expect_added, shows }

test "a block and tackle's capture holds a quarter of the load" {
  description = example_text(
    "block-and-tackle",
    ["capture fall: bottom2, top2"],
    [("tripod, bottom1, top1, bottom2, top2, crew", "crew, top2, bottom2, top1, bottom1, tripod")],
  )
  sections = """
    Holding
    -------
    When the hauler lets go, the capture on tripod holds 0.3 kN.

    Rope  Strand              Force
    fall  top2 to bottom2    0.3 kN
    fall  bottom2 to top1    0.3 kN
    fall  top1 to bottom1    0.3 kN
    fall  bottom1 to tripod  0.3 kN

    Anchor  Pulled   Force
    tripod  down    1.2 kN

    Other strands and anchors carry nothing. Friction is left out.
    """
  expect_added(description, sections, :decimals)
}

test "a slack tail holds though it runs straight on past the grab, and on past the capture" {
  description = example_text(
    "piggyback",
    ["capture tail: grab, capture"],
    [("tail: grab, capture", "tail: post, capture, grab, litter")],
  )
  sections = """
    Holding
    -------
    When the hauler lets go, the capture on capture holds 150 kgf.

    Rope  Strand             Force
    main  litter to grab   150 kgf
    tail  capture to grab  150 kgf

    Anchor   Pulled    Force
    capture  down    150 kgf

    Other strands and anchors carry nothing. Friction is left out.
    """
  expect_added(description, sections, :decimals)
}

test "a held slack strand is named as its slack line has it" {
  rig = example_with("z-rig", ["slack belay: tree, litter", "capture belay: litter, tree"])
  expect shows(rig, ["Rope   Strand            Force", "belay  tree to litter  100 kgf", ""])
}

test "a capture with loaded rope on both sides holds only the difference" {
  description = """
    anchor top at 23 m
    anchor floor at 6 m
    load crate 120 kg at 1 m
    block runner at 12 m
    block link at 20 m
    hauler crew at 0 m
    pulley A 90% on top
    pulley B 90% on floor
    pulley C 90% on runner
    rope whip: crew, link, A, runner
    rope fall: link, B, C, crate
    capture fall: link, B
    """
  sections = """
    Holding
    -------
    When the hauler lets go, the capture on floor holds 120 kgf.

    Rope  Strand         Force
    whip  link to A    240 kgf
    whip  A to runner  240 kgf
    fall  link to B    240 kgf
    fall  B to C       120 kgf
    fall  C to crate   120 kgf

    Anchor  Pulled    Force
    top     down    480 kgf
    floor   up      360 kgf

    Other strands and anchors carry nothing. Friction is left out.
    """
  expect_added(description, sections, :decimals)
}
