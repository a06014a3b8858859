// The section Holding, which a `capture` line adds.
import ../samples { example_with }
import ./checks { expect_added, shows }

test "a block and tackle's capture holds a quarter of the load" {
  description = """
    anchor tripod at 2,5 m
    load rescuer 1,2 kN at -6 m
    hauler crew at 1 m
    pulley top1 85% on tripod
    pulley top2 85% on tripod
    pulley bottom1 85% on rescuer
    pulley bottom2 85% on rescuer
    rope fall: crew, top2, bottom2, top1, bottom1, tripod
    capture fall: bottom2, top2
    """
  sections = """
    Holding
    -------
    When the hauler lets go, the capture on tripod holds 0.3 kN.

    Rope  Strand              Force
    fall  top2 to bottom2    0.3 kN
    fall  bottom2 to top1    0.3 kN
    fall  top1 to bottom1    0.3 kN
    fall  bottom1 to tripod  0.3 kN

    Anchor  Pulled   Force
    tripod  down    1.2 kN

    Other strands and anchors carry nothing. Friction is left out.
    """
  expect_added(description, sections, :decimals)
}

test "a slack tail holds though it runs straight on past the grab, and on past the capture" {
  description = """
    anchor truck at 15 m
    anchor post at 12 m
    anchor capture at 5 m
    load litter 150 kg at 0 m
    grip grab at 3 m
    block link at 6 m
    hauler crew at 16 m
    pulley P1 95% on grab
    pulley carabiner 50% on link
    rope main: litter, grab
    slack tail: post, capture, grab, litter
    rope first: post, P1, link
    rope second: truck, carabiner, crew
    capture tail: grab, capture
    """
  sections = """
    Holding
    -------
    When the hauler lets go, the capture on capture holds 150 kgf.

    Rope  Strand             Force
    main  litter to grab   150 kgf
    tail  capture to grab  150 kgf

    Anchor   Pulled    Force
    capture  down    150 kgf

    Other strands and anchors carry nothing. Friction is left out.
    """
  expect_added(description, sections, :decimals)
}

test "a held slack strand is named as its slack line has it" {
  rig = example_with("z-rig", ["slack belay: tree, litter", "capture belay: litter, tree"])
  expect shows(rig, ["Rope   Strand            Force", "belay  tree to litter  100 kgf", ""])
}
