// The sections that `capture` and `raise` add to a handout, as the owner wrote them out.
import ./handout
import ./ratio { Notation }
import ./rig_file

// The rest of the handout has to be just what the rig gets without those lines.
fn expect_added(description: Str, sections: Str, notation: Notation) {
  bare = description.lines()
    .filter(line => not line.starts_with("capture") and not line.starts_with("raise"))
  rest = handout.write(rig_file.parse(bare.join("\n")), notation).trim_suffix(handout.notice)
  expect handout.write(rig_file.parse(description), notation)
    == "{rest}{sections}\n\n{handout.notice}"
}

test "a block and tackle's capture holds a quarter of the load" {
  description = """
    anchor tripod at 2,5 m
    load rescuer 1,2 kN at -6 m
    hauler crew at 1 m
    pulley top1 85% on tripod
    pulley top2 85% on tripod
    pulley bottom1 85% on rescuer
    pulley bottom2 85% on rescuer
    rope fall: crew, top2, bottom2, top1, bottom1, tripod
    capture fall: bottom2, top2
    """
  sections = """
    Holding
    -------
    When the hauler lets go, the capture on tripod holds 0.3 kN.

    Rope  Strand              Force
    fall  top2 to bottom2    0.3 kN
    fall  bottom2 to top1    0.3 kN
    fall  top1 to bottom1    0.3 kN
    fall  bottom1 to tripod  0.3 kN

    Anchor  Pulled   Force
    tripod  down    1.2 kN

    Other strands and anchors carry nothing. Friction is left out.
    """
  expect_added(description, sections, :decimals)
}
