// Ways to check part of a handout, which the tests in this folder share.
import ../handout
import ../ratio { Notation }
import ../rig { Rig }
import ../rig_file
import ../samples { handout_of }

// Whether the handout has those whole lines, one after another.
pub fn shows(rig: Rig, lines: [Str]) -> Bool { handout_of(rig).contains("\n{lines.join("\n")}\n") }

// The `capture` and `raise` lines have to add just those sections, and change nothing else.
pub fn expect_added(description: Str, sections: Str, notation: Notation) {
  bare = description.lines()
    .filter(line => not line.starts_with("capture") and not line.starts_with("raise"))
  rest = handout_of(rig_file.parse(bare.join("\n")), notation).trim_suffix(handout.notice)
  expect handout_of(rig_file.parse(description), notation) == "{rest}{sections}\n\n{handout.notice}"
}

pub fn without_gap(description: Str) -> Text {
  description.lines().filter(line => not line.starts_with("gap")).join("\n")
}

// Splits a page into what's about travel, and all the rest.
fn split_travel(page: Str) -> (Text, Text) {
  headings = ["First reset", "Movement", "Whole raise", "Each reset", "That's short"]
  var travel = List<Str>(), rest = List<Str>()
  for block in page.split_text("\n\n") {
    if headings.any(heading => block.starts_with(heading)) {
      travel.push(block)
    } else {
      rest.push(block)
    }
  }

  (travel.join("\n\n"), rest.join("\n\n"))
}

// The sections about travel have to be those, and the `gap` line has to change nothing else.
pub fn expect_changed(description: Str, sections: Str, notation: Notation) {
  (_, rest) = split_travel(handout_of(rig_file.parse(without_gap(description)), notation))
  expect split_travel(handout_of(rig_file.parse(description), notation)) == (sections, rest)
}
