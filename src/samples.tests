// Rigs and helpers that several modules' tests use.
import big { Integer }
import ./analysis { Analysis }
import ./handout
import ./ratio { Notation }
import ./rig { Rig }
import ./rig_file

const examples = embed "../examples/"

// The description in examples/NAME.rig, with those lines added at its end. Each change replaces a
// text that the file has just once.
pub fn example_text(name: Str, lines: [Str] = [], changes: [(Str, Str)] = []) -> Text {
  (_, bytes) = examples.first_where(file => file.0 == "{name}.rig") else panic("no such example")
  var text = bytes.utf8_lossy()
  for (written, changed) in changes {
    if text.count(written) != 1 { panic("{name}.rig has to have {written} just once") }
    text = text.replace(written, changed)
  }

  text + lines.join("\n")
}

pub fn example(name: Str) -> Rig { example_with(name) }

pub fn example_with(name: Str, lines: [Str] = [], changes: [(Str, Str)] = []) -> Rig {
  rig_file.parse(example_text(name, lines, changes))
}

// A Z-rig on a Z-rig, from two anchors. With a gap of 0.6 m, both pairs of pulleys stop together.
pub fn two_z_rigs(lines: [Str]) -> Text {
  example_text("compound-9", lines, [
    ("load litter 200 kg at 0 m", "anchor post at 5.4 m\nload litter 200 kg at -20 m"),
    ("P1 90% on truck", "P1 90% on post"),
  ])
}

// A rig of these lines, after a tree at 10 m, a litter at 0 m and a crew at 12 m.
pub fn rig_with(lines: [Str]) -> Rig {
  rig_file.parse(
    "anchor tree at 10 m\nload litter 100 kg at 0 m\nhauler crew at 12 m\n" + lines.join("\n")
  )
}

pub fn handout_of(rig: Rig, notation: Notation = :decimals) -> Text {
  handout.write(Analysis(rig), notation)
}

// Returns "accepted", or else why the rig is refused.
pub fn verdict(rig: Rig) -> Text {
  _ = Analysis(rig) catch reason { return reason.explain(rig) }
  "accepted"
}

pub fn ints(numbers: [Integer]) -> List<Int> {
  numbers.map(number => number.to_int() else panic("the samples' numbers are small"))
}

pub fn integers(values: [Int]) -> List<Integer> { values.map(value => Integer.from_int(value)) }
