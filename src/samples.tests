// Rigs and helpers that several modules' tests use.
import big { Integer }
import ./handout
import ./ratio { Notation }
import ./rig { Rig }
import ./rig_file

const examples = embed "../examples/"

pub fn example_text(name: Str) -> Text {
  (_, bytes) = examples.first_where(file => file.0 == "{name}.rig") else panic("no such example")
  bytes.utf8_lossy()
}

pub fn example(name: Str) -> Rig { rig_file.parse(example_text(name)) }

pub fn example_with(name: Str, lines: [Str]) -> Rig {
  rig_file.parse(example_text(name) + lines.join("\n"))
}

// A rig of these lines, after a tree at 10 m, a litter at 0 m and a crew at 12 m.
pub fn rig_with(lines: [Str]) -> Rig {
  rig_file.parse(
    "anchor tree at 10 m\nload litter 100 kg at 0 m\nhauler crew at 12 m\n" + lines.join("\n")
  )
}

pub fn handout_of(rig: Rig, notation: Notation = :decimals) -> Text { handout.write(rig, notation) }

// Returns "accepted", or else why the rig is refused.
pub fn verdict(rig: Rig) -> Text {
  _ = handout_of(rig) catch reason { return reason.explain(rig) }
  "accepted"
}

pub fn ints(numbers: [Integer]) -> List<Int> {
  numbers.map(number => number.to_int() else panic("the samples' numbers are small"))
}

pub fn integers(values: [Int]) -> List<Integer> { values.map(value => Integer.from_int(value)) }
