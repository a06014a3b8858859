// The top and the bottom of a handout: its title, what follows its sketch, and its notice. The
// tests of the sections between are in handout/, by section.
import ./handout/checks { shows }
import ./samples { example, handout_of, rig_with }

test "a handout begins with its title and its sketch, and ends with the whole notice" {
  rig = example("z-rig")
  page = handout_of(rig, each(Notation.all))
  expect page.starts_with("Z-rig\n=====\n\n{drawing.sketch(rig)}\nAdvantage\n---------\n")
  expect page.ends_with("""

    FOR TEACHING ONLY. This handout does not certify any rig as safe.
    It describes a steady haul on parallel ropes that have no weight or stretch.
    It knows nothing of shock loads, edges, angles or the strength of any gear.
    Loads differ when a rig is held or lowered. A progress capture, for one, can
    put the whole load on its anchor.

    """)
}

// A title's line is either a mistake, or else all its words are the heading.
fn expect_whole_title(keyword: Str, title: Str) {
  words = unicode.words(unicode.nfc(title)).join(" ")
  is_allowed =
    not words.is_empty() and title.chars.all(c => c == '\t' or not c.is_unsafe_to_print())
  rig = rig_with(["rope r: litter, crew", "{keyword}{title}"]) catch mistake {
    expect mistake.line == 5 and not is_allowed
    return
  }

  expect handout_of(rig).cut('\n').0 == words and is_allowed
}

test "no character cuts a title short, wherever it stands" {
  c = Char(u8(each(0..256)))
  if c == '\n' { return }
  keyword = each("title ", " \ttitle\t", "\u{a0}title\u{a0}")
  expect_whole_title(keyword, each("{c}", "{c}3", "No{c}3", "No {c} 3", "No {c}", "No #3 {c}  4"))
}

test "a title keeps even a byte order mark" { expect_whole_title("title ", "\u{feff}") }

test "a title is printed whole, or else it's a mistake" (pieces: List<Text>) {
  expect_whole_title("title ", pieces.join(each(" ", "#")).replace("\n", ""))
}

test "a rig with no title gets the program's" {
  page = handout_of(rig_with(["rope r: litter, crew"]))
  expect page.starts_with("What the pulleys really give\n")
}

test "safety is only mentioned to disclaim it" {
  page = handout_of(example(each("z-rig", "compound-9", "piggyback")), each(Notation.all))
  expect page.contains("does not certify any rig as safe")
  expect page.lower_ascii().count("safe") == 1
}

test "a title or a name that says safe is printed, and the notice still follows" {
  page = handout_of(rig_with(["title Certified SAFE", "rope safe: litter, crew"]))
  expect page.starts_with("Certified SAFE\n") and page.contains("\nsafe  litter to crew")
  expect page.ends_with(notice)
}

test "each slack rope has a paragraph straight under the legend" {
  rig = rig_with([
    "rope r: litter, crew",
    "slack zigzag: {"tree, litter, ".repeat(4)}tree",
    "slack belay: tree, litter",
  ])
  expect shows(rig, [
    "● is a knot or a grip, and an arrow shows how the hauler pulls. Not to scale.",
    "Not drawn: slack rope zigzag (tree, litter, tree, litter, tree, litter,",
    "tree, litter, tree).",
    "Not drawn: slack rope belay (tree, litter).",
    "",
    "Advantage",
  ])
}
