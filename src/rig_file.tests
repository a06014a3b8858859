import ./samples { example, example_text }

const parts = """
  anchor tree at 10 m
  load litter 100 kg at 0 m
  hauler crew at 12 m
  pulley A 90% on litter
  """

fn mistake_in(text: Str) -> Text {
  _ = parse(text) catch e { return "{e.line else 0}: {e.message}" }
  "none"
}

// The mistake in some lines that follow the four of `parts`.
fn mistake_after_parts(lines: Str) -> Text { mistake_in("{parts}\n{lines}") }

test "a rope becomes strands, each with the pulley that it comes out of" {
  rig = parse("{parts}\nrope main: tree, A, crew")
  expect rig.strands == [
    Strand { rope: "main", from: 0, to: 1, entry: none },
    Strand { rope: "main", from: 1, to: 2, entry: Pulley { name: "A", efficiency: 9000 } },
  ]
  expect (rig.load, rig.hauler, rig.haul_strand) == (1, 2, 1)
  expect rig.weight == Weight { amount: 100, unit: :kilograms }
  expect rig.haul_direction() == 1
}

test "a slack rope joins each two neighbors, and may come before or after a loaded one" {
  (slack, loaded) = ("slack belay : litter,tree , post # tended", "rope main: tree, A, crew")
  lines = each("{slack}\n{loaded}", "{loaded}\n{slack}")
  rig = parse("{parts}\nanchor post at 5 m\n{lines}")
  expect rig.slack_strands() == [
    Strand { rope: "belay", from: 1, to: 0, entry: none },
    Strand { rope: "belay", from: 0, to: 3, entry: none },
  ]
  expect rig.strands == parse("{parts}\n{loaded}").strands and rig.haul_strand == 1
}

test "a file typed in Chile is read" {
  rig = parse(
    "\u{feff}title Polipasto  1:1 # en clase\r\n\r\nload cami\u{f3}n 1,5 kN at -2,25 m\r\n"
      + "\thauler Compañía at 3.5 m\r\nrope línea : Compañía,camio\u{301}n\r\n"
  )
  expect rig.title == "Polipasto 1:1 # en clase"
  expect rig.weight == Weight { amount: 1.5, unit: :kilonewtons }
  expect rig.parts.map(part => part.height.units) == [-225, 350]
  expect rig.haul_direction() == 1
}

// All that Unicode counts as the end of a line, from its annex 14.
const line_breaks: List<Text> = [
  "\n",
  "\r\n",
  "\r",
  "\u{b}",
  "\u{c}",
  "\u{85}",
  "\u{2028}",
  "\u{2029}",
]

test "however a comment's line ends, the next is read, or else the mistake is on that line" {
  lines = example_text("piggyback").lines()
  (count, line_break) = (each(1..lines.size), each(line_breaks))
  text = lines[..count].join("\n") + " # note" + line_break + lines[count..].join("\n")
  rig = parse(text) catch mistake {
    expect mistake.line == count and not line_break.ends_with("\n")
    return
  }

  // On the title's line, the note is more of the title.
  title = if count == 1 { "{lines[0]} # note" } else { lines[0] }
  expect rig == parse("{title}\n{lines[1..].join("\n")}")
}

test "a comment may hold anything but a line break" (note: Text) {
  var comment = "#\u{200e}\t{note}"
  for line_break in line_breaks { comment = comment.replace(line_break, "") }
  (title, some(rest)) = example_text("z-rig").cut('\n') else panic("the title has its own line")
  expect parse("{title}\n{rest.replace("\n", "{comment}\n")}") == example("z-rig")
}

test "a line has a comment unless its first word is title" {
  line = each("# title a", "#title a", "block title at 1 m # title a")
  expect parse("{parts}\n{line}\nrope r: tree, A, crew").title is none
}

test "a thousands separator is never taken for a decimal point" {
  word = each("1.000", "1,000", "1.000,5", "1e3", ".5", "1.", "-", "+1", "--1")
  expect mistake_in("load car {word} kg at 0 m")
    == "1: {word} isn't a number like 1200, 2.5 or 2,75, with at most two decimal places"
}

test "a line that's written wrongly says how to write it" {
  (line, message) = each(
    ("anchor post 3 m", "write: anchor NAME at 2 m"),
    ("grip g at 3 ft", "write: grip NAME at 2 m"),
    ("title", "write: title WORDS"),
    ("title#3", "write: title WORDS"),
    ("load x at 3 m", "write: load NAME 100 kg at 0 m"),
    ("pulley B 0.9 on tree", "write: pulley NAME 90% on PART"),
    ("rope tree, A, crew", "write: rope NAME: FIRST, NEXT, LAST"),
    ("rope main: tree A crew", "write: rope NAME: FIRST, NEXT, LAST"),
    ("rope main: tree", "write: rope NAME: FIRST, NEXT, LAST"),
    ("rope main: tree,, crew", "write: rope NAME: FIRST, NEXT, LAST"),
    (
      "polea B",
      "a line begins with title, anchor, load, grip, block, hauler, pulley, rope, slack, "
        + "capture, raise or gap, not polea",
    ),
    ("title \u{1b}[2J", "there's a control character in this line"),
    ("block a,b at 1 m", "a name can't have a comma or a colon in it"),
    ("block b at 99999999999999999999 m", "99999999999999999999 is too large"),
    ("load x 5 lb at 3 m", "a load is in kg or kN, not lb"),
  )
  expect mistake_after_parts(line) == "5: {message}"
}

test "a rig that can't be built is a mistake" {
  (lines, message) = each(
    ("load x 0 kg at 3 m", "5: a load has to be more than 0"),
    ("load x 5 kg at 3 m", "5: the rig already has a load"),
    ("hauler x at 3 m", "5: the rig already has a hauler"),
    ("title a\ntitle b", "6: the rig already has a title"),
    ("block A at 3 m", "5: the name A is already taken"),
    ("pulley B 0% on tree", "5: an efficiency is more than 0% and at most 100%"),
    ("pulley B 100.01% on tree", "5: an efficiency is more than 0% and at most 100%"),
    ("pulley B 90% on post", "5: no earlier line names a part or a pulley post"),
    ("pulley B 90% on A", "5: a pulley goes on an anchor, a grip, a block or the load, not on A"),
    (
      "pulley B 90% on crew",
      "5: a pulley goes on an anchor, a grip, a block or the load, not on crew",
    ),
    ("rope r: A, crew", "5: a rope can't end in pulley A. To tie it there, write litter"),
    ("rope r: tree, crew, litter", "5: crew has to hold a rope's end"),
    ("rope r: crew, A, crew", "5: the hauler can hold only one rope's end"),
    (
      "rope r: tree, A, litter",
      "5: A and litter are at one height, so no rope can run between them",
    ),
    ("rope r: tree, A, tree, A, crew", "5: pulley A already has a rope through it"),
    ("rope r: tree, litter\nrope r: litter, crew", "6: there's already a rope named r"),
    (
      "anchor low at -1 m\nrope r: low, A, crew",
      "6: a rope turns back at a pulley, so low and crew have to be both above or both below A",
    ),
    ("rope r: litter, crew", "4: no rope goes through pulley A"),
    ("pulley B 90% on tree\nrope r: litter, crew", "4: no rope goes through pulley A"),
    ("rope r: tree, A, tree", "0: no rope ends at the hauler"),
  )
  expect mistake_after_parts(lines) == message
}

test "a mistake in a slack rope names what's at fault" {
  (lines, message) = each(
    (
      "slack s: litter, A, tree",
      "5: a slack rope can't list pulley A. If it passes there, write litter",
    ),
    ("slack s: tree, A", "5: a slack rope can't list pulley A. If it passes there, write litter"),
    ("slack s: crew, tree", "5: a slack rope can't list the hauler, crew"),
    ("slack s: litter, tree, crew", "5: a slack rope can't list the hauler, crew"),
    ("slack s: tree, post\nanchor post at 5 m", "5: no earlier line names a part or a pulley post"),
    ("slack s: tree, tree", "5: tree and tree are at one height, so no rope can run between them"),
    (
      "anchor post at 10 m\nslack s: litter, tree, post",
      "6: tree and post are at one height, so no rope can run between them",
    ),
    ("rope r: tree, A, crew\nslack r: tree, litter", "6: there's already a rope named r"),
    ("slack r: tree, litter\nrope r: tree, A, crew", "6: there's already a rope named r"),
    ("slack r: tree, litter\nslack r: litter, tree", "6: there's already a rope named r"),
  )
  expect mistake_after_parts(lines) == message
}

test "a slack rope needs a name and two parts" {
  line = each(
    "slack",
    "slack s:",
    "slack s: tree",
    "slack s: tree,",
    "slack : tree, litter",
    "slack tree, litter",
  )
  expect mistake_after_parts(line) == "5: write: slack NAME: FIRST, NEXT, LAST"
}

test "a capture names a strand by its ends, whichever way its rope is listed" {
  (lines, rope, source_name, seat) = each<(Text, Text, Text, Seat)>(
    ("rope r: tree, A, crew\ncapture r: A, tree", "r", "A", :knot(0)),
    ("rope r: crew, A, tree\ncapture r : A,tree # a prusik", "r", "A", :knot(1)),
    (
      "pulley B 90% on tree\nrope r: litter, B, A, crew\ncapture r: litter, B",
      "r",
      "litter",
      :pulley(0, 1),
    ),
    (
      "pulley B 90% on tree\nrope r: crew, A, B, litter\ncapture r: litter, B",
      "r",
      "litter",
      :pulley(2, 1),
    ),
    (
      "slack s: tree, litter\ncapture s: litter, tree\nrope r: tree, A, crew",
      "s",
      "litter",
      :slack(0, none),
    ),
    (
      "slack s: tree, litter\nslack t: litter, tree\nrope r: tree, A, crew\ncapture t: litter, tree",
      "t",
      "litter",
      :slack(1, none),
    ),
  )
  expect parse("{parts}\n{lines}").progress_capture()
    == Capture { rope, source: 1, source_name, anchor: 0, seat }
}

test "a capture on slack rope knows the part before its source, whichever way that's listed" {
  (way, strand) = each<(Text, Size)>(("post, litter, tree", 1), ("tree, litter, post", 0))
  lines = "anchor post at 5 m\nrope r: tree, A, crew\nslack s: {way}\ncapture s: litter, tree"
  expect parse("{parts}\n{lines}").progress_capture()?.seat == :slack(strand, 3)
}

test "a mistake in a capture names what's at fault" {
  ropes = "pulley B 90% on tree\nrope r: litter, B, A, crew\nslack s: litter, tree, litter"
  (lines, message) = each(
    ("capture x: litter, B", "8: no earlier line names a rope x"),
    ("capture x: litter, tree\nslack x: litter, tree", "8: no earlier line names a rope x"),
    ("capture r: x, B", "8: no earlier line names a part or a pulley x"),
    ("capture r: litter, x", "8: no earlier line names a part or a pulley x"),
    ("capture r: crew, B", "8: crew and B have to be the ends of exactly one strand of r"),
    ("capture r: B, B", "8: B and B have to be the ends of exactly one strand of r"),
    (
      "capture r: litter, tree",
      "8: litter and tree have to be the ends of exactly one strand of r",
    ),
    ("capture s: litter, B", "8: litter and B have to be the ends of exactly one strand of s"),
    (
      "capture s: litter, tree",
      "8: litter and tree have to be the ends of exactly one strand of s",
    ),
    ("capture r: B, A", "8: a capture sits at an anchor or a pulley on one, not at A"),
    ("capture r: B, litter", "8: a capture sits at an anchor or a pulley on one, not at litter"),
    ("capture r: A, crew", "8: a capture sits at an anchor or a pulley on one, not at crew"),
    ("capture r: litter, B\ncapture r: litter, B", "9: the rig already has a capture"),
  )
  expect mistake_after_parts("{ropes}\n{lines}") == message
}

test "a capture needs a rope and just two names" {
  rest =
    each("", "r", "r:", "r: A", "r: A,", "r: A tree", "r: crew, A, tree", ": A, tree", "A, tree")
  expect mistake_after_parts("rope r: tree, A, crew\ncapture {rest}")
    == "6: write: capture ROPE: A, B"
}

test "a raise may come on any line" {
  var lines = example_text("z-rig").lines().map(line => Text(line))
  lines.insert(each(0..=lines.size), "raise 2,5 m # to the ledge")
  expect parse(lines.join("\n")).lift_wanted() == 2.5
}

test "a mistake in a raise names what's at fault" {
  (lines, message) = each(
    ("raise", "5: write: raise 30 m"),
    ("raise 30", "5: write: raise 30 m"),
    ("raise 30 ft", "5: write: raise 30 m"),
    ("raise 30 m up", "5: write: raise 30 m"),
    ("raise 0 m", "5: a raise has to lift more than 0 m, not 0 m"),
    ("raise -0,01 m", "5: a raise has to lift more than 0 m, not -0,01 m"),
    (
      "raise 1.000 m",
      "5: 1.000 isn't a number like 1200, 2.5 or 2,75, with at most two decimal places",
    ),
    ("raise 3 m\nraise 3 m", "6: the rig already has a raise"),
  )
  expect mistake_after_parts(lines) == message
}

test "a gap may come on any line" {
  var lines = example_text("z-rig").lines().map(line => Text(line))
  lines.insert(each(0..=lines.size), "gap 0,6 m # two big pulleys")
  expect parse(lines.join("\n")).pulley_gap() == 0.6
}

test "a mistake in a gap names what's at fault" {
  (lines, message) = each(
    ("gap", "5: write: gap 0.6 m"),
    ("gap 0.6", "5: write: gap 0.6 m"),
    ("gap 60 cm", "5: write: gap 0.6 m"),
    ("gap 0.6 m at A", "5: write: gap 0.6 m"),
    ("gap 0 m", "5: a gap has to be more than 0 m, not 0 m"),
    ("gap -0,01 m", "5: a gap has to be more than 0 m, not -0,01 m"),
    (
      "gap 0.125 m",
      "5: 0.125 isn't a number like 1200, 2.5 or 2,75, with at most two decimal places",
    ),
    ("gap 1 m\ngap 1 m", "6: the rig already has a gap"),
  )
  expect mistake_after_parts(lines) == message
}

expect mistake_in("") == "0: the rig has no load"
expect mistake_in("load x 1 kg at 0 m") == "0: the rig has no hauler"
