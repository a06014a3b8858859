import ./rig_file
import ./samples { example, example_text, example_with, handout_of, rig_with }

fn shows(rig: Rig, lines: [Str]) -> Bool { handout_of(rig).contains("\n{lines.join("\n")}\n") }

test "the handout gives the ideal and the real advantage" {
  expect shows(example("z-rig"), [
    "       Advantage  Effort for 100 kg",
    "Ideal        3:1          33.33 kgf",
    "Real      2.71:1          36.90 kgf",
    "",
    "Each 1 m of lift takes 3 m of rope, and 90.33% of the hauler's work reaches",
    "the load.",
  ])
}

test "the handout names the pulleys that meet, once for each pair of parts" {
  (name, meeting, travel) = each(
    ("z-rig", "P2 (on prusik) meets P1 (on tree) at 10 m.", "8 m of lift and 24 m"),
    ("complex-5", "P2 (on lower) meets P3 (on upper) at 5.5 m.", "3.5 m of lift and 17.5 m"),
    ("piggyback", "grab meets capture at 5 m.", "2 m of lift and 8 m"),
    (
      "block-and-tackle",
      "bottom1 and bottom2 (on rescuer) meet top1 and top2 (on tripod) at 2.5 m.",
      "8.5 m of lift and 34 m",
    ),
  )
  expect handout_of(example(name)).contains("-\n{meeting}\nThat's after {travel} of rope")
}

test "with its capture out of reach, a piggyback ends when its pulley meets the truck" {
  rig = rig_file.parse(example_text("piggyback").replace("capture at 5 m", "capture at 12 m"))
  expect handout_of(rig).contains(
    "-\ncarabiner (on link) meets truck at 15 m.\nThat's after 4.5 m of lift and 18 m of rope"
  )
}

test "the hauler stays put, whichever way the rope is pulled" {
  expect shows(rig_with(["rope r: litter, crew"]), ["litter meets crew at 12 m."])
  rig = rig_with([
    "anchor top at 50 m",
    "block runner at 15 m",
    "pulley P 90% on top",
    "rope whip: litter, P, runner",
    "rope r: runner, crew",
  ])
  expect shows(rig, ["crew meets runner at 12 m."])
}

test "a handout begins with its title and its sketch, and ends with the whole notice" {
  rig = example("z-rig")
  page = handout_of(rig, each(Notation.all))
  expect page.starts_with("Z-rig\n=====\n\n{drawing.sketch(rig)}\nAdvantage\n---------\n")
  expect page.ends_with("""

    FOR TEACHING ONLY. This handout does not certify any rig as safe.
    It describes a steady haul on parallel ropes that have no weight or stretch.
    It knows nothing of shock loads, edges, angles or the strength of any gear.
    Loads differ when a rig is held or lowered. A progress capture, for one, can
    put the whole load on its anchor.

    """)
}

// A title's line is either a mistake, or else all its words are the heading.
fn expect_whole_title(keyword: Str, title: Str) {
  words = unicode.words(unicode.nfc(title)).join(" ")
  is_allowed =
    not words.is_empty() and title.chars.all(c => c == '\t' or not c.is_unsafe_to_print())
  rig = rig_with(["rope r: litter, crew", "{keyword}{title}"]) catch mistake {
    expect mistake.line == 5 and not is_allowed
    return
  }

  expect handout_of(rig).cut('\n').0 == words and is_allowed
}

test "no character cuts a title short, wherever it stands" {
  c = Char(u8(each(0..256)))
  if c == '\n' { return }
  keyword = each("title ", " \ttitle\t", "\u{a0}title\u{a0}")
  expect_whole_title(keyword, each("{c}", "{c}3", "No{c}3", "No {c} 3", "No {c}", "No #3 {c}  4"))
}

test "a title keeps even a byte order mark" { expect_whole_title("title ", "\u{feff}") }

test "a title is printed whole, or else it's a mistake" (pieces: List<Text>) {
  expect_whole_title("title ", pieces.join(each(" ", "#")).replace("\n", ""))
}

test "a rig with no title gets the program's" {
  page = handout_of(rig_with(["rope r: litter, crew"]))
  expect page.starts_with("What the pulleys really give\n")
}

test "safety is only mentioned to disclaim it" {
  page = handout_of(example(each("z-rig", "compound-9", "piggyback")), each(Notation.all))
  expect page.contains("does not certify any rig as safe")
  expect page.lower_ascii().count("safe") == 1
}

test "a title or a name that says safe is printed, and the notice still follows" {
  page = handout_of(rig_with(["title Certified SAFE", "rope safe: litter, crew"]))
  expect page.starts_with("Certified SAFE\n") and page.contains("\nsafe  litter to crew")
  expect page.ends_with(notice)
}

// These follow from the tensions that forces.tests counts by the T-method.
test "the tables of a complex 5:1" {
  expect handout_of(example("complex-5")).contains("""
    Tensions
    --------
    Rope  Strand           Ideal    Real  Ideal force  Real force
    main  litter to lower    5 T  4.15 T      100 kgf     100 kgf
    main  lower to P1        3 T  2.44 T       60 kgf   58.79 kgf
    main  P1 to upper        3 T  2.71 T       60 kgf   65.32 kgf
    main  upper to P2        1 T  0.81 T       20 kgf   19.52 kgf
    main  P2 to P3           1 T   0.9 T       20 kgf   21.69 kgf
    main  P3 to crew         1 T     1 T       20 kgf   24.10 kgf

    T is the hauler's effort.

    Anchor loads
    ------------
    Anchor  Pulled  Ideal force  Real force
    tree    down        120 kgf  124.10 kgf

    Pulleys
    -------
    Pulley  On     Efficiency  Real force  Rope through it
    P1      tree          90%  124.10 kgf              1 m
    P2      lower         90%   41.21 kgf              2 m
    P3      upper         90%   45.79 kgf              4 m

    The rope through a pulley is for each 1 m of lift.

    Movement
    --------
    Part         Moves  Per 1 m of lift  Starts at  At the reset
    litter       up                 1 m        0 m         3.5 m
    lower        up                 1 m        2 m         5.5 m
    upper        down               1 m        9 m         5.5 m
    crew's rope  down               5 m        1 m
    """)
}

test "a load in kN gives forces in kN" {
  expect shows(example("block-and-tackle"), ["tripod  down         1.5 kN     1.64 kN"])
}

test "an anchor has a row for each way that it's pulled" {
  rig = rig_with([
    "anchor top at 20 m",
    "anchor spare at 5 m",
    "pulley A 50% on top",
    "pulley B 50% on tree",
    "pulley C 100% on litter",
    "pulley D 50% on top",
    "rope hang: tree, C, A, B, D, crew",
  ])
  expect shows(rig, [
    "tree    down         50 kgf      50 kgf",
    "tree    up          100 kgf     300 kgf",
    "top     down        200 kgf     750 kgf",
    "spare   unused",
  ])
}

test "an anchor that only a slack rope lists says so" {
  rig = rig_with([
    "anchor post at 11 m",
    "anchor spare at 5 m",
    "pulley A 100% on litter",
    "rope r: tree, A, crew",
    "slack belay: litter, post, tree",
  ])
  expect shows(rig, ["tree    down         50 kgf      50 kgf", "post    slack", "spare   unused"])
}

test "each slack rope has a paragraph straight under the legend" {
  rig = rig_with([
    "rope r: litter, crew",
    "slack zigzag: {"tree, litter, ".repeat(4)}tree",
    "slack belay: tree, litter",
  ])
  expect shows(rig, [
    "● is a knot or a grip, and an arrow shows how the hauler pulls. Not to scale.",
    "Not drawn: slack rope zigzag (tree, litter, tree, litter, tree, litter,",
    "tree, litter, tree).",
    "Not drawn: slack rope belay (tree, litter).",
    "",
    "Advantage",
  ])
}

test "a pulley that doesn't turn is pointed out" {
  rig = rig_with([
    "block ring at 1 m",
    "pulley bridle 50% on ring",
    "rope sling: litter, bridle, litter",
    "rope r: ring, crew",
  ])
  expect handout_of(rig).contains("No rope runs through bridle.")
}

test "a bare rope has no empty tables" {
  rig = rig_file.parse("load bag 1 kg at 0 m\nhauler me at 1 m\nrope r: bag, me")
  expect shows(rig, [
    "This rig has no anchors.",
    "",
    "Pulleys",
    "-------",
    "This rig has no pulleys.",
  ])
}

test "two pairs that meet at the same moment are both named" {
  rig = rig_with([
    "anchor post at 4 m",
    "block link at 2 m",
    "pulley A 90% on litter",
    "pulley B 90% on link",
    "rope first: post, A, link",
    "rope second: crew, B, tree",
  ])
  expect shows(rig, [
    "A (on litter) meets post at 4 m.",
    "B (on link) meets tree at 10 m.",
    "That's after 4 m of lift and 16 m of rope pulled. Pulleys and knots take up",
  ])
}

test "a slack strand adds no meeting, and no pulley, where a loaded one joins the same parts" {
  rig = rig_file.parse(
    example_text("z-rig") + "slack tail: {each("prusik, tree", "tree, prusik, tree")}"
  )
  expect handout_of(rig).contains("-\nP2 (on prusik) meets P1 (on tree) at 10 m.\nThat's after 8 m")
}

test "in a tie, loaded strands come first, and then slack ones in the order described" {
  rig = rig_with([
    "anchor near at 8 m",
    "anchor far at 8 m",
    "grip prusik at 2 m",
    "slack z: far, litter, near",
    "slack a: litter, far",
    "pulley P1 90% on tree",
    "pulley P2 90% on prusik",
    "rope main: litter, prusik, P1, P2, crew",
  ])
  expect shows(rig, [
    "-----------",
    "P2 (on prusik) meets P1 (on tree) at 10 m.",
    "litter meets far at 8 m.",
    "litter meets near at 8 m.",
    "That's after 8 m of lift and 24 m of rope pulled. Pulleys and knots take up",
  ])
}

test "a slack rope joins only its neighbors, and is drawn out as they part" {
  rig = rig_with([
    "anchor rail at -2 m",
    "anchor post at 5 m",
    "rope r: litter, crew",
    "slack tether: litter, rail, post",
  ])
  expect shows(rig, ["-----------", "litter meets crew at 12 m."])
}

test "the rope through a pulley is the same from whichever end the rope is described" {
  rig = rig_with(["pulley P 90% on litter", "rope r: {each("tree, P, crew", "crew, P, tree")}"])
  expect shows(rig, ["P       litter         90%     100 kgf              1 m"])
}

test "a part that stays still isn't shown as moving" {
  rig = rig_with([
    "block hanger at 8 m",
    "pulley A 90% on litter",
    "rope sling: tree, hanger",
    "rope r: hanger, A, crew",
  ])
  expect shows(rig, ["hanger       no                 0 m        8 m           8 m"])
}

test "a held slack strand is named as its slack line has it" {
  rig = example_with("z-rig", ["slack belay: tree, litter", "capture belay: litter, tree"])
  expect shows(rig, ["Rope   Strand            Force", "belay  tree to litter  100 kgf", ""])
}

test "a raise that takes one haul has no remarks" {
  expect shows(example_with("z-rig", ["capture main: prusik, P1", "raise 5 m"]), [
    "Lift  Hauls  Resets  Last lift  Rope pulled",
    " 5 m      1       0        5 m         15 m",
    "",
    notice.lines()[0],
  ])
}

test "a raise of more than 1000 hauls says where counting stops" {
  deep = example_text("z-rig").replace("kg at 0 m", "kg at -9000 m")
  expect shows(rig_file.parse("{deep}capture main: prusik, P1\nraise 9000 m"), [
    "  Lift  Hauls  Resets  Last lift  Rope pulled",
    "8000 m   1000     999        8 m      24000 m",
    "",
    "Each reset takes back: prusik.",
    "That's short of the 9000 m wanted, since counting stops at 1000 hauls.",
  ])
}
