// Writes the classroom handout for a rig that's been accepted.
import big { Integer }
import unicode
import unicode/wrapping
import ./analysis { Analysis }
import ./anchors
import ./drawing
import ./forces { Forces }
import ./holding { Hold }
import ./meetings { Meeting }
import ./raise { Shortfall, Summary }
import ./ratio { Notation, Ratio }
import ./rig { Lift, Number, Rig }
import ./solver { Solution }

const width = 76.0

pub const notice = """
  FOR TEACHING ONLY. This handout does not certify any rig as safe.
  It describes a steady haul on parallel ropes that have no weight or stretch.
  It knows nothing of shock loads, edges, angles or the strength of any gear.
  Loads differ when a rig is held or lowered. A progress capture, for one, can
  put the whole load on its anchor.

  """

type Page { analysis: read Analysis, notation: Notation }

pub fn write(analysis: Analysis, notation: Notation) -> Text {
  claim result.ends_with(notice)

  // Every meeting at the reset has its sentence.
  claim every meeting in analysis.meetings {
    result.contains(Page { analysis, notation }.announce(meeting))
  }

  // The first haul never brings two joined parts together, or nearer than the gap, without a
  // warning.
  claim if analysis.first_haul.is_crowded {
    result.contains(Page { analysis, notation }.travel_note(true))
  }

  Page { analysis, notation }.body() + notice
}

fn Page.rig(self) -> read Rig { @analysis.rig }

fn Page.solution(self) -> read Solution { @analysis.solution }

fn Page.body(self) -> Text {
  claim every meeting in @analysis.meetings { result.contains(@announce(meeting)) }
  claim if @analysis.first_haul.is_crowded { result.contains(@travel_note(true)) }

  title = @rig().title else "What the pulleys really give"
  section(title, "\n{drawing.sketch(@rig())}{@not_drawn()}", '=')
    + section("Advantage", @advantage())
    + section("First reset", @first_reset())
    + section("Tensions", @tensions())
    + section("Anchor loads", @anchor_loads())
    + section("Pulleys", @pulleys())
    + section("Movement", @movement())
    + @sections_asked_for()
}

fn Page.sections_asked_for(self) -> Text {
  var text = ""
  if @analysis.hold is some(hold) { text.add(section("Holding", @holding(hold))) }
  if @analysis.raise is some(summary) { text.add(section("Whole raise", @whole_raise(summary))) }
  text
}

fn Page.not_drawn(self) -> Text {
  var text = ""
  for rope in @rig().slack_strands().chunks_by(strand => strand.rope) {
    way = [rope[0].from] + rope.map(strand => strand.to)
    listed = way.map(part => @rig().parts[part].name).join(", ")
    text.add(paragraph("Not drawn: slack rope {rope[0].rope} ({listed})."))
  }

  text
}

fn Page.advantage(self) -> Text {
  (ideal, real) = (@solution().ideal, @solution().real)
  pulled = @analysis.per_lift(@solution().motion.rope_pulled(@rig()))
  lift_per_pull = Ratio(pulled.bottom, pulled.top)
  percent = @advantage_of(real).times(lift_per_pull).times(Ratio.of_number(100))
  load = "{@show(Ratio.of_number(@rig().weight.amount))} {@rig().weight.unit.label}"
  columns(
    [
      ["", "Advantage", "Effort for {load}"],
      ["Ideal", "{@show(@advantage_of(ideal))}:1", @force(ideal, ideal.effort(@rig()))],
      ["Real", "{@show(@advantage_of(real))}:1", @force(real, real.effort(@rig()))],
    ],
    left: 1,
  )
    + "\n"
    + paragraph(
      "Each 1 m of lift takes {@meters(pulled)} of rope, and {@show(percent)}% of the hauler's "
        + "work reaches the load."
    )
}

fn Page.advantage_of(self, forces: Forces) -> Ratio { Ratio(forces.weight, forces.effort(@rig())) }

fn Page.first_reset(self) -> Text {
  claim every meeting in @analysis.meetings { result.contains(@announce(meeting)) }
  claim if @analysis.first_haul.is_crowded { result.contains(@travel_note(true)) }

  var text = ""
  for meeting in @analysis.meetings { text.add(@announce(meeting)) }

  text + @travel_note(@analysis.first_haul.is_crowded)
}

fn Page.travel_note(self, has_warning: Bool) -> Text {
  lift = @meters(@analysis.travel(@solution().motion.lift(@rig())))
  pulled = @meters(@analysis.travel(@solution().motion.rope_pulled(@rig())))
  var sentences: List<Text> = ["That's after {lift} of lift and {pulled} of rope pulled."]
  if has_warning {
    sentences.push("Pulleys and knots take up room, so expect less.")
  }

  sentences.push("Parts with no strand between them are taken to pass each other.")
  paragraph(sentences.join(" "))
}

fn Page.announce(self, meeting: Meeting) -> Text {
  lower = @side(meeting.lower, meeting.lower_pulleys)
  upper = @side(meeting.upper, meeting.upper_pulleys)
  suffix = if meeting.lower_pulleys.size > 1 { "" } else { "s" }
  height = @meters(@analysis.final_height(meeting.lower))
  paragraph(match @analysis.gap_left(meeting) {
    some(apart) => "{lower} stop{suffix} at {height}, {@meters(apart)} below {upper}."
    none => "{lower} meet{suffix} {upper} at {height}."
  })
}

fn Page.side(self, part: Size, pulleys: [Text]) -> Text {
  name = @rig().parts[part].name
  if pulleys.is_empty() { name } else { "{pulleys.join(" and ")} (on {name})" }
}

fn Page.tensions(self) -> Text {
  (ideal, real) = (@solution().ideal, @solution().real)
  var rows: List<List<Text>> = [["Rope", "Strand", "Ideal", "Real", "Ideal force", "Real force"]]
  for index, strand in @rig().strands {
    rows.push([
      strand.rope,
      @rig().strand_name(index),
      @efforts(ideal, ideal.tensions[index]),
      @efforts(real, real.tensions[index]),
      @force(ideal, ideal.tensions[index]),
      @force(real, real.tensions[index]),
    ])
  }

  columns(rows, left: 2) + "\nT is the hauler's effort.\n"
}

fn Page.anchor_loads(self) -> Text {
  cases = [@solution().ideal, @solution().real]
  var rows: List<List<Text>> = [["Anchor", "Pulled", "Ideal force", "Real force"]]
  for anchor in @rig().anchors() {
    pulls = @pulls_on(@rig(), anchor, cases)
    if pulls.is_empty() {
      has_slack = @rig().slack_strands().any(strand => strand.from == anchor or strand.to == anchor)
      rows.push([@rig().parts[anchor].name, if has_slack { "slack" } else { "unused" }])
    }

    rows.append(pulls)
  }

  if rows.size == 1 { "This rig has no anchors.\n" } else { columns(rows, left: 2) }
}

// Returns a row for each way that an anchor is pulled, with its force in each of those cases.
fn Page.pulls_on(self, rig: Rig, anchor: Size, cases: [Forces]) -> List<List<Text>> {
  loads = cases.map(forces => anchors.load_on(rig, forces, anchor))
  var rows = List<List<Text>>()
  for way in anchors.Way.all {
    if loads.all(load => load.pulling(way).is_zero()) { continue }
    var row: List<Text> = [rig.parts[anchor].name, way.name]
    for at, load in loads { row.push(@force(cases[at], load.pulling(way))) }

    rows.push(row)
  }

  rows
}

fn Page.pulleys(self) -> Text {
  real = @solution().real
  var rows: List<List<Text>> = [["Pulley", "On", "Efficiency", "Real force", "Rope through it"]]
  var idle = List<Text>()
  for index, strand in @rig().strands {
    pulley = strand.entry else continue
    feed = @solution().motion.feeds[index]
    if feed.is_zero() { idle.push(pulley.name) }
    rows.push([
      pulley.name,
      @rig().parts[strand.from].name,
      "{@show(Ratio.of_number(Number.units(pulley.efficiency)))}%",
      @force(real, anchors.load_on_pulley(@rig(), real, index)),
      @meters(@analysis.per_lift(feed.abs())),
    ])
  }

  if rows.size == 1 { return "This rig has no pulleys.\n" }
  var text = columns(rows, left: 2) + "\nThe rope through a pulley is for each 1 m of lift.\n"
  if not idle.is_empty() {
    text.add(
      paragraph(
        "No rope runs through {idle.join(", ")}. A pulley that doesn't turn is taken to have one "
          + "tension on both sides, though friction can hold a difference."
      )
    )
  }

  text
}

fn Page.movement(self) -> Text {
  var rows: List<List<Text>> = [["Part", "Moves", "Per 1 m of lift", "Starts at", "At the reset"]]
  for index, part in @rig().parts {
    if not part.role.moves { continue }
    speed = @solution().motion.speeds[index]
    rows.push([
      if part.role is :hauler { "{part.name}'s rope" } else { part.name },
      match speed.sign() {
        1 => "up"
        -1 => "down"
        else => "no"
      },
      @meters(@analysis.per_lift(speed.abs())),
      @meters(Ratio.of_number(part.height)),
      if part.role is :hauler { "" } else { @meters(@analysis.final_height(index)) },
    ])
  }

  columns(rows, left: 2)
}

fn Page.holding(self, hold: Hold) -> Text {
  anchor = @rig().parts[hold.capture.anchor].name
  force = @force(hold.forces, hold.on_capture)
  [
    paragraph("When the hauler lets go, the capture on {anchor} holds {force}."),
    @held_strands(hold),
    @held_anchors(hold),
    "Other strands and anchors carry nothing. Friction is left out.\n",
  ].join("\n")
}

fn Page.held_strands(self, hold: Hold) -> Text {
  var rows: List<List<Text>> = [["Rope", "Strand", "Force"]]
  for index in hold.strands() {
    rows.push([
      hold.rig.strands[index].rope,
      hold.strand_name(@rig(), index),
      @force(hold.forces, hold.forces.tensions[index]),
    ])
  }

  columns(rows, left: 2)
}

fn Page.held_anchors(self, hold: Hold) -> Text {
  cases = [hold.forces]
  var rows: List<List<Text>> = [["Anchor", "Pulled", "Force"]]
  for anchor in @rig().anchors() { rows.append(@pulls_on(hold.rig, anchor, cases)) }

  columns(rows, left: 2)
}

fn Page.whole_raise(self, summary: Summary) -> Text {
  resets = summary.hauls - 1
  figures = columns(
    [
      ["Lift", "Hauls", "Resets", "Last lift", "Rope pulled"],
      [
        @meters(summary.lift),
        "{summary.hauls}",
        "{resets}",
        @meters(summary.last_lift),
        @meters(summary.rope_pulled),
      ],
    ],
    left: 0,
  )

  var remarks = ""
  if resets > 0 {
    parts = summary.taken_back.map(part => @rig().parts[part].name).join(", ")
    remarks.add(paragraph("Each reset takes back: {parts}."))
  }

  if summary.shortfall is some(shortfall) { remarks.add(@short_of(summary.wanted, shortfall)) }
  if remarks.is_empty() { figures } else { figures + "\n" + remarks }
}

fn Page.short_of(self, wanted: Lift, shortfall: Shortfall) -> Text {
  reason = match shortfall {
    :cannot_reset => "the rig can't be fully reset there"
    :too_many_hauls => "counting stops at {raise.max_hauls} hauls"
    :next_haul_too_short => "the next haul would lift less than a centimeter"
  }

  paragraph("That's short of the {@meters(Ratio.of_number(wanted))} wanted, since {reason}.")
}

// Shows a force as the T-method does, as a multiple of the hauler's effort.
fn Page.efforts(self, forces: Forces, amount: Integer) -> Text {
  "{@show(Ratio(amount, forces.effort(@rig())))} T"
}

// Shows a force in the unit that the load was given in.
fn Page.force(self, forces: Forces, amount: Integer) -> Text {
  scaled = Ratio(amount, forces.weight).times(Ratio.of_number(@rig().weight.amount))
  "{@show(scaled)} {@rig().weight.unit.force_label}"
}

fn Page.meters(self, length: Ratio) -> Text { "{@show(length)} m" }

fn Page.show(self, number: Ratio) -> Text { number.show(@notation) }

fn section(heading: Str, content: Str, rule: Char = '-') -> Text {
  "{heading}\n{"{rule}".repeat(unicode.display_width(heading))}\n{content}\n"
}

// The first `left` columns hold words, and the others numbers.
fn columns(rows: [List<Text>], left: Size) -> Text {
  alignments =
    List.filled_by(rows[0].size, at => if at < left { unicode.Align.left } else { :right })
  unicode.format_table(rows, alignments)
}

fn paragraph(text: Str) -> Text {
  wrapping.at_spaces(text, width, word => F64(unicode.display_width(word))).join("\n") + "\n"
}
