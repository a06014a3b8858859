// A pulley rig. Every rope is parallel to one line, so a place is just a height.

// A rig file's numbers have two decimal places.
pub type Number = Decimal(2)

// In hundredths of a percent.
pub const perfect = 10_000
pub type Efficiency = Int where 1 <= it <= perfect

// A grip and a block obey the same laws in a haul. But at a reset, only a grip can slide along its
// rope.
pub table Role | moves: Bool {
  anchor       | false
  load         | true
  grip         | true
  block        | true
  hauler       | true
}

// Something that ropes are fastened to and pulleys are mounted on. The hauler stays at one height
// and pulls hand over hand, so what moves there is the rope in the hauler's hands.
pub data Part { name: Text, role: Role, height: Number }

pub data Pulley { name: Text, efficiency: Efficiency }

// A straight piece of rope between two parts, which are given by their places in `Rig.parts`.
pub data Strand {
  rope: Text,
  from: Size,
  to: Size,
  // The pulley on `from` that joins this strand to the one before. With none, it's fastened there.
  entry: Pulley?,
}

pub table Unit | label: Str | force_label: Str {
  kilograms    | "kg"       | "kgf"
  kilonewtons  | "kN"       | "kN"
}

pub data Weight { amount: Number, unit: Unit } where amount > 0

pub type Lift = Number where it > 0

// How far apart the crew stops two pulleys that are running together.
pub type Gap = Number where it > 0

// A progress capture, which lets one strand's rope run only from `source` toward `anchor`. Nothing
// here depends on which way the rope was listed.
pub data Capture {
  rope: Text,
  source: Size,
  // The source as the `capture` line names it, which may be a pulley on that part.
  source_name: Text,
  anchor: Size,
  seat: Seat,
}

// The captured strand, by its place among the loaded strands or the slack ones, and what's next to
// it.
pub type Seat =
  // It's loaded, and tied to the anchor.
  | knot(strand: Size)
  // It's loaded, and goes through a pulley on the anchor, with `beyond` on the other side.
  | pulley(strand: Size, beyond: Size)
  // It's slack. If its rope goes on past the source, the next part that way is `before`.
  | slack(strand: Size, before: Size?)

// What a rig may have besides its loaded ropes. None of it changes a haul's forces or speeds.
pub data Extras {
  slack: List<Strand> = [],
  capture: Capture? = none,
  lift: Lift? = none,
  gap: Gap? = none,
}

// Where the load and the hauler are among a rig's parts, and the hauler's strand among its strands.
pub data Places { load: Size, hauler: Size, haul_strand: Size }

// Every Rig could be built, which the laws rely on. Whether it would work is the solver's question.
pub type Rig {
  pub readonly title: Text?,
  pub readonly parts: List<Part>,
  // The loaded strands, rope by rope, in the order that each is threaded.
  pub readonly strands: List<Strand>,
  pub readonly load: Size,
  pub readonly weight: Weight,
  pub readonly hauler: Size,
  // The strand that the hauler holds.
  pub readonly haul_strand: Size,
  // This is private so that package.stet can keep it from the solver.
  extras: Extras,
}
  where load < parts.size
    and hauler < parts.size
    and haul_strand < strands.size
    and strands[0].entry is none
    and strands.all(strand => strand.from < parts.size and strand.to < parts.size)
    and extras.slack.all(strand => strand.from < parts.size and strand.to < parts.size)
  claim is_the_only(@parts, :load, @load), is_the_only(@parts, :hauler, @hauler)
  claim is_threaded(@parts, @strands), pulleys_differ(@strands)
  claim hauler_holds(@parts, @strands, @haul_strand)
  claim can_hang_slack(@parts, @extras.slack)
  claim can_capture(@parts, @strands, @extras.slack, @extras.capture)

pub spec fn is_the_only(parts: [Part], role: Role, place: Int) -> Bool {
  every index, part in parts { (part.role == role) == (index == place) }
}

// Each strand runs up or down. One that comes out of a pulley goes on from the strand before it,
// as the same rope, and back the way that it came.
pub spec fn is_threaded(parts: [Part], strands: [Strand]) -> Bool {
  every index, strand in strands {
    strand.from < parts.size
      and strand.to < parts.size
      and parts[strand.from].height != parts[strand.to].height
      and (strand.entry is none or (index > 0 and turns_back(parts, strands[index - 1], strand)))
  }
}

pub spec fn turns_back(parts: [Part], before: Strand, after: Strand) -> Bool {
  before.to == after.from
    and before.rope == after.rope
    and is_above(parts, before.from, before.to) == is_above(parts, after.to, after.from)
}

pub spec fn is_above(parts: [Part], one: Size, other: Size) -> Bool {
  one < parts.size and other < parts.size and parts[one].height > parts[other].height
}

// No pulley has rope through it twice.
pub spec fn pulleys_differ(strands: [Strand]) -> Bool {
  every one in 0..strands.size {
    every other in 0..one {
      if strands[one].entry is some(pulley) { not comes_out_of(strands[other], pulley.name) }
    }
  }
}

pub spec fn comes_out_of(strand: Strand, name: Str) -> Bool {
  strand.entry is some(pulley) and pulley.name == name
}

// That strand ends at the hauler, and no other does. So the hauler carries no pulley.
pub spec fn hauler_holds(parts: [Part], strands: [Strand], held: Size?) -> Bool {
  every index, strand in strands {
    (is_hauler(parts, strand.from) or is_hauler(parts, strand.to)) == (held == index)
  }
}

// A slack strand runs up or down too, but has no pulley and doesn't reach the hauler.
pub spec fn can_hang_slack(parts: [Part], slack: [Strand]) -> Bool {
  every strand in slack {
    (is_above(parts, strand.from, strand.to) or is_above(parts, strand.to, strand.from))
      and strand.entry is none
      and not is_hauler(parts, strand.from)
      and not is_hauler(parts, strand.to)
  }
}

// A capture is on an anchor, at the end of a strand, and its seat says what's really next to that.
pub spec fn can_capture(parts: [Part], loaded: [Strand], slack: [Strand], given: Capture?) -> Bool {
  capture = given else return true
  capture.anchor < parts.size and parts[capture.anchor].role is :anchor and match capture.seat {
    :knot(index) =>
      is_captured(loaded, index, capture) and not has_pulley_at(loaded, index, capture.anchor)
    :pulley(index, beyond) => is_captured(loaded, index, capture)
      and has_pulley_at(loaded, index, capture.anchor)
      and beyond == (if loaded[index].to == capture.anchor { index + 1 } else { index - 1 })
    :slack(index, before) =>
      is_captured(slack, index, capture) and before == part_past(slack, index, capture.source)
  }
}

spec fn is_captured(strands: [Strand], index: Size, capture: Capture) -> Bool {
  index < strands.size
    and strands[index].rope == capture.rope
    and joins(strands[index], capture.source, capture.anchor)
}

pub spec fn joins(strand: Strand, one: Size, other: Size) -> Bool {
  (strand.from == one and strand.to == other) or (strand.from == other and strand.to == one)
}

spec fn has_pulley_at(strands: [Strand], index: Size, end: Size) -> Bool {
  strand = strands.get(index) else return false
  if strand.from == end { return strand.entry is not none }
  strands.get(index + 1) is some(next) and next.entry is not none
}

// Where a strand's rope goes next, past that end of it.
spec fn part_past(strands: [Strand], index: Size, end: Size) -> Size? {
  strand = try strands.get(index)
  next = try strands.get(if strand.from == end { index - 1 } else { index + 1 })
  if next.rope != strand.rope { return none }
  if strand.from == end { next.from } else { next.to }
}

spec fn is_hauler(parts: [Part], place: Size) -> Bool {
  place < parts.size and parts[place].role is :hauler
}

pub fn Rig.new(
  take title: Text?,
  take parts: List<Part>,
  take strands: List<Strand>,
  places: Places,
  weight: Weight,
  take extras: Extras,
) -> Rig {
  proved require places.load < parts.size, is_the_only(parts, :load, places.load)
  proved require places.hauler < parts.size, is_the_only(parts, :hauler, places.hauler)
  proved require places.haul_strand < strands.size, hauler_holds(parts, strands, places.haul_strand)
  proved require is_threaded(parts, strands), pulleys_differ(strands)
  proved require can_hang_slack(parts, extras.slack)
  proved require can_capture(parts, strands, extras.slack, extras.capture)

  Places { load, hauler, haul_strand } = places
  Rig { title, parts, strands, load, weight, hauler, haul_strand, extras }
}

// The strands of the ropes that are rigged but take no load in a haul, in the order described.
pub fn Rig.slack_strands(self) -> [Strand] { @extras.slack }

pub fn Rig.lift_wanted(self) -> Lift? { @extras.lift }

pub fn Rig.pulley_gap(self) -> Gap? { @extras.gap }

pub fn Rig.progress_capture(self) -> Capture? { @extras.capture }

// The captured strand is slack, and its rope turns back at the end that's away from the capture. If
// it runs through there, then the strand on the other side takes as much load.
pub spec fn Rig.turns_before_capture(self) -> Bool {
  capture = @extras.capture else return false
  capture.seat is :slack(captured, _) and any index in 1..@extras.slack.size {
    (captured == index - 1 or captured == index)
      and @extras.slack[index].from != capture.anchor
      and turns_back(@parts, @extras.slack[index - 1], @extras.slack[index])
  }
}

// Returns the ropes that can take load once the hauler lets go, as a rig of their own. The loaded
// strands keep their places, and are fastened at the capture. A captured slack strand follows them.
pub fn Rig.held_by(self, capture: Capture) -> Rig {
  proved require @extras.capture == capture, not @turns_before_capture()
  claim result.parts == @parts, result.load == @load, result.haul_strand == @haul_strand
  claim match capture.seat {
    :slack(captured, _) => result.strands == @strands + [@extras.slack[captured]]
    :knot(captured) | :pulley(captured, _) => result.strands.size == @strands.size
      and every index, strand in @strands {
        starts_at_capture = strand.from == capture.anchor and captured <= index <= captured + 1
        result.strands[index]
          == if starts_at_capture { Strand { ..strand, entry: none } } else { strand }
      }
  }

  var strands = @strands
  match capture.seat {
    :knot(_) => {}
    // Of a pulley's two strands, the later one has it as its entry.
    :pulley(captured, beyond) => strands[max(captured, beyond)].entry = none
    :slack(captured, _) => strands.push(@extras.slack[captured])
  }

  Rig { ..self, strands, extras: Extras {} }
}

// Returns the captured strand's place in the rig that `held_by` returns.
pub fn Rig.held_place(self, capture: Capture) -> Size {
  match capture.seat {
    :knot(captured) | :pulley(captured, _) => captured
    :slack(_, _) => @strands.size
  }
}

// Returns 1 if the way from one part to the other is up, and -1 if it's down.
pub fn Rig.way(self, from: Size, to: Size) -> Int {
  require from < @parts.size, to < @parts.size

  if @parts[to].height > @parts[from].height { 1 } else { -1 }
}

// Returns 1 if the strand goes up from its start, and -1 if it goes down.
pub fn Rig.direction(self, strand: Strand) -> Int {
  require strand.from < @parts.size, strand.to < @parts.size

  @way(strand.from, strand.to)
}

// Returns a strand's lower end, and then its upper one.
pub fn Rig.ends(self, strand: Strand) -> (Size, Size) {
  if @direction(strand) > 0 { (strand.from, strand.to) } else { (strand.to, strand.from) }
}

// Returns 1 if the hauler pulls upward, and -1 if downward.
pub fn Rig.haul_direction(self) -> Int {
  // The laws use this too, so it has its own claim: the hauler pulls away from the strand's far
  // end.
  spec held = @strands[@haul_strand]
  spec far_end = if held.from == @hauler { held.to } else { held.from }
  claim result == 1 or result == -1
  claim result * (@parts[@hauler].height.units - @parts[far_end].height.units) > 0

  strand = @strands[@haul_strand]
  if strand.to == @hauler { @direction(strand) } else { -@direction(strand) }
}

// Returns the pulley that the strand at `index` runs into, or none if that end is fastened.
pub fn Rig.exit(self, index: Size) -> Pulley? { try @strands.get(index + 1)?.entry }

// A rig is solved twice: as on the whiteboard, and with the efficiencies that were given.
pub type Pulleys = ideal | real

pub fn Pulley.efficiency_if(self, pulleys: Pulleys) -> Efficiency {
  match pulleys {
    :ideal => perfect
    :real => @efficiency
  }
}

pub fn Rig.anchors(self) -> List<Size> {
  List.filled_by(@parts.size, part => Size(part)).filter(part => @parts[part].role is :anchor)
}

pub fn Rig.strands_where(self, test: fn(Size) -> Bool) -> List<Size> {
  List.filled_by(@strands.size, index => Size(index)).filter(index => test(index))
}

// Names a strand as its rope's line does, as in "prusik to P1".
pub fn Rig.strand_name(self, index: Size) -> Text {
  strand = @strands[index]
  start = strand.entry?.name else @parts[strand.from].name
  end = @exit(index)?.name else @parts[strand.to].name
  "{start} to {end}"
}
