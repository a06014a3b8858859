// A pulley rig. Every rope is parallel to one line, so a place is just a height.

// A rig file's numbers have two decimal places.
pub type Number = Decimal(2)

// In hundredths of a percent.
pub const perfect = 10_000
pub type Efficiency = Int where 1 <= it <= perfect

// A grip and a block obey the same laws. They differ only in what the handout calls them.
pub table Role | moves: Bool {
  anchor       | false
  load         | true
  grip         | true
  block        | true
  hauler       | true
}

// Something that ropes are fastened to and pulleys are mounted on. The hauler stays at one height
// and pulls hand over hand, so what moves there is the rope in the hauler's hands.
pub data Part { name: Text, role: Role, height: Number }

pub data Pulley { name: Text, efficiency: Efficiency }

// A straight piece of rope between two parts, which are given by their places in `Rig.parts`.
pub data Strand {
  rope: Text,
  from: Size,
  to: Size,
  // The pulley on `from` that joins this strand to the one before. With none, it's fastened there.
  entry: Pulley?,
}

pub table Unit | label: Str | force_label: Str {
  kilograms    | "kg"       | "kgf"
  kilonewtons  | "kN"       | "kN"
}

pub data Weight { amount: Number, unit: Unit }

pub data Rig {
  title: Text?,
  parts: List<Part>,
  // Rope by rope, in the order that each is threaded.
  strands: List<Strand>,
  load: Size,
  weight: Weight,
  hauler: Size,
  // The strand that the hauler holds.
  haul_strand: Size,
}
  where load < parts.size
    and hauler < parts.size
    and haul_strand < strands.size
    and strands[0].entry is none
    and strands.all(strand => strand.from < parts.size and strand.to < parts.size)

// Returns 1 if the strand goes up from its start, and -1 if it goes down.
pub fn Rig.direction(self, strand: Strand) -> Int {
  require strand.from < @parts.size, strand.to < @parts.size

  if @parts[strand.to].height > @parts[strand.from].height { 1 } else { -1 }
}

// Returns 1 if the hauler pulls upward, and -1 if downward.
pub fn Rig.haul_direction(self) -> Int {
  strand = @strands[@haul_strand]
  if strand.to == @hauler { @direction(strand) } else { -@direction(strand) }
}

// Returns the pulley that the strand at `index` runs into, or none if that end is fastened.
pub fn Rig.exit(self, index: Size) -> Pulley? { try @strands.get(index + 1)?.entry }

// A rig is solved twice: as on the whiteboard, and with the efficiencies that were given.
pub type Pulleys = ideal | real

pub fn Pulley.efficiency_if(self, pulleys: Pulleys) -> Efficiency {
  match pulleys {
    :ideal => perfect
    :real => @efficiency
  }
}

pub fn Rig.strands_where(self, test: fn(Size) -> Bool) -> List<Size> {
  List.filled_by(@strands.size, index => Size(index)).filter(index => test(index))
}

// Names a strand as its rope's line does, as in "prusik to P1".
pub fn Rig.strand_name(self, index: Size) -> Text {
  strand = @strands[index]
  start = strand.entry?.name else @parts[strand.from].name
  end = @exit(index)?.name else @parts[strand.to].name
  "{start} to {end}"
}
