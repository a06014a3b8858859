// The model's rigs, and the descriptions that the program gets of them.
import ./floats { sign }

// Parts 0 and 1 are anchors, 2 is the hauler, 3 is the load, and any others are blocks or grips.
pub const hauler = 2
pub const load = 3

// A stop at 0 percent is a fastening.
pub data Stop { part: Size, percent: Int }

// A rig as the model has it. The program only gets its description.
pub data ModelRig {
  heights: List<F64>,
  ropes: List<List<Stop>>,
  weight: F64,
  unit: Text,
  // The heights of more anchors, which come after the other parts and have no loaded rope.
  posts: List<F64> = [],
  // The parts along each slack rope.
  slack: List<List<Size>> = [],
  grips: List<Size> = [],
  gap: F64? = none,
}

// A straight piece of rope, whose tension is `share` times that of the first piece in its span.
pub data Piece {
  rope: Size,
  span: Size,
  from: Size,
  to: Size,
  // The pulley or the part at each end.
  start: Text,
  end: Text,
  up: F64,
  percent: Int,
  share: F64 = 1.0,
  // How fast rope runs in at its start.
  feed: F64 = 0.0,
}

pub fn ModelRig.all_heights(self) -> List<F64> { @heights + @posts }

pub fn ModelRig.is_anchor(self, part: Size) -> Bool { not hauler <= part < @heights.size }

pub fn ModelRig.name(self, rope: Size, at: Size) -> Text {
  stop = @ropes[rope][at]
  if stop.percent > 0 { "p{rope}_{at}" } else { "n{stop.part}" }
}

pub fn ModelRig.pieces(self) -> List<Piece> {
  var pieces = List<Piece>(), spans = 0
  for rope, stops in @ropes {
    for at in 1..stops.size {
      (from, to, percent) = (stops[at - 1].part, stops[at].part, stops[at - 1].percent)
      if percent == 0 { spans += 1 }
      pieces.push(Piece {
        rope,
        span: spans - 1,
        from,
        to,
        start: @name(rope, at - 1),
        end: @name(rope, at),
        up: sign(@heights[to] - @heights[from]),
        percent,
      })
    }
  }

  pieces
}

pub fn hauler_piece(pieces: [Piece]) -> Size {
  pieces.find_where(piece => piece.from == hauler or piece.to == hauler)
    else panic("every rig has a rope to the hauler")
}

// The lower and the upper end of each piece of rope, with the loaded ones first.
pub fn ModelRig.neighbors(self) -> List<(Size, Size)> {
  heights = @all_heights()
  var pairs = @pieces().map(piece => (piece.from, piece.to))
  for parts in @slack {
    for at in 1..parts.size { pairs.push((parts[at - 1], parts[at])) }
  }

  pairs.map(((a, b)) => if heights[a] < heights[b] { (a, b) } else { (b, a) })
}

pub fn ModelRig.describe(self) -> Text {
  var text = ""
  for part, height in @heights {
    kind = ["anchor", "anchor", "hauler", "load"].get(part)
      else (if @grips.has(part) { "grip" } else { "block" })
    weight = if part == load { "{@weight} {@unit}" } else { "" }
    text.add("{kind} n{part} {weight} at {height} m\n")
  }

  if @gap is some(gap) { text.add("gap {gap} m\n") }
  for at, height in @posts { text.add("anchor n{@heights.size + at} at {height} m\n") }
  for rope, parts in @slack {
    text.add("slack s{rope}: {parts.map(part => "n{part}").join(", ")}\n")
  }

  for rope, stops in @ropes {
    var names = List<Text>()
    for at, stop in stops {
      if stop.percent > 0 {
        text.add("pulley {@name(rope, at)} {stop.percent}% on n{stop.part}\n")
      }

      names.push(@name(rope, at))
    }

    text.add("rope r{rope}: {names.join(", ")}\n")
  }

  text
}

// Somewhere to try a capture: the start or else the end of a piece of rope, loaded or slack.
pub data CaptureSite {
  rope: Text,
  piece: Piece,
  // The piece's place among the loaded ones, or none if it's slack.
  loaded: Size?,
  is_at_start: Bool,
  // The parts that a slack line lists just before the piece, and just after it.
  before: Size? = none,
  after: Size? = none,
}

pub fn CaptureSite.seat(self) -> Size {
  if @is_at_start { @piece.from } else { @piece.to }
}

pub fn CaptureSite.source(self) -> Size {
  if @is_at_start { @piece.to } else { @piece.from }
}

pub fn CaptureSite.describe(self) -> Text {
  (a, b) = if @is_at_start { (@piece.end, @piece.start) } else { (@piece.start, @piece.end) }
  "capture {@rope}: {a}, {b}\n"
}

// Both ends of every piece, whether or not a capture could sit there.
pub fn ModelRig.capture_sites(self) -> List<CaptureSite> {
  heights = @all_heights()
  var starts = List<CaptureSite>()
  for at, piece in @pieces() {
    starts.push(CaptureSite { rope: "r{piece.rope}", piece, loaded: at, is_at_start: true })
  }

  for rope, parts in @slack {
    for at in 1..parts.size {
      (from, to) = (parts[at - 1], parts[at])
      up = sign(heights[to] - heights[from])
      piece = Piece { rope, span: 0, from, to, start: "n{from}", end: "n{to}", up, percent: 0 }
      (before, after) = (parts.get(at - 2), parts.get(at + 1))
      starts.push(CaptureSite {
        rope: "s{rope}",
        piece,
        loaded: none,
        is_at_start: true,
        before,
        after,
      })
    }
  }

  starts + starts.map(start => CaptureSite { ..start, is_at_start: false })
}
