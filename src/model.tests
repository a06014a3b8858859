// Compares the program with a plain model, on small rigs that are threaded at random. The model
// uses floats and Cramer's rule, has one unknown for each length of rope between two fastenings,
// and finds the reset by moving the parts. It shares no code with the program.
import big { Integer }
import random
import ./anchors
import ./handout
import ./reset
import ./rig_file
import ./solver

// Parts 0 and 1 are anchors, 2 is the hauler, 3 is the load, and any others are blocks.
const hauler = 2
const load = 3

// A stop at 0 percent is a fastening.
data Stop { part: Size, percent: Int }
data Sketch { heights: List<Int>, ropes: List<List<Stop>> }

// A straight piece of rope, whose tension is `share` times that of the first piece in its span.
data Piece { span: Size, from: Size, to: Size, up: F64, percent: Int, share: F64 = 1.0 }

fn sketch(edit rng: random.Rng) -> Sketch {
  var heights: List<Int> = [10, rng.below(2) * 14 - 2, rng.below(14) - 1, 0]
  for _ in 0..rng.below(3) { heights.push(1 + rng.below(9)) }
  places = List.filled_by(heights.size, part => Size(part)).filter(part => part != hauler)

  var ropes = List<List<Stop>>()
  for _ in 0..1 + rng.below(2) {
    var stops = List<Stop>()
    for _ in 0..2 + rng.below(5) {
      part = places[rng.below(places.size)]
      if stops.last()?.part != part { stops.push(Stop { part, percent: 0 }) }
    }

    if ropes.is_empty() { stops.push(Stop { part: hauler, percent: 0 }) }
    for at in 1..stops.size - 1 {
      here = heights[stops[at].part]
      turns = (heights[stops[at - 1].part] > here) == (heights[stops[at + 1].part] > here)
      if turns {
        stops[at].percent = [0, 25, 50, 75, 90, 90, 100][rng.below(7)]
      }
    }

    if rng.below(2) == 0 { stops.reverse() }
    if stops.size > 1 { ropes.push(stops) }
  }

  Sketch { heights, ropes }
}

fn Sketch.describe(self) -> Text {
  var text = ""
  for part, height in @heights {
    kind = ["anchor", "anchor", "hauler", "load"].get(part) else "block"
    text.add("{kind} n{part} {if part == load { "1 kN" } else { "" }} at {height} m\n")
  }

  for rope, stops in @ropes {
    var names = List<Text>()
    for at, stop in stops {
      if stop.percent > 0 {
        text.add("pulley p{rope}_{at} {stop.percent}% on n{stop.part}\n")
      }

      names.push(if stop.percent > 0 { "p{rope}_{at}" } else { "n{stop.part}" })
    }

    text.add("rope r{rope}: {names.join(", ")}\n")
  }

  text
}

fn Sketch.pieces(self) -> List<Piece> {
  var pieces = List<Piece>(), spans = 0
  for stops in @ropes {
    for at in 1..stops.size {
      (from, to, percent) = (stops[at - 1].part, stops[at].part, stops[at - 1].percent)
      if percent == 0 { spans += 1 }
      pieces.push(Piece {
        span: spans - 1,
        from,
        to,
        up: F64((@heights[to] - @heights[from]).sign()),
        percent,
      })
    }
  }

  pieces
}

// How hard each span pulls each part up, with a row for each part from `first` up to `end`.
fn pulls(pieces: [Piece], first: Int, end: Int) -> List<List<F64>> {
  var rows = List.filled(end, List.filled(pieces[pieces.size - 1].span + 1, 0.0))
  for piece in pieces {
    rows[piece.from][piece.span] += piece.up * piece.share
    rows[piece.to][piece.span] -= piece.up * piece.share
  }

  rows[first..]
}

fn determinant(rows: [List<F64>]) -> F64 {
  if rows.is_empty() { return 1.0 }
  var sum = 0.0
  for at, entry in rows[0] {
    minor = determinant(rows[1..].map(row => row[..at] + row[at + 1..]))
    sum += if at % 2 == 0 { entry * minor } else { -entry * minor }
  }

  sum
}

fn cramer(rows: [List<F64>], right: [F64]) -> List<F64>? {
  if rows[0].size != rows.size or near(determinant(rows), 0.0) { return none }
  List.filled_by(rows.size, column => {
    var changed = copy rows
    for at, edit row in changed { row[column] = right[at] }
    determinant(changed) / determinant(rows)
  })
}

// The tensions under a load of 1, or none unless they all pull.
fn tensions(pieces: [Piece], parts: Int) -> List<F64>? {
  spans = try cramer(pulls(pieces, load, parts), [1.0, 0.0, 0.0])
  found = pieces.map(piece => spans[piece.span] * piece.share)
  if found.all(tension => tension > 1e-9) { found } else { none }
}

data Answer { speeds: List<F64>, ideal: List<F64>, real: List<F64> }

// The speeds are for one unit of rope pulled.
fn Sketch.answer(self) -> Answer? {
  var pieces = @pieces()
  ideal = try tensions(pieces, @heights.size)

  rows = pulls(pieces, hauler, @heights.size)
  by_span = List.filled_by(rows.size - 1, span => rows[1..].map(row => row[span]))
  hand_speed = -rows[0].sum()
  speeds = [0.0, 0.0, hand_speed] + (try cramer(by_span, rows[0].map(pull => -pull * hand_speed)))

  // Rope that the earlier pieces of a span give up has to pass through the next pulley.
  var given_up = 0.0, share = 1.0
  for edit piece in pieces {
    if piece.percent == 0 {
      given_up = 0.0
      share = 1.0
    }

    if given_up > 1e-9 { share /= F64(piece.percent) / 100.0 }
    if given_up < -1e-9 { share *= F64(piece.percent) / 100.0 }
    piece.share = share
    given_up += piece.up * (speeds[piece.from] - speeds[piece.to])
  }

  Answer { speeds, ideal, real: try tensions(pieces, @heights.size) }
}

fn near(a: F64, b: F64) -> Bool { (a - b).abs() <= 1e-9 * (1.0 + b.abs()) }

fn ratio(a: Integer, b: Integer) -> F64 { a.divide_to_float(b) else panic("no ratio") }

fn expect_ratios(found: [Integer], unit: Integer, expected: [F64]) {
  expect found.size == expected.size
  for at, number in found { expect near(ratio(number, unit), expected[at]) }
}

// Returns the program's verdict on a sketch, once it's been compared with the model's.
fn compare(drawn: Sketch) -> Text {
  pieces = drawn.pieces()
  if pieces.any(piece => piece.up == 0.0) {
    expect rig_file.parse(drawn.describe()) fails _
    return "mistake"
  }

  rig = rig_file.parse(drawn.describe())
  solution = solver.solve(rig) catch reason {
    expect drawn.answer() is none
    return "{reason}".cut('(').0
  }

  answer = drawn.answer() else panic("the model refuses\n{drawn.describe()}")
  pulled = solution.motion.rope_pulled(rig)
  expect_ratios(solution.motion.speeds, pulled, answer.speeds)
  expect_ratios(solution.ideal.tensions, solution.ideal.weight, answer.ideal)
  expect_ratios(solution.real.tensions, solution.real.weight, answer.real)

  for anchor in 0..2 {
    var up = 0.0, down = 0.0
    for at, piece in pieces {
      if piece.from != anchor and piece.to != anchor { continue }
      is_up = (piece.from == anchor) == (piece.up > 0.0)
      if is_up { up += answer.real[at] } else { down += answer.real[at] }
    }

    found = anchors.load_on(rig, solution.real, anchor)
    expect_ratios([found.up, found.down], solution.real.weight, [up, down])
  }

  ending = reset.first(rig, solution.motion)
  meters = ratio(ending.time.length.mul(pulled), ending.time.speed) / 100.0
  var heights = List.filled_by(drawn.heights.size, part => F64(drawn.heights[part]))
  for part in load..heights.size { heights[part] += answer.speeds[part] * meters }
  for at, piece in pieces {
    room = piece.up * (heights[piece.to] - heights[piece.from])
    expect if ending.strands.has(at) { near(room, 0.0) } else { room > 1e-9 }
  }

  expect handout.write(rig, :decimals).lower_ascii().count("safe") == 1
  "solved"
}

test "random rigs are solved or refused as the model says" {
  var rng = random.new(1), verdicts = Map<Text, Int>()
  for _ in 0..20_000 { verdicts.increment(compare(sketch(edit rng))) }

  // The sketches reach every verdict.
  expect verdicts.keys().sorted().join(" ")
    == "collapses jams load_stays locked mistake pushes rivals slack solved"
  expect verdicts["solved"] >= 1000
}
