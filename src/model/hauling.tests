// The model solves a haul, or says why it can't, and finds where the haul ends. It uses Cramer's
// rule, and has one unknown for each span, which is a length of rope between two fastenings.
import ../refusal { Refusal }
import ./floats { cramer, near, only, places_where, rank, sign }
import ./rigs { ModelRig, Piece, hauler, hauler_piece, load }

// A steady haul, with the ideal and the real tensions under a load of 1.
pub data Answer { pieces: List<Piece>, speeds: List<F64>, ideal: List<F64>, real: List<F64> }

// The speeds are for one unit of rope pulled.
pub fn solve(model: ModelRig) -> Answer? {
  var pieces = model.pieces()
  ideal = try tensions(pieces, model.heights.size)

  rows = pulls(pieces, hauler, model.heights.size)
  by_span = List.filled_by(rows.size - 1, span => rows[1..].map(row => row[span]))
  hand_speed = -rows[0].sum()
  speeds = [0.0, 0.0, hand_speed] + (try cramer(by_span, rows[0].map(pull => -pull * hand_speed)))

  // Rope that the earlier pieces of a span give up has to pass through the next pulley.
  var given_up = 0.0, share = 1.0
  for edit piece in pieces {
    if piece.percent == 0 {
      given_up = 0.0
      share = 1.0
    }

    if given_up > 1e-9 { share /= F64(piece.percent) / 100.0 }
    if given_up < -1e-9 { share *= F64(piece.percent) / 100.0 }
    piece.share = share
    piece.feed = given_up
    given_up += piece.up * (speeds[piece.from] - speeds[piece.to])
  }

  Answer { pieces, speeds, ideal, real: try tensions(pieces, model.heights.size) }
}

// How hard each span pulls each part up, with a row for each part from `first` up to `end`.
pub fn pulls(pieces: [Piece], first: Int, end: Int) -> List<List<F64>> {
  var rows = List.filled(end, List.filled(pieces[pieces.size - 1].span + 1, 0.0))
  for piece in pieces {
    rows[piece.from][piece.span] += piece.up * piece.share
    rows[piece.to][piece.span] -= piece.up * piece.share
  }

  rows[first..]
}

// The tensions under a load of 1, or none unless they all pull.
fn tensions(pieces: [Piece], parts: Int) -> List<F64>? {
  spans = try cramer(pulls(pieces, load, parts), [1.0, 0.0, 0.0])
  found = pieces.map(piece => spans[piece.span] * piece.share)
  if found.all(tension => tension > 1e-9) { found } else { none }
}

// Says why a rig has no answer. All of it is worked out from the balance of forces, where the
// program starts from the ropes' lengths.
pub fn refusal(model: ModelRig) -> Refusal {
  pieces = model.pieces()
  rows = pulls(pieces, load, model.heights.size)
  spans = rows[0].size

  // A part is loose if no tensions could resist a force on it alone.
  loose = places_where(load, model.heights.size, part => {
    rank(rows[..part - load] + rows[part - load + 1..]) == rank(rows)
  })

  if not loose.is_empty() { return :collapses(loose) }

  held = pieces[hauler_piece(pieces)].span
  with_effort = rows + [only(held, spans)]
  rivals = places_where(0, pieces.size, at => {
    rank(with_effort + [only(pieces[at].span, spans)]) > rank(with_effort)
  })

  if not rivals.is_empty() { return :rivals(rivals) }

  // With a span to spare, the ropes resist the hauler even with no load.
  is_locked = spans > rows.size
  solved = if is_locked {
    cramer(with_effort, only(rows.size, spans))
  } else {
    cramer(rows, only(0, spans))
  }

  found = solved else panic("the rows are independent")
  if near(found[held], 0.0) { return :load_stays }
  pushing = places_where(0, pieces.size, at => sign(found[pieces[at].span]) < 0.0)
  if not pushing.is_empty() { return :pushes(pushing) }
  if is_locked { return :locked }
  limp = places_where(0, pieces.size, at => near(found[pieces[at].span], 0.0))
  if limp.is_empty() { :jams } else { :not_taut(limp) }
}

// The ideal and the real effort, under a load of 1.
pub fn Answer.efforts(self) -> (F64, F64) {
  held = hauler_piece(@pieces)
  (@ideal[held], @real[held])
}

// The pulls on an anchor in one direction, which is 1 for up.
pub fn Answer.pull_on(self, anchor: Size, direction: F64, found: [F64]) -> F64 {
  var total = 0.0
  for at, piece in @pieces {
    if piece.from == anchor and piece.up == direction { total += found[at] }
    if piece.to == anchor and piece.up == -direction { total += found[at] }
  }

  total
}

// Hauling brings them nearer, and some piece between them has a pulley at each end.
pub fn Answer.is_closing(self, lower: Size, upper: Size) -> Bool {
  @pieces.any(piece => {
    [(lower, upper), (upper, lower)].has((piece.from, piece.to))
      and piece.start.starts_with("p")
      and piece.end.starts_with("p")
  }) and @speeds[lower] - @speeds[upper] > 1e-9
}

// How near two neighbors may come.
pub fn least(model: ModelRig, answer: Answer, lower: Size, upper: Size) -> F64 {
  if model.gap is some(gap) and answer.is_closing(lower, upper) { gap } else { 0.0 }
}

// The neighbors that are as near as they may come, or nearer.
pub fn stopped(model: ModelRig, answer: Answer, heights: [F64]) -> List<(Size, Size)> {
  var pairs = List<(Size, Size)>()
  for (lower, upper) in model.neighbors() {
    if heights[upper] - heights[lower] < least(model, answer, lower, upper) + 1e-9 {
      pairs.push_unique((lower, upper))
    }
  }

  pairs
}

// The rope that's been pulled when the first parts meet or stop, and where every part is then.
pub fn ending(model: ModelRig, answer: Answer) -> (F64, List<F64>) {
  heights = model.all_heights()
  drifts = List.filled_by(heights.size, part => {
    if load <= part < model.heights.size { answer.speeds[part] } else { 0.0 }
  })

  var pulled = F64.infinity()
  for (lower, upper) in model.neighbors() {
    gain = drifts[lower] - drifts[upper]
    if gain > 1e-9 {
      pulled =
        min(pulled, (heights[upper] - heights[lower] - least(model, answer, lower, upper)) / gain)
    }
  }

  (pulled, List.filled_by(heights.size, part => heights[part] + drifts[part] * pulled))
}

// At those heights, some neighbors are nearer than they started, and less than the gap apart.
pub fn is_crowded(model: ModelRig, heights: [F64]) -> Bool {
  gap = model.gap else return false
  start = model.all_heights()
  model.neighbors().any(((lower, upper)) => {
    heights[upper] - heights[lower] < min(gap, start[upper] - start[lower]) - 1e-9
  })
}
