// The model holds the load on a capture.
import ./floats { cramer, only, places_where }
import ./hauling { Answer, pulls }
import ./rigs { CaptureSite, ModelRig, Piece, hauler_piece, load }

// Says why the rope may or may not be tied at the piece's far end, if its slack line leaves a
// doubt.
pub fn doubt(model: ModelRig, site: CaptureSite) -> Text? {
  (source, heights) = (site.source(), model.all_heights())
  beyond = try (if site.is_at_start { site.after } else { site.before })
  turns = (heights[beyond] > heights[source]) == (heights[site.seat()] > heights[source])
  if not model.is_anchor(source) {
    return if turns { "turns_at_part" } else { none }
  }

  if turns { "turns_at_anchor" } else { "passes_anchor" }
}

// The rope that passes the capture, for one unit of rope pulled.
pub fn drawn_through(answer: Answer, site: CaptureSite) -> F64 {
  at = site.loaded
    else return site.piece.up * (
      (answer.speeds.get(site.piece.from) else 0.0) - (answer.speeds.get(site.piece.to) else 0.0)
    )

  if site.is_at_start { -answer.pieces[at].feed } else { answer.pieces.get(at + 1)?.feed else 0.0 }
}

// The ropes once the hauler lets go: the pieces that may hold a load of 1, with each one's rope and
// tension.
pub data HeldRopes {
  site: CaptureSite,
  pieces: List<Piece>,
  ropes: List<Text>,
  tensions: List<F64>,
}

pub fn let_go(model: ModelRig, site: CaptureSite) -> HeldRopes {
  var pieces = model.pieces(), ropes = model.pieces().map(piece => "r{piece.rope}")
  if site.loaded is some(at) {
    pieces[if site.is_at_start { at } else { at + 1 }].percent = 0
  } else {
    pieces.push(site.piece)
    ropes.push(site.rope)
  }

  var spans = 0
  for edit piece in pieces {
    if piece.percent == 0 { spans += 1 }
    piece.span = spans - 1
  }

  rows = pulls(pieces, load, model.all_heights().size)[..model.heights.size - load]
    + [only(pieces[hauler_piece(pieces)].span, spans)]
  found = cramer(rows, only(0, spans)) else panic("the capture draws rope in")
  HeldRopes { site, tensions: pieces.map(piece => found[piece.span]), pieces, ropes }
}

pub fn HeldRopes.pulling_on(self, part: Size) -> List<Size> {
  places_where(0, @pieces.size, at => {
    @tensions[at] > 1e-9 and (@pieces[at].from == part or @pieces[at].to == part)
  })
}
