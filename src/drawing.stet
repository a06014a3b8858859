// Sketches a rig in text, so that its description can be compared with the whiteboard. Each part
// has a row, from the highest down, and the rope runs up and down in lanes, from left to right.
import unicode
import ./ratio { Ratio }
import ./rig { Rig }

const legend = "● is a knot or a grip, and an arrow shows how the hauler pulls. Not to scale."

// Strands share a lane as long as the rope goes straight on, through any grips.
data Lane {
  // The parts that it's attached to, in the rope's order.
  stops: List<Size>,
  rises: Bool,
  // The names of the pulleys at its two ends.
  entry: Text?,
  exit: Text?,
}

pub fn sketch(rig: Rig) -> Text {
  lanes = lanes_of(rig)
  from_top = List
    .filled_by(rig.parts.size, part => Size(part))
    .sorted_by(part => rig.parts[part].height)
    .reversed()
  var row_of = List.filled(rig.parts.size, 0)
  for position, part in from_top { row_of[part] = 2 * position }

  var rows = List<List<Text>>()
  for part in from_top {
    if not rows.is_empty() {
      rows.push(["", "", row(rig, lanes, row_of, row_of[part] - 1, none)])
    }

    height = Ratio.of_number(rig.parts[part].height).show(:decimals)
    rows.push(["{height} m", rig.parts[part].name, row(rig, lanes, row_of, row_of[part], part)])
  }

  "{unicode.format_table(rows, [:right])}\n{legend}\n"
}

fn lanes_of(rig: Rig) -> List<Lane> {
  var lanes = List<Lane>()
  for index, strand in rig.strands {
    rises = rig.direction(strand) > 0
    goes_on =
      index > 0 and rig.strands[index - 1].rope == strand.rope and lanes.last()?.rises == rises
    if not goes_on {
      lanes.push(Lane { stops: [strand.from], rises, entry: strand.entry?.name, exit: none })
    }

    edit lane = lanes[lanes.size - 1]
    lane.stops.push(strand.to)
    lane.exit = rig.exit(index)?.name
  }

  lanes
}

// Draws a part's row, with a dotted line to all that's attached to it, or else a row between parts.
fn row(rig: Rig, lanes: [Lane], row_of: [Int], here: Int, part: Size?) -> Text {
  last_attached = lanes.find_last_where(lane => part is some(own) and lane.stops.has(own)) else -1
  var text = if last_attached >= 0 { "┄┄" } else { "  " }
  for at, lane in lanes {
    (start, end) = (row_of[lane.stops[0]], row_of[lane.stops[lane.stops.size - 1]])
    filler = if at < last_attached { "┄" } else { " " }
    text.add(
      if here == start and lane.entry is not none {
        if lane.rises { "╯" } else { "╮" }
      } else if here == end and lane.exit is not none {
        if lane.rises { "╭" } else { "╰" }
      } else if part is some(own) and lane.stops.has(own) {
        fastening(rig, own)
      } else if min(start, end) < here < max(start, end) {
        "│"
      } else {
        filler
      }
    )

    text.add(match lane.exit {
      some(pulley) if here == end => "─{pulley}─"
      some(pulley) => filler.repeat(unicode.display_width(pulley) + 2)
      none => filler.repeat(3)
    })
  }

  text.trim_end()
}

fn fastening(rig: Rig, part: Size) -> Str {
  if part != rig.hauler { "●" } else if rig.haul_direction() > 0 { "↑" } else { "↓" }
}
