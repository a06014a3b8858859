// Gathers the strands that end a haul into meetings between parts.
import ./rig { Pulley, Rig, is_above }
import ./stage { all_strands, rigged }

// Two parts that run into each other, or stop the gap apart, with the pulleys on each that face the
// other.
pub data Meeting {
  lower: Size,
  upper: Size,
  lower_pulleys: List<Text> = [],
  upper_pulleys: List<Text> = [],
}

// The meeting is between that strand's two ends, and names any pulley at either.
spec fn Meeting.includes(self, rig: Rig, index: Size) -> Bool {
  strand = rigged(rig).get(index) else return false
  exit = if index + 1 < rig.strands.size { rig.strands[index + 1].entry } else { none }
  (below, above) = if is_above(rig.parts, strand.to, strand.from) {
    (strand.entry, exit)
  } else {
    (exit, strand.entry)
  }

  (@lower, @upper) == lower_and_upper(rig, index)
    and names(@lower_pulleys, below)
    and names(@upper_pulleys, above)
}

spec fn lower_and_upper(rig: Rig, index: Size) -> (Size, Size) {
  strand = rigged(rig).get(index) else return (0, 0)
  if is_above(rig.parts, strand.to, strand.from) {
    (strand.from, strand.to)
  } else {
    (strand.to, strand.from)
  }
}

spec fn names(listed: [Text], end: Pulley?) -> Bool {
  if end is some(pulley) { listed.has(pulley.name) }
}

// Every strand that has closed is in a meeting, and every meeting has one.
pub spec fn account_for(meetings: [Meeting], rig: Rig, closed: [Size]) -> Bool {
  (every index in closed {
    any meeting in meetings { meeting.includes(rig, index) }
  })
    and every meeting in meetings {
      any index in closed { meeting.includes(rig, index) }
    }
}

// Those strands are given by their places in `all_strands`. Several may join the same two parts,
// and they make one meeting.
pub fn along(rig: Rig, closed: [Size]) -> List<Meeting> {
  claim account_for(result, rig, closed)

  strands = all_strands(rig)
  var meetings = Map<(Size, Size), Meeting>()
  for at, index in closed {
    invariant every pair, meeting in meetings { pair == (meeting.lower, meeting.upper) }
    invariant every done in closed[..at] {
      meetings.get(lower_and_upper(rig, done)) is some(meeting) and meeting.includes(rig, done)
    }

    invariant every _, meeting in meetings {
      any done in closed[..at] { meeting.includes(rig, done) }
    }

    strand = strands[index]
    (lower, below, upper, above) = if rig.direction(strand) > 0 {
      (strand.from, strand.entry, strand.to, rig.exit(index))
    } else {
      (strand.to, rig.exit(index), strand.from, strand.entry)
    }

    edit meeting = meetings.get_or_insert((lower, upper), Meeting { lower, upper })
    if below is some(pulley) { meeting.lower_pulleys.push_unique(pulley.name) }
    if above is some(pulley) { meeting.upper_pulleys.push_unique(pulley.name) }
  }

  meetings.values()
}
