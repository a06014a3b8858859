// The model follows a whole raise, by moving the parts through each haul and reset.
import big { Integer }
import ./floats { determinant, near }
import ./hauling { Answer, pulls }
import ./holding { HeldRopes }
import ./rigs { ModelRig, hauler, load }

// A raise can turn on a tie after many hauls, which floats couldn't follow. So it's measured in
// whole ticks, which are so short that 1000 hauls leave no remainder. Each haul divides a length
// by a whole rate, and 27,720 is the least number that 1 to 12 all divide. That covers these small
// rigs' rates, and `divided` fails the test if it ever doesn't.
const ticks_in_25_cm = Integer.from_int(27_720).pow(1001)

pub fn ticks(meters: F64) -> Integer { ticks_in_25_cm.mul_int(whole(meters * 4.0)) }

fn whole(x: F64) -> Int {
  expect near(x, x.round())
  x.round().to_int() else panic("a rig's numbers are small")
}

fn divided(length: Integer, rate: Int) -> Integer {
  division = length.div_rem_floor(Integer.from_int(rate)) else panic("the rate is above 0")
  expect division.remainder.is_zero()
  division.quotient
}

// A raise's lift and its last haul's, in ticks, and why it ended.
pub data Tally { lift: Integer, last: Integer, hauls: Int = 0, why: Text = "" }

pub fn hauls(model: ModelRig, answer: Answer, hold: HeldRopes?, wanted: F64) -> Tally {
  (start, goal) = (model.all_heights().map(height => ticks(height)), ticks(wanted))

  // By Cramer's rule, this makes every speed whole.
  pace = determinant(pulls(model.pieces(), load, model.heights.size)).abs()
  rates = List.filled_by(start.size, part => {
    if load <= part < model.heights.size { whole(pace * answer.speeds[part]) } else { 0 }
  })

  limits = model.neighbors()
    .map(((lower, upper)) => (lower, upper, ticks(hauling.least(model, answer, lower, upper))))
  var heights = copy start, tally = Tally { lift: Integer.from_int(0), last: Integer.from_int(0) }
  loop {
    var time = divided(goal.sub(tally.lift), rates[load])
    for (lower, upper, least) in limits {
      gain = rates[lower] - rates[upper]
      room = heights[upper].sub(heights[lower]).sub(least)
      if time.mul_int(gain).compare(room) > 0 { time = divided(room, gain) }
    }

    for part, edit height in heights { height = height.add(time.mul_int(rates[part])) }
    last = time.mul_int(rates[load])
    is_tiny = last.mul_int(25).compare(ticks_in_25_cm) < 0
    if tally.hauls > 0 and is_tiny and tally.lift.add(last) != goal {
      return Tally { ..tally, why: "dwindled" }
    }

    tally = Tally { lift: tally.lift.add(last), last, hauls: tally.hauls + 1 }
    if tally.lift == goal { return Tally { ..tally, why: "reached" } }
    if tally.hauls == 1000 { return Tally { ..tally, why: "endless" } }

    held = hold else return Tally { ..tally, why: "uncaptured" }
    after = List.filled_by(start.size, part => if goes_back(model, held, part) {
      start[part]
    } else {
      heights[part]
    })

    if model.neighbors().any(((lower, upper)) => after[upper].compare(after[lower]) <= 0) {
      return Tally { ..tally, why: "blocked" }
    }

    if fastened_lengths(model, held, after) != fastened_lengths(model, held, heights) {
      return Tally { ..tally, why: "stretched" }
    }

    if limits.any(((lower, upper, least)) => after[upper].sub(after[lower]).compare(least) <= 0) {
      return Tally { ..tally, why: "cramped" }
    }

    heights = after
  }
}

pub fn goes_back(model: ModelRig, held: HeldRopes, part: Size) -> Bool {
  if not load < part < model.heights.size { return false }
  ropes = held.pulling_on(part).map(at => held.ropes[at])
  ropes.is_empty()
    or (model.grips.has(part)
      and ropes is [one, other]
      and (one == other or other.starts_with("s")))
}

// The lengths of loaded rope between the fastenings that count at a reset.
fn fastened_lengths(model: ModelRig, held: HeldRopes, heights: [Integer]) -> List<Integer> {
  capture = if held.site.is_at_start { held.site.piece.start } else { held.site.piece.end }
  var lengths = List<Integer>()
  for rope, stops in model.ropes {
    var along = Integer.from_int(0), marks = List<Integer>()
    for at, stop in stops {
      if at > 0 {
        along = along.add(heights[stop.part].sub(heights[stops[at - 1].part]).abs())
      }

      slides =
        stop.part == hauler or (model.grips.has(stop.part) and goes_back(model, held, stop.part))
      if model.name(rope, at) == capture or (stop.percent == 0 and not slides) { marks.push(along) }
    }

    for at in 1..marks.size { lengths.push(marks[at].sub(marks[at - 1])) }
  }

  lengths
}
