// Threads small rigs at random. Most of them don't work.
import random
import ./floats { places_where }
import ./hauling { Answer }
import ./rigs { ModelRig, Stop, hauler, load }

pub fn random_rig(edit rng: random.Rng) -> ModelRig {
  var heights: List<Int> = [10, rng.below(2) * 14 - 2, rng.below(14) - 1, 0]
  for _ in 0..rng.below(3) { heights.push(1 + rng.below(9)) }
  places = List.filled_by(heights.size, part => Size(part)).filter(part => part != hauler)

  var ropes = List<List<Stop>>()
  for _ in 0..1 + rng.below(2) {
    var stops = List<Stop>()
    for _ in 0..2 + rng.below(5) {
      part = places[rng.below(places.size)]
      if stops.last()?.part != part { stops.push(Stop { part, percent: 0 }) }
    }

    if ropes.is_empty() { stops.push(Stop { part: hauler, percent: 0 }) }
    for at in 1..stops.size - 1 {
      here = heights[stops[at].part]
      turns = (heights[stops[at - 1].part] > here) == (heights[stops[at + 1].part] > here)
      if turns {
        stops[at].percent = [0, 25, 50, 75, 90, 90, 100][rng.below(7)]
      }
    }

    if rng.below(2) == 0 { stops.reverse() }
    if stops.size > 1 { ropes.push(stops) }
  }

  (step, ground) = ([1.0, 0.75][rng.below(2)], [0.0, -2.5][rng.below(2)])
  ModelRig {
    heights: heights.map(height => ground + step * F64(height)),
    ropes,
    weight: [1.0, 0.25, 137.5][rng.below(3)],
    unit: ["kN", "kg"][rng.below(2)],
  }
}

pub fn add_slack(edit model: ModelRig, edit rng: random.Rng) {
  // The posts stand at the same steps of height as the other parts, so that meetings can tie.
  step = (model.heights[0] - model.heights[load]) / 10.0
  for _ in 0..rng.below(3) {
    model.posts.push(model.heights[load] + step * F64(rng.below(13) - 1))
  }

  places = places_where(0, model.all_heights().size, part => part != hauler)
  for _ in 0..1 + rng.below(3) {
    var parts = List<Size>()
    for _ in 0..2 + rng.below(3) { parts.push(places[rng.below(places.size)]) }
    parts.dedup()
    if parts.size > 1 { model.slack.push(parts) }
  }
}

// Returns a rig that's worth raising, or none if the one that came up isn't.
pub fn random_rig_to_raise(edit rng: random.Rng) -> (ModelRig, Answer)? {
  var model = random_rig(edit rng)

  // Most rigs that work have no grip or block to take back, so few of those are kept.
  if model.heights.size == load + 1 and rng.below(10) > 0 { return none }
  add_slack(edit model, edit rng)
  model.grips = places_where(load + 1, model.heights.size, _ => rng.below(3) > 0)

  // A deep load leaves room for resets. What's below it goes down too, to keep the ropes' turns.
  (ground, depth) = (model.heights[load], F64(rng.below(3) * 10))
  model.heights =
    model.heights.map(height => if height <= ground { height - depth } else { height })

  heights = model.all_heights()
  if model.neighbors().any(((lower, upper)) => heights[lower] == heights[upper]) { return none }
  answer = try hauling.solve(model)
  (model, answer)
}
