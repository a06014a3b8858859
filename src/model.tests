// Compares the program with a plain model, on small rigs that are threaded at random. The model
// uses floats and Cramer's rule, has one unknown for each length of rope between two fastenings,
// and finds the reset by moving the parts. It shares no code with the program. Both the solver's
// numbers and the handout's words have to agree with it.
import big { Integer }
import random
import ./anchors
import ./handout
import ./model/floats { near, places_where, to_float }
import ./model/hauling { Answer }
import ./model/holding { HeldRopes }
import ./model/raising
import ./model/rigs { CaptureSite, ModelRig, Stop, hauler, load }
import ./model/wording
import ./ratio { Notation }
import ./refusal { Refusal }
import ./reset
import ./rig_file
import ./solver

fn random_rig(edit rng: random.Rng) -> ModelRig {
  var heights: List<Int> = [10, rng.below(2) * 14 - 2, rng.below(14) - 1, 0]
  for _ in 0..rng.below(3) { heights.push(1 + rng.below(9)) }
  places = List.filled_by(heights.size, part => Size(part)).filter(part => part != hauler)

  var ropes = List<List<Stop>>()
  for _ in 0..1 + rng.below(2) {
    var stops = List<Stop>()
    for _ in 0..2 + rng.below(5) {
      part = places[rng.below(places.size)]
      if stops.last()?.part != part { stops.push(Stop { part, percent: 0 }) }
    }

    if ropes.is_empty() { stops.push(Stop { part: hauler, percent: 0 }) }
    for at in 1..stops.size - 1 {
      here = heights[stops[at].part]
      turns = (heights[stops[at - 1].part] > here) == (heights[stops[at + 1].part] > here)
      if turns {
        stops[at].percent = [0, 25, 50, 75, 90, 90, 100][rng.below(7)]
      }
    }

    if rng.below(2) == 0 { stops.reverse() }
    if stops.size > 1 { ropes.push(stops) }
  }

  (step, ground) = ([1.0, 0.75][rng.below(2)], [0.0, -2.5][rng.below(2)])
  ModelRig {
    heights: heights.map(height => ground + step * F64(height)),
    ropes,
    weight: [1.0, 0.25, 137.5][rng.below(3)],
    unit: ["kN", "kg"][rng.below(2)],
  }
}

fn ModelRig.add_slack(edit self, edit rng: random.Rng) {
  // The posts stand at the same steps of height as the other parts, so that meetings can tie.
  step = (@heights[0] - @heights[load]) / 10.0
  for _ in 0..rng.below(3) { @posts.push(@heights[load] + step * F64(rng.below(13) - 1)) }
  places = places_where(0, @all_heights().size, part => part != hauler)
  for _ in 0..1 + rng.below(3) {
    var parts = List<Size>()
    for _ in 0..2 + rng.below(3) { parts.push(places[rng.below(places.size)]) }
    parts.dedup()
    if parts.size > 1 { @slack.push(parts) }
  }
}

fn expect_ratios(found: [Integer], unit: Integer, expected: [F64]) {
  expect found.size == expected.size
  for at, number in found { expect near(to_float(number, unit), expected[at]) }
}

// A text's words, with each number as a word of its own, and without the lines under headings.
fn words_of(text: Str) -> List<Text> {
  spaced = text.replace(":", " : ").replace("%", " %")
  spaced.words().filter(word => not word.starts_with("--")).map(word => Text(word))
}

// A number has to be right to within NOTES.md's rounding, and any other word has to be the same.
fn reads_as(shown: Str, expected: Str, notation: Notation) -> Bool {
  exact = expected.to_float() else return shown == expected
  match notation {
    :decimals => shown.to_float() is some(number)
      and (number - exact).abs() <= min(0.005, exact.abs() * 0.05) + 1e-9
    :fractions => {
      (top, bottom) = shown.cut('/')
      (Integer.parse_decimal(top), Integer.parse_decimal(bottom else "1")) is (some(a), some(b))
        and near(to_float(a, b), exact)
    }
  }
}

fn expect_handout(page: Str, expected: Str, notation: Notation) {
  (_, some(body)) =
    page.trim_suffix(handout.notice).cut_text("Not to scale.") else panic("no sketch in\n{page}")
  (shown, wanted) = (words_of(body), words_of(expected))
  if shown.size != wanted.size { panic("the model says\n{expected}\nin place of\n{page}") }
  for at, word in shown {
    if not reads_as(word, wanted[at], notation) {
      panic("the model says {wanted[at]} in place of {word}, in\n{page}")
    }
  }
}

// Returns the program's verdict on a rig, once it's been compared with the model's.
fn compare(model: ModelRig) -> Text {
  var heights = model.all_heights()
  if model.neighbors().any(((lower, upper)) => heights[lower] == heights[upper]) {
    expect rig_file.parse(model.describe()) fails _
    return "mistake"
  }

  rig = rig_file.parse(model.describe())
  solution = solver.solve(rig) catch reason {
    expect hauling.solve(model) is none
    expect reason == hauling.refusal(model)
    return "{reason}".cut('(').0
  }

  answer = hauling.solve(model) else panic("the model refuses\n{model.describe()}")
  pulled = solution.motion.rope_pulled(rig)
  expect_ratios(solution.motion.speeds, pulled, answer.speeds + model.posts.map(_ => 0.0))
  expect_ratios(solution.ideal.tensions, solution.ideal.weight, answer.ideal)
  expect_ratios(solution.real.tensions, solution.real.weight, answer.real)

  for anchor in 0..2 {
    up = answer.pull_on(anchor, 1.0, answer.real)
    down = answer.pull_on(anchor, -1.0, answer.real)
    found = anchors.load_on(rig, solution.real, anchor)
    expect_ratios([found.up, found.down], solution.real.weight, [up, down])
  }

  ending = reset.first(rig, solution.motion)
  meters = to_float(ending.time.length.mul(pulled), ending.time.speed) / 100.0
  for part in load..model.heights.size { heights[part] += answer.speeds[part] * meters }
  for at, (lower, upper) in model.neighbors() {
    room = heights[upper] - heights[lower]
    expect if ending.strands.has(at) { near(room, 0.0) } else { room > 1e-9 }
  }

  for notation in Notation.all {
    page = handout.write(rig, notation)
    expect page.lower_ascii().count("safe") == 1
    expect_handout(page, wording.handout(model, answer), notation)
  }

  "solved"
}

test "random rigs are solved or refused as the model says" {
  set_time_limit(120s)
  var rng = random.new(1), verdicts = Map<Text, Int>(), pages = List<Text>()
  for _ in 0..20_000 {
    model = random_rig(edit rng)
    verdicts.increment(compare(model))
    if hauling.solve(model) is some(answer) { pages.push(wording.handout(model, answer)) }
  }

  // The rigs reach every verdict.
  expect verdicts.keys().sorted().join(" ")
    == "collapses jams load_stays locked mistake pushes rivals slack solved"
  expect verdicts["solved"] >= 1000

  // They reach the handout's rarer lines too, and meetings at the same moment.
  for words in ["n0 up", "n0 down", "unused", " meet ", "No rope runs", "n4 no", "n4 down"] {
    expect pages.any(page => page.contains(words))
  }

  expect pages.any(page => page.count(" meets ") > 1)
}

// The model's forces, speeds and refusals never look at a slack rope.
test "slack ropes end a haul at their first meeting, and change nothing else" {
  set_time_limit(120s)
  var rng = random.new(2), verdicts = Map<Text, Int>(), shortened = 0, tied = 0
  for _ in 0..20_000 {
    bare = random_rig(edit rng)
    var model = copy bare
    model.add_slack(edit rng)
    verdict = compare(model)
    verdicts.increment(verdict)
    if verdict != "solved" { continue }

    answer = hauling.solve(bare) else panic("the model solved it with its slack ropes")
    if not near(hauling.ending(model, answer).0, hauling.ending(bare, answer).0) {
      shortened += 1
    } else if wording.first_reset(model, answer) != wording.first_reset(bare, answer) {
      tied += 1
    }
  }

  // The rigs reach every verdict, and slack ropes that meet before loaded ones or with them.
  expect verdicts.keys().sorted().join(" ")
    == "collapses jams load_stays locked mistake pushes rivals slack solved"
  expect shortened >= 100 and tied >= 20
}

// Returns how a working rig's raise ends, once the program has been compared with the model.
fn compare_raise(model: ModelRig, answer: Answer, capture: CaptureSite?, wanted: F64) -> Text {
  description = "raise {wanted} m\n{model.describe()}{capture?.describe() else ""}"
  var hold: HeldRopes? = none, expected = wording.handout(model, answer)
  if capture is some(site) {
    is_ambiguous = model.capture_sites().count(other => other.describe() == site.describe()) > 1
    if is_ambiguous or not model.is_anchor(site.seat()) {
      expect rig_file.parse(description) fails _
      return "mistake"
    }

    if holding.doubt(model, site) is some(doubt) {
      rig = rig_file.parse(description)
      expect handout.write(rig, :decimals) fails Refusal(reason)
        and reason.explain(rig)
          == "slack rope {site.rope} passes n{site.source()} on its way to the capture, "
            + "and holding on such rope isn't solved."
      return doubt
    }

    if holding.drawn_through(answer, site) < 1e-9 {
      expect handout.write(
        rig_file.parse(description),
        :decimals,
      ) fails Refusal.capture_draws_nothing(_)
      return "idle"
    }

    held = holding.let_go(model, site)
    pushing = places_where(0, held.pieces.size, at => held.tensions[at] < -1e-9)
    if not pushing.is_empty() {
      expect handout.write(rig_file.parse(description), :decimals) fails Refusal.holding_pushes(
        named
      ) and named == pushing
      return "pushes"
    }

    expected.add(wording.holding_section(model, answer, held))
    hold = held
  }

  too_near = hauling.stopped(model, answer, model.all_heights())
  if not too_near.is_empty() {
    expect handout.write(rig_file.parse(description), :decimals) fails Refusal.starts_within_gap(
      named, _,
    ) and named.sorted() == too_near.sorted()
    return "too_near"
  }

  tally = raising.hauls(model, answer, hold, wanted)
  expected.add(wording.raise_section(model, answer, hold, wanted, tally))
  for notation in Notation.all {
    expect_handout(handout.write(rig_file.parse(description), notation), expected, notation)
  }

  if tally.hauls > 1 { "{tally.why}_later" } else { tally.why }
}

// Returns a rig that's worth raising, or none if the one that came up isn't.
fn random_rig_to_raise(edit rng: random.Rng) -> (ModelRig, Answer)? {
  var model = random_rig(edit rng)

  // Most rigs that work have no grip or block to take back, so few of those are kept.
  if model.heights.size == load + 1 and rng.below(10) > 0 { return none }
  model.add_slack(edit rng)
  model.grips = places_where(load + 1, model.heights.size, _ => rng.below(3) > 0)

  // A deep load leaves room for resets. What's below it goes down too, to keep the ropes' turns.
  (ground, depth) = (model.heights[load], F64(rng.below(3) * 10))
  model.heights =
    model.heights.map(height => if height <= ground { height - depth } else { height })

  heights = model.all_heights()
  if model.neighbors().any(((lower, upper)) => heights[lower] == heights[upper]) { return none }
  answer = try hauling.solve(model)
  (model, answer)
}

test "with a capture at any place or none, random rigs are held and raised as the model says" {
  set_time_limit(120s)
  var rng = random.new(3), verdicts = Map<Text, Int>()
  for _ in 0..40_000 {
    (model, answer) = random_rig_to_raise(edit rng) else continue
    wanted = F64(1 + rng.below(60)) / 2.0
    verdicts.increment(compare_raise(model, answer, none, wanted))
    for site in model.capture_sites() {
      verdicts.increment(compare_raise(model, answer, site, wanted))
    }
  }

  // The rigs reach every verdict, and some of them only after a reset.
  expect verdicts.keys().sorted().join(" ")
    == "blocked blocked_later dwindled_later idle mistake passes_anchor pushes reached "
      + "reached_later stretched turns_at_anchor turns_at_part uncaptured"
  expect verdicts.values().all(count => count >= 20)
}

test "from far down, random rigs are raised for as many as 1000 hauls, as the model says" {
  set_time_limit(120s)
  var rng = random.new(5), verdicts = Map<Text, Int>()
  for _ in 0..6000 {
    (shallow, answer) = random_rig_to_raise(edit rng) else continue
    ground = shallow.heights[load]
    lowered =
      shallow.all_heights().map(height => if height <= ground { height - 9000.0 } else { height })
    var model = ModelRig {
      ..shallow,
      heights: lowered[..shallow.heights.size],
      posts: lowered[shallow.heights.size..],
    }

    if rng.below(2) == 0 { model.gap = 0.25 }
    for site in model.capture_sites() {
      verdicts.increment(compare_raise(model, answer, site, 9000.0))
    }
  }

  expect verdicts["endless_later"] >= 20
}

test "with a gap, random rigs are stopped, raised or refused as the model says" {
  set_time_limit(120s)
  var rng = random.new(4), verdicts = Map<Text, Int>(), endings = Map<Text, Int>()
  for _ in 0..60_000 {
    (bare, answer) = random_rig_to_raise(edit rng) else continue

    // Most rigs have no closing pair, so few of those are kept.
    has_pair = bare.neighbors().any(((lower, upper)) => answer.is_closing(lower, upper))
    if not has_pair and rng.below(20) > 0 { continue }
    model = ModelRig { ..bare, gap: [0.25, 0.75, 1.0, 1.5, 2.0, 3.0][rng.below(6)] }
    wanted = F64(1 + rng.below(60)) / 2.0
    verdict = compare_raise(model, answer, none, wanted)
    verdicts.increment(verdict)
    for site in model.capture_sites() {
      verdicts.increment(compare_raise(model, answer, site, wanted))
    }

    if not has_pair or verdict == "too_near" { continue }
    said = wording.first_reset(model, answer)
    endings.increment(["meet", "stop", "less"].filter(word => said.contains(word)).join("_"))
  }

  // The gap refuses some rigs, and stops some resets. Other parts meet first, or at the same time.
  for verdict in ["too_near", "cramped", "cramped_later", "reached_later", "dwindled_later"] {
    expect verdicts[verdict] >= 10
  }

  // A haul that ends at the gap may have the warning, or not.
  for words in ["stop", "stop_less", "meet_less", "meet_stop_less"] { expect endings[words] >= 10 }
}
