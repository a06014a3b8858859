// Gives the program a model's rig, and compares what the two make of it. Only this file of the
// model calls the program.
import big { Integer }
import ../anchors
import ../handout
import ../ratio { Notation }
import ../refusal { Refusal }
import ../first_haul
import ../rig_file
import ../samples { handout_of }
import ../solver
import ./floats { near, places_where, to_float }
import ./hauling { Answer }
import ./holding { HeldRopes }
import ./raising
import ./rigs { CaptureSite, ModelRig, load }
import ./wording

// Returns the program's verdict on a rig, once it's been compared with the model's.
pub fn compare(model: ModelRig) -> Text {
  var heights = model.all_heights()
  if model.neighbors().any(((lower, upper)) => heights[lower] == heights[upper]) {
    expect rig_file.parse(model.describe()) fails _
    return "mistake"
  }

  rig = rig_file.parse(model.describe())
  solution = solver.solve(rig) catch reason {
    expect hauling.solve(model) is none
    expect reason == hauling.refusal(model)
    return "{reason}".cut('(').0
  }

  answer = hauling.solve(model) else panic("the model refuses\n{model.describe()}")
  pulled = solution.motion.rope_pulled(rig)
  expect_ratios(solution.motion.speeds, pulled, answer.speeds + model.posts.map(_ => 0.0))
  expect_ratios(solution.ideal.tensions, solution.ideal.weight, answer.ideal)
  expect_ratios(solution.real.tensions, solution.real.weight, answer.real)

  for anchor in 0..2 {
    up = answer.pull_on(anchor, 1.0, answer.real)
    down = answer.pull_on(anchor, -1.0, answer.real)
    found = anchors.load_on(rig, solution.real, anchor)
    expect_ratios([found.up, found.down], solution.real.weight, [up, down])
  }

  ending = first_haul.find(rig, solution.motion)
  meters = to_float(ending.time.top.mul(pulled), ending.time.bottom) / 100.0
  for part in load..model.heights.size { heights[part] += answer.speeds[part] * meters }
  for at, (lower, upper) in model.neighbors() {
    room = heights[upper] - heights[lower]
    expect if ending.strands.has(at) { near(room, 0.0) } else { room > 1e-9 }
  }

  for notation in Notation.all {
    page = handout_of(rig, notation)
    expect page.lower_ascii().count("safe") == 1
    expect_handout(page, wording.handout(model, answer), notation)
  }

  "solved"
}

// Returns how a working rig's raise ends, once the program has been compared with the model.
pub fn compare_raise(model: ModelRig, answer: Answer, capture: CaptureSite?, wanted: F64) -> Text {
  description = "raise {wanted} m\n{model.describe()}{capture?.describe() else ""}"
  var hold: HeldRopes? = none, expected = wording.handout(model, answer)
  if capture is some(site) {
    is_ambiguous = model.capture_sites().count(other => other.describe() == site.describe()) > 1
    if is_ambiguous or not model.is_anchor(site.seat()) {
      expect rig_file.parse(description) fails _
      return "mistake"
    }

    if holding.doubt(model, site) is some(doubt) {
      rig = rig_file.parse(description)
      expect handout_of(rig) fails Refusal(reason)
        and reason.explain(rig)
          == "slack rope {site.rope} passes n{site.source()} on its way to the capture, "
            + "and holding on such rope isn't solved."
      return doubt
    }

    if holding.drawn_through(answer, site) < 1e-9 {
      expect handout_of(rig_file.parse(description)) fails Refusal.capture_draws_nothing(_)
      return "idle"
    }

    held = holding.let_go(model, site)
    pushing = places_where(0, held.pieces.size, at => held.tensions[at] < -1e-9)
    if not pushing.is_empty() {
      expect handout_of(rig_file.parse(description)) fails Refusal.holding_pushes(named)
        and named == pushing
      return "pushes"
    }

    expected.add(wording.holding_section(model, answer, held))
    hold = held
  }

  too_near = hauling.stopped(model, answer, model.all_heights())
  if not too_near.is_empty() {
    expect handout_of(rig_file.parse(description)) fails Refusal.starts_within_gap(named, _)
      and named.sorted() == too_near.sorted()
    return "too_near"
  }

  tally = raising.hauls(model, answer, hold, wanted)
  expected.add(wording.raise_section(model, answer, hold, wanted, tally))
  for notation in Notation.all {
    expect_handout(handout_of(rig_file.parse(description), notation), expected, notation)
  }

  if tally.hauls > 1 { "{tally.why}_later" } else { tally.why }
}

fn expect_ratios(found: [Integer], unit: Integer, expected: [F64]) {
  expect found.size == expected.size
  for at, number in found { expect near(to_float(number, unit), expected[at]) }
}

fn expect_handout(page: Str, expected: Str, notation: Notation) {
  (_, some(body)) =
    page.trim_suffix(handout.notice).cut_text("Not to scale.") else panic("no sketch in\n{page}")
  (shown, wanted) = (words_of(body), words_of(expected))
  if shown.size != wanted.size { panic("the model says\n{expected}\nin place of\n{page}") }
  for at, word in shown {
    if not reads_as(word, wanted[at], notation) {
      panic("the model says {wanted[at]} in place of {word}, in\n{page}")
    }
  }
}

// A text's words, with each number as a word of its own, and without the lines under headings.
fn words_of(text: Str) -> List<Text> {
  spaced = text.replace(":", " : ").replace("%", " %")
  spaced.words().filter(word => not word.starts_with("--")).map(word => Text(word))
}

// A number has to be right to within NOTES.md's rounding, and any other word has to be the same.
fn reads_as(shown: Str, expected: Str, notation: Notation) -> Bool {
  exact = expected.to_float() else return shown == expected
  match notation {
    :decimals => shown.to_float() is some(number)
      and (number - exact).abs() <= min(0.005, exact.abs() * 0.05) + 1e-9
    :fractions => {
      (top, bottom) = shown.cut('/')
      (Integer.parse_decimal(top), Integer.parse_decimal(bottom else "1")) is (some(a), some(b))
        and near(to_float(a, b), exact)
    }
  }
}
