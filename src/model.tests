// Compares the program with a plain model, on small rigs that are threaded at random. Both the
// solver's numbers and the handout's words have to agree with it. The model is in model/, and has
// to go on sharing no code with the program, or one slip would change both.
import random
import ./model/comparing { compare, compare_raise }
import ./model/floats { near }
import ./model/hauling
import ./model/random_rigs { add_slack, random_rig, random_rig_to_raise }
import ./model/rigs { ModelRig, load }
import ./model/wording

test "random rigs are solved or refused as the model says" {
  set_time_limit(120s)
  var rng = random.new(1), verdicts = Map<Text, Int>(), pages = List<Text>()
  for _ in 0..20_000 {
    model = random_rig(edit rng)
    verdicts.increment(compare(model))
    if hauling.solve(model) is some(answer) { pages.push(wording.handout(model, answer)) }
  }

  // The rigs reach every verdict.
  expect verdicts.keys().sorted().join(" ")
    == "collapses jams load_stays locked mistake not_taut pushes rivals solved"
  expect verdicts["solved"] >= 1000

  // They reach the handout's rarer lines too, and meetings at the same moment.
  for words in ["n0 up", "n0 down", "unused", " meet ", "No rope runs", "n4 no", "n4 down"] {
    expect pages.any(page => page.contains(words))
  }

  expect pages.any(page => page.count(" meets ") > 1)
}

// The model's forces, speeds and refusals never look at a slack rope.
test "slack ropes end a haul at their first meeting, and change nothing else" {
  set_time_limit(120s)
  var rng = random.new(2), verdicts = Map<Text, Int>(), shortened = 0, tied = 0
  for _ in 0..20_000 {
    bare = random_rig(edit rng)
    var model = copy bare
    add_slack(edit model, edit rng)
    verdict = compare(model)
    verdicts.increment(verdict)
    if verdict != "solved" { continue }

    answer = hauling.solve(bare) else panic("the model solved it with its slack ropes")
    if not near(hauling.ending(model, answer).0, hauling.ending(bare, answer).0) {
      shortened += 1
    } else if wording.first_reset(model, answer) != wording.first_reset(bare, answer) {
      tied += 1
    }
  }

  // The rigs reach every verdict, and slack ropes that meet before loaded ones or with them.
  expect verdicts.keys().sorted().join(" ")
    == "collapses jams load_stays locked mistake not_taut pushes rivals solved"
  expect shortened >= 100 and tied >= 20
}

test "with a capture at any place or none, random rigs are held and raised as the model says" {
  set_time_limit(120s)
  var rng = random.new(3), verdicts = Map<Text, Int>()
  for _ in 0..40_000 {
    (model, answer) = random_rig_to_raise(edit rng) else continue
    wanted = F64(1 + rng.below(60)) / 2.0
    verdicts.increment(compare_raise(model, answer, none, wanted))
    for site in model.capture_sites() {
      verdicts.increment(compare_raise(model, answer, site, wanted))
    }
  }

  // The rigs reach every verdict, and some of them only after a reset.
  expect verdicts.keys().sorted().join(" ")
    == "blocked blocked_later dwindled_later idle mistake passes_anchor pushes reached "
      + "reached_later stretched turns_at_anchor turns_at_part uncaptured"
  expect verdicts.values().all(count => count >= 20)
}

test "from far down, random rigs are raised for as many as 1000 hauls, as the model says" {
  set_time_limit(120s)
  var rng = random.new(5), verdicts = Map<Text, Int>()
  for _ in 0..6000 {
    (shallow, answer) = random_rig_to_raise(edit rng) else continue
    ground = shallow.heights[load]
    lowered =
      shallow.all_heights().map(height => if height <= ground { height - 9000.0 } else { height })
    var model = ModelRig {
      ..shallow,
      heights: lowered[..shallow.heights.size],
      posts: lowered[shallow.heights.size..],
    }

    if rng.below(2) == 0 { model.gap = 0.25 }
    for site in model.capture_sites() {
      verdicts.increment(compare_raise(model, answer, site, 9000.0))
    }
  }

  expect verdicts["endless_later"] >= 20
}

test "with a gap, random rigs are stopped, raised or refused as the model says" {
  set_time_limit(120s)
  var rng = random.new(4), verdicts = Map<Text, Int>(), endings = Map<Text, Int>()
  for _ in 0..60_000 {
    (bare, answer) = random_rig_to_raise(edit rng) else continue

    // Most rigs have no closing pair, so few of those are kept.
    has_pair = bare.neighbors().any(((lower, upper)) => answer.is_closing(lower, upper))
    if not has_pair and rng.below(20) > 0 { continue }
    model = ModelRig { ..bare, gap: [0.25, 0.75, 1.0, 1.5, 2.0, 3.0][rng.below(6)] }
    wanted = F64(1 + rng.below(60)) / 2.0
    verdict = compare_raise(model, answer, none, wanted)
    verdicts.increment(verdict)
    for site in model.capture_sites() {
      verdicts.increment(compare_raise(model, answer, site, wanted))
    }

    if not has_pair or verdict == "too_near" { continue }
    said = wording.first_reset(model, answer)
    endings.increment(["meet", "stop", "less"].filter(word => said.contains(word)).join("_"))
  }

  // The gap refuses some rigs, and stops some resets. Other parts meet first, or at the same time.
  for verdict in ["too_near", "cramped", "cramped_later", "reached_later", "dwindled_later"] {
    expect verdicts[verdict] >= 10
  }

  // A haul that ends at the gap may have the warning, or not.
  for words in ["stop", "stop_less", "meet_less", "meet_stop_less"] { expect endings[words] >= 10 }
}
