// Reads a rig from its description. README.md gives the format.
import unicode
import ./rig {
  Capture, Efficiency, Extras, Number, Part, Places, Pulley, Rig, Role, Seat, Strand, Unit, Weight,
}

// A mistake that isn't on any one line, such as a missing load, has no line number.
pub data Mistake { line: Int?, message: Text }

// A place on a rope's way: a part that it's fastened to, or a pulley on that part.
data Stop { name: Text, part: Size, pulley: Pulley? }

// What the lines so far have said.
type Draft {
  line: Int = 0,
  title: Text? = none,
  parts: List<Part> = [],
  weight: Weight? = none,
  stops: Map<Text, Stop> = Map(),
  // The line that named each pulley that has no rope yet.
  empty_pulleys: Map<Text, Int> = Map(),
  ropes: Set<Text> = Set(),
  strands: List<Strand> = [],
  haul_strand: Size? = none,
  extras: Extras = Extras {},
}
  claim at_most_one(@parts, :load), at_most_one(@parts, :hauler)
  claim rig.is_threaded(@parts, @strands), rig.pulleys_differ(@strands)
  claim rig.hauler_holds(@parts, @strands, @haul_strand), rig.can_hang_slack(@parts, @extras.slack)
  claim rig.can_capture(@parts, @strands, @extras.slack, @extras.capture)
  claim if @extras.capture is some(capture) { @ropes.has(capture.rope) }
  claim if @haul_strand is some(held) { held < @strands.size }
  claim every name, stop in @stops { stop.name == name and is_named(stop) }
  claim every strand in @strands {
    if strand.entry is some(pulley) {
      @stops.has(pulley.name) and not @empty_pulleys.has(pulley.name)
    }
  }

spec fn is_named(stop: Stop) -> Bool {
  if stop.pulley is some(pulley) { pulley.name == stop.name }
}

spec fn at_most_one(parts: [Part], role: Role) -> Bool {
  every one in 0..parts.size {
    every other in 0..one { parts[one].role != role or parts[other].role != role }
  }
}

pub fn parse(text: Str) -> Rig {
  var draft = Draft {}
  for line in text.trim_prefix("\u{feff}").lines() {
    draft.line += 1
    if line.chars.any(c => breaks_line(c)) {
      fail draft.mistake(
        "there's an unusual line break in this line. End each line with LF or CR LF"
      )
    }

    draft.read_line(unicode.nfc(without_comment(line)))
  }

  draft.finish()
}

// A title runs to the end of its line, so that it can be "Ejercicio #3".
fn without_comment(line: Str) -> Str {
  if unicode.words(line).first() == "title" { line } else { line.cut('#').0 }
}

// Some editors begin a new line at these, and others don't. So after a `#`, there's no telling
// whether what follows was meant as more of the comment or as part of the rig.
fn breaks_line(c: Char) -> Bool {
  c is '\r' | '\u{b}' | '\u{c}' | '\u{85}' | '\u{2028}' | '\u{2029}'
}

fn Draft.mistake(self, take message: Text) -> Mistake { Mistake { line: @line, message } }

fn Draft.read_line(edit self, line: Str) {
  if line.chars.any(c => c != '\t' and c.is_unsafe_to_print()) {
    fail @mistake("there's a control character in this line")
  }

  words = unicode.words(line)
  keyword = words.first() else return
  match keyword {
    "title" => @read_title(words[1..].join(" "))
    "load" => @read_load(words[1..])
    "pulley" => @read_pulley(words[1..])
    "rope" => @read_rope(words[1..].join(" "))
    "slack" => @read_slack(words[1..].join(" "))
    "capture" => @read_capture(words[1..].join(" "))
    "raise" => @extras.lift = @read_length(:raise, @extras.lift, words[1..])
    "gap" => @extras.gap = @read_length(:gap, @extras.gap, words[1..])
    else => {
      role = Role.from_name(keyword) else fail @mistake(
        "a line begins with title, anchor, load, grip, block, hauler, pulley, rope, slack, "
          + "capture, raise or gap, not {keyword}"
      )
      [_, name, "at", height, "m"] = words else fail @mistake("write: {keyword} NAME at 2 m")
      @add_part(name, role, height)
    }
  }
}

fn Draft.read_title(edit self, title: Str) {
  if title.is_empty() { fail @mistake("write: title WORDS") }
  if @title is not none { fail @mistake("the rig already has a title") }
  @title = title
}

fn Draft.read_load(edit self, words: [Str]) {
  [name, digits, label, "at", height, "m"] =
    words else fail @mistake("write: load NAME 100 kg at 0 m")
  unit = Unit.all.first_where(unit => unit.label == label)
    else fail @mistake("a load is in kg or kN, not {label}")
  amount = @number(digits)
  if amount <= 0 { fail @mistake("a load has to be more than 0") }
  @add_part(name, :load, height)
  @weight = Weight { amount, unit }
}

// A line that gives the rig one length, with the words that its mistakes use.
table LengthLine | example: Str | verb: Str {
  raise          | "30"         | "lift"
  gap            | "0.6"        | "be"
}

fn Draft.read_length(self, line: LengthLine, earlier: Number?, words: [Str]) -> Number {
  claim if succeeds { result > 0 }

  [digits, "m"] = words else fail @mistake("write: {line.name} {line.example} m")
  if earlier is not none { fail @mistake("the rig already has a {line.name}") }
  length = @number(digits)
  if length <= 0 {
    fail @mistake("a {line.name} has to {line.verb} more than 0 m, not {digits} m")
  }

  length
}

fn Draft.add_part(edit self, name: Str, role: Role, height: Str) {
  if role is :load | :hauler and @parts.any(part => part.role == role) {
    fail @mistake("the rig already has a {role.name}")
  }

  @add_stop(Stop { name, part: @parts.size, pulley: none })
  @parts.push(Part { name, role, height: @number(height) })
}

fn Draft.read_pulley(edit self, words: [Str]) {
  usage = "write: pulley NAME 90% on PART"
  [name, percent, "on", carrier] = words else fail @mistake(usage)
  digits = percent.strip_suffix("%") else fail @mistake(usage)
  efficiency = Efficiency.of(@number(digits).units)
    else fail @mistake("an efficiency is more than 0% and at most 100%")
  mount = @stop(carrier)
  if mount.pulley is not none or @is_hauler(mount) {
    fail @mistake("a pulley goes on an anchor, a grip, a block or the load, not on {carrier}")
  }

  @add_stop(Stop { name, part: mount.part, pulley: Pulley { name, efficiency } })
  @empty_pulleys[name] = @line
}

// Splits "ROPE: A, B, C" into the rope's name and the two or more others.
fn split_way(text: Str) -> (Str, List<Str>)? {
  (label, some(way)) = text.cut(':') else return none
  rope = label.trim()
  names = way.split(',').map(name => name.trim())
  if names.size < 2 or not is_name(rope) or not names.all(name => is_name(name)) { return none }
  (rope, names)
}

// Reads a rope's name, which no other may then have, and the stops on its way.
fn Draft.read_way(edit self, keyword: Str, text: Str) -> (Text, List<Stop>) {
  claim if succeeds { not @has_capture_on(result.0) }

  (rope, names) = split_way(text) else fail @mistake("write: {keyword} NAME: FIRST, NEXT, LAST")
  if @ropes.has(rope) { fail @mistake("there's already a rope named {rope}") }
  @ropes.add(rope)
  (rope, names.map(name => @stop(name)))
}

fn Draft.read_rope(edit self, text: Str) {
  (rope, stops) = @read_way("rope", text)
  for at, stop in stops {
    invariant every known in stops { is_named(known) and @stops.has(known.name) }
    invariant if 0 < at < stops.size { @can_run(rope, stops[at - 1], stops[at]) }

    is_end = at == 0 or at == stops.size - 1
    if at > 0 { @add_strand(rope, stops[at - 1], stop) }
    if @is_hauler(stop) and not is_end { fail @mistake("{stop.name} has to hold a rope's end") }
    if stop.pulley is none { continue }
    if is_end {
      part = @parts[stop.part].name
      fail @mistake("a rope can't end in pulley {stop.name}. To tie it there, write {part}")
    }

    @thread(stops[at - 1], stop, stops[at + 1])
  }
}

fn Draft.read_slack(edit self, text: Str) {
  (rope, stops) = @read_way("slack", text)
  for stop in stops {
    if @is_hauler(stop) {
      fail @mistake("a slack rope can't list the hauler, {stop.name}")
    }

    if stop.pulley is not none {
      part = @parts[stop.part].name
      fail @mistake("a slack rope can't list pulley {stop.name}. If it passes there, write {part}")
    }
  }

  for at in 1..stops.size {
    (from, to) = (stops[at - 1], stops[at])
    @check_apart(from, to)
    @extras.slack.push(Strand { rope, from: from.part, to: to.part, entry: none })
  }
}

fn Draft.read_capture(edit self, text: Str) {
  some((rope, [source, end])) = split_way(text) else fail @mistake("write: capture ROPE: A, B")
  if @extras.capture is not none { fail @mistake("the rig already has a capture") }
  if not @ropes.has(rope) { fail @mistake("no earlier line names a rope {rope}") }
  (from, to) = (@stop(source), @stop(end))
  is_slack = @extras.slack.any(strand => strand.rope == rope)
  [strand] = strands_between(if is_slack { @extras.slack } else { @strands }, rope, from, to)
    else fail @mistake("{source} and {end} have to be the ends of exactly one strand of {rope}")
  if @parts[to.part].role is not :anchor {
    fail @mistake("a capture sits at an anchor or a pulley on one, not at {end}")
  }

  seat = if is_slack {
    slack_seat(@extras.slack, strand, to)
  } else {
    loaded_seat(@strands, strand, to)
  }

  @extras.capture = Capture { rope, source: from.part, source_name: source, anchor: to.part, seat }
}

// The capture is at that end of the strand.
fn loaded_seat(strands: [Strand], index: Size, end: Stop) -> Seat {
  if end.pulley is none { return :knot(index) }
  :pulley(index, if strands[index].to == end.part { index + 1 } else { index - 1 })
}

fn slack_seat(strands: [Strand], index: Size, end: Stop) -> Seat {
  strand = strands[index]
  is_listed_toward = strand.to == end.part
  if strands.get(if is_listed_toward { index - 1 } else { index + 1 }) is some(next)
      and next.rope == strand.rope {
    return :slack(index, if is_listed_toward { next.from } else { next.to })
  }

  :slack(index, none)
}

// Returns the places of a rope's strands that run between two stops, either way.
fn strands_between(strands: [Strand], rope: Str, one: Stop, other: Stop) -> List<Size> {
  claim every index in result {
    index < strands.size and rig.joins(strands[index], one.part, other.part)
  }

  claim every index in result {
    index < strands.size
      and strands[index].rope == rope
      and (runs(strands, index, one, other) or runs(strands, index, other, one))
  }

  var found = List<Size>()
  for index, strand in strands {
    if strand.rope != rope { continue }
    if runs(strands, index, one, other) or runs(strands, index, other, one) { found.push(index) }
  }

  found
}

fn runs(strands: [Strand], index: Size, from: Stop, to: Stop) -> Bool {
  strand = strands[index]
  exit = if strands.get(index + 1) is some(next) { next.entry } else { none }
  strand.from == from.part
    and strand.entry == from.pulley
    and strand.to == to.part
    and exit == to.pulley
}

fn Draft.check_apart(self, from: Stop, to: Stop) {
  if @height(from) == @height(to) {
    fail @mistake("{from.name} and {to.name} are at one height, so no rope can run between them")
  }
}

// A capture's rope has been read to its end, so no later strand can change what's next to it.
spec fn Draft.has_capture_on(self, rope: Str) -> Bool {
  @extras.capture is some(capture) and capture.rope == rope
}

spec fn Draft.has_reached(self, rope: Str, from: Stop, to: Stop) -> Bool {
  @strands.last() is some(last)
    and last.rope == rope
    and last.from == from.part
    and last.to == to.part
}

// A strand can only come out of the pulley that the last one ran into, and has to turn back.
spec fn Draft.can_run(self, rope: Str, from: Stop, to: Stop) -> Bool {
  if from.pulley is none { return true }
  last = @strands.last() else return false
  last.rope == rope
    and last.to == from.part
    and is_named(from)
    and @stops.has(from.name)
    and not @empty_pulleys.has(from.name)
    and (every strand in @strands { not rig.comes_out_of(strand, from.name) })
    and not is_between(@parts, last.from, from.part, to.part)
}

spec fn is_between(parts: [Part], one: Size, middle: Size, other: Size) -> Bool {
  (rig.is_above(parts, one, middle) and rig.is_above(parts, middle, other))
    or (rig.is_above(parts, other, middle) and rig.is_above(parts, middle, one))
}

fn Draft.add_strand(edit self, rope: Str, from: Stop, to: Stop) {
  proved require @can_run(rope, from, to), not @has_capture_on(rope)
  claim identical(@parts, old @parts), identical(@stops, old @stops)
  claim if succeeds { @has_reached(rope, from, to) }

  @check_apart(from, to)
  if @is_hauler(from) or @is_hauler(to) {
    if @haul_strand is not none { fail @mistake("the hauler can hold only one rope's end") }
    @haul_strand = @strands.size
  }

  @strands.push(Strand { rope, from: from.part, to: to.part, entry: from.pulley })
}

fn Draft.thread(edit self, before: Stop, pulley: Stop, after: Stop) {
  claim identical(@parts, old @parts),
    identical(@stops, old @stops),
    identical(@strands, old @strands)
  claim if succeeds { not is_between(@parts, before.part, pulley.part, after.part) }
  claim if succeeds { not @empty_pulleys.has(pulley.name) }
  claim if succeeds {
    every strand in @strands { not rig.comes_out_of(strand, pulley.name) }
  }

  if @empty_pulleys.swap_remove(pulley.name) is none {
    fail @mistake("pulley {pulley.name} already has a rope through it")
  }

  (low, high) = (min(@height(before), @height(after)), max(@height(before), @height(after)))
  if low < @height(pulley) < high {
    fail @mistake(
      "a rope turns back at a pulley, so {before.name} and {after.name} have to be both above or both below {pulley.name}"
    )
  }
}

fn is_name(word: Str) -> Bool {
  not word.is_empty() and not word.bytes.any(c => c is ' ' | ',' | ':')
}

fn Draft.add_stop(edit self, take stop: Stop) {
  proved require is_named(stop)

  if not is_name(stop.name) { fail @mistake("a name can't have a comma or a colon in it") }
  if @stops.has(stop.name) { fail @mistake("the name {stop.name} is already taken") }
  @stops[stop.name] = stop
}

fn Draft.stop(self, name: Str) -> Stop {
  claim if succeeds { is_named(result) and @stops.has(result.name) }

  @stops.get(name) else fail @mistake("no earlier line names a part or a pulley {name}")
}

fn Draft.height(self, stop: Stop) -> Number { @parts[stop.part].height }

fn Draft.is_hauler(self, stop: Stop) -> Bool { @parts[stop.part].role is :hauler }

// In Chile 1.000 is a thousand, and elsewhere 1,000 is. Neither may be taken for 1, so a third
// decimal place is refused even if it's 0.
fn Draft.number(self, word: Str) -> Number {
  digits = word.replace(",", ".")
  (whole, fraction) = digits.trim_prefix("-").cut('.')
  places = fraction else "0"
  if not is_digits(whole) or not is_digits(places) or places.size > 2 {
    fail @mistake("{word} isn't a number like 1200, 2.5 or 2,75, with at most two decimal places")
  }

  Number.read(digits) else fail @mistake("{word} is too large")
}

fn is_digits(text: Str) -> Bool { not text.is_empty() and text.bytes.all(c => c.is_digit()) }

fn Draft.finish(self) -> Rig {
  (some(load), some(weight)) = (@parts.find_where(part => part.role is :load), @weight)
    else fail Mistake { line: none, message: "the rig has no load" }
  hauler = @parts.find_where(part => part.role is :hauler)
    else fail Mistake { line: none, message: "the rig has no hauler" }
  haul_strand = @haul_strand else fail Mistake { line: none, message: "no rope ends at the hauler" }
  if @empty_pulleys.entry_list().min_by(entry => entry.value) is some(first) {
    fail Mistake { line: first.value, message: "no rope goes through pulley {first.key}" }
  }

  Rig(@title, @parts, @strands, Places { load, hauler, haul_strand }, weight, @extras)
}
