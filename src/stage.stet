// Follows a rig's parts through hauls and resets.
import big { Integer }
import ./allowance { Allowance, margin, soonest }
import ./gap { clearance }
import ./laws { at }
import ./motion { Motion }
import ./ratio { Ratio }
import ./rig { Lift, Rig, Strand, is_above }

// A moment between hauls and resets. Its lengths are in centimeters, multiplied by `scale` to keep
// them whole.
pub type Stage {
  pub readonly rig: read Rig,
  pub readonly motion: read Motion,
  pub readonly scale: Integer,
  // How far each part is above its starting height.
  pub readonly risen: List<Integer>,
  // The lift of each haul so far. A raise copies its stage for every haul, so these are shared.
  pub readonly hauls: Frozen<List<Integer>>,
  // The same as `all_strands`, and shared too.
  pub readonly strands: Frozen<List<Strand>>,
  // How near each strand's ends may come. These aren't multiplied by `scale`.
  clearances: List<Int>,
}
  claim @scale.value() > 0, @risen.size == @rig.parts.size
  claim total(@hauls) == at(@risen, @rig.load)
  claim @strands == rigged(@rig), @clearances.size == rigged(@rig).size
  claim every index, strand in rigged(@rig) {
    @clearances[index] == clearance(@rig, @motion, strand)
  }
  // No part has passed another, and no closing pair is within the gap. Parts move steadily from one
  // stage to the next, so that's true in between, too.
  claim every strand in rigged(@rig) { room(@rig, @scale, @risen, strand) >= 0 }
  claim every strand in rigged(@rig) { spare(@rig, @motion, @scale, @risen, strand) >= 0 }

// How fast a part's place rises. The hauler stays put while rope passes from hand to hand.
pub spec fn drift(rig: Rig, motion: Motion, part: Int) -> Int {
  if part == rig.hauler { 0 } else { laws.at(motion.speeds, part) }
}

// Parts can meet along any of these, whether it's loaded or slack.
pub spec fn rigged(rig: Rig) -> [Strand] { rig.strands + rig.slack_strands() }

spec fn total(lengths: [Integer]) -> Int { lengths.sum(length => length.value()) }

// How far a strand's upper end is above its lower end.
pub spec fn room(rig: Rig, scale: Integer, risen: [Integer], strand: Strand) -> Int {
  rise = height(rig, scale, risen, strand.to) - height(rig, scale, risen, strand.from)
  if is_above(rig.parts, strand.to, strand.from) { rise } else { -rise }
}

// How much of that room is more than its ends have to keep.
spec fn spare(rig: Rig, motion: Motion, scale: Integer, risen: [Integer], strand: Strand) -> Int {
  room(rig, scale, risen, strand) - clearance(rig, motion, strand) * scale.value()
}

spec fn height(rig: Rig, scale: Integer, risen: [Integer], part: Size) -> Int {
  if part >= rig.parts.size { return 0 }
  rig.parts[part].height.units * scale.value() + at(risen, part)
}

// Nothing has moved yet.
pub spec fn Stage.is_start(self) -> Bool {
  @scale.value() == 1 and every part in 0..@risen.size { at(@risen, part) == 0 }
}

// How far the load is below the lift wanted.
pub spec fn Stage.short_by(self, wanted: Lift) -> Int {
  wanted.units * @scale.value() - at(@risen, @rig.load)
}

pub spec fn Stage.lifts_a_centimeter(self, haul: Int) -> Bool { at(@hauls, haul) >= @scale.value() }

// Two parts have met, or a closing pair is just the gap apart.
pub spec fn Stage.has_meeting(self) -> Bool {
  any strand in rigged(@rig) { spare(@rig, @motion, @scale, @risen, strand) == 0 }
}

// Said of the parts themselves: no haul or reset leaves a closing pair nearer than the gap.
pub proof fn keeps_the_gap(stage: Stage, lower: Size, upper: Size) {
  require gap.is_closing_pair(stage.rig, stage.motion, lower, upper)
  claim height(stage.rig, stage.scale, stage.risen, upper)
      - height(stage.rig, stage.scale, stage.risen, lower)
    >= gap.width(stage.rig) * stage.scale.value()
}

// The loaded strands keep their places, and the slack ones follow.
pub fn all_strands(rig: Rig) -> List<Strand> {
  claim result == rigged(rig)

  rig.strands + rig.slack_strands()
}

pub fn place_speed(rig: Rig, motion: Motion, part: Size) -> Integer {
  if part == rig.hauler { Integer.from_int(0) } else { motion.speeds[part] }
}

pub fn Stage.new(rig: Rig, motion: Motion) -> Stage {
  proved require gap.starts_clear(rig, motion)
  claim result.is_start()

  risen = List.filled(rig.parts.size, Integer.from_int(0))
  strands = Frozen.of(all_strands(rig))
  clearances = gap.clearances(rig, motion, strands)
  Stage {
    rig,
    motion,
    scale: Integer.from_int(1),
    risen,
    hauls: Frozen.of([]),
    strands,
    clearances,
  }
}

pub fn Stage.lift(self) -> Integer { @risen[@rig.load] }

pub fn Stage.lift_left(self, wanted: Lift) -> Integer { @scale.mul_int(wanted.units).sub(@lift()) }

// Whether the last haul lifted less than a centimeter.
pub fn Stage.last_haul_is_tiny(self) -> Bool { @hauls[@hauls.size - 1].compare(@scale) < 0 }

pub fn Stage.in_meters(self, length: Integer) -> Ratio { Ratio(length, @scale.mul_int(100)) }

// Hauls until some strand has no length to spare, or the load has risen as far as is wanted.
pub fn Stage.haul(edit self, wanted: Lift) {
  proved require @short_by(wanted) >= 0
  claim @rig == old @rig, @hauls.size == old @hauls.size + 1
  claim @short_by(wanted) == 0 or (@short_by(wanted) > 0 and @has_meeting())
  claim every index in 0..old @hauls.size {
    if (old self).lifts_a_centimeter(index) { @lifts_a_centimeter(index) }
  }

  goal = Allowance { length: @lift_left(wanted), speed: @motion.lift(@rig) }
  allowances = @allowances() + [goal]
  time = soonest(allowances) else panic("the load rises")
  prove every index, strand in rigged(@rig) {
    @spare_after(time, strand) == margin(allowances[index], time)
  }

  proof load_drifts(@rig, @motion)
  spec left =
    @short_by(wanted) * time.bottom.value() - time.top.value() * drift(@rig, @motion, @rig.load)
  prove left == margin(allowances[allowances.size - 1], time)
  @advance(time)
}

// The load isn't the hauler, who stays put.
proof fn load_drifts(rig: Rig, motion: Motion) {
  claim drift(rig, motion, rig.load) == at(motion.speeds, rig.load)

  prove rig.parts[rig.load].role is :load
}

// How fast a strand gets shorter.
pub spec fn gain(rig: Rig, motion: Motion, strand: Strand) -> Int {
  faster = drift(rig, motion, strand.from) - drift(rig, motion, strand.to)
  if is_above(rig.parts, strand.to, strand.from) { faster } else { -faster }
}

// What a strand would have to spare after hauling for that time, multiplied by `time.bottom`.
spec fn Stage.spare_after(self, time: Ratio, strand: Strand) -> Int {
  spare(@rig, @motion, @scale, @risen, strand) * time.bottom.value()
    - time.top.value() * gain(@rig, @motion, strand)
}

// What each strand has to spare before its ends meet, or come to the gap.
pub fn Stage.allowances(self) -> List<Allowance> {
  claim result.size == rigged(@rig).size
  claim every index, strand in rigged(@rig) {
    result[index].length.value() == spare(@rig, @motion, @scale, @risen, strand)
      and result[index].speed.value() == gain(@rig, @motion, strand)
  }

  List.filled_by(@strands.size, index => @allowance(@strands[index], @clearances[index]))
}

// What a strand has to spare, if it has to keep that many centimeters.
pub fn Stage.allowance(self, strand: Strand, kept: Int) -> Allowance {
  claim result.length.value() == room(@rig, @scale, @risen, strand) - kept * @scale.value()
  claim result.speed.value() == gain(@rig, @motion, strand)

  (lower, upper) = @rig.ends(strand)
  Allowance {
    length: @spare_length(@risen, strand, kept),
    speed: place_speed(@rig, @motion, lower).sub(place_speed(@rig, @motion, upper)),
  }
}

fn Stage.advance(edit self, time: Ratio) {
  proved require time.bottom.value() > 0
  proved require every strand in rigged(@rig) { @spare_after(time, strand) >= 0 }
  claim @rig == old @rig, @hauls.size == old @hauls.size + 1
  claim @scale.value() == (old @scale).value() * time.bottom.value()
  claim every index in 0..old @hauls.size {
    at(@hauls, index) == at(old @hauls, index) * time.bottom.value()
  }

  // Every part moves at its own speed, for the same time.
  claim every part in 0..@risen.size {
    at(@risen, part)
      == at(old @risen, part) * time.bottom.value() + drift(@rig, @motion, part) * time.top.value()
  }

  claim every strand in rigged(@rig) {
    spare(@rig, @motion, @scale, @risen, strand) == (old self).spare_after(time, strand)
  }

  scale = @scale.mul(time.bottom)
  risen = List.filled_by(@risen.size, part => {
    @risen[part].mul(time.bottom).add(place_speed(@rig, @motion, part).mul(time.top))
  })

  prove every strand in rigged(@rig) {
    spare(@rig, @motion, scale, risen, strand) == @spare_after(time, strand)
  } by {
    prove room(@rig, scale, risen, strand)
      == room(@rig, @scale, @risen, strand) * time.bottom.value()
        - time.top.value() * gain(@rig, @motion, strand)
  }

  var hauls = scaled(@hauls, time.bottom)
  hauls.push(@motion.lift(@rig).mul(time.top))
  proof load_drifts(@rig, @motion)
  prove total(hauls)
    == total(@hauls) * time.bottom.value() + at(@motion.speeds, @rig.load) * time.top.value()
  prove total(hauls) == at(risen, @rig.load)
  @scale = scale
  @risen = risen
  @hauls = Frozen.of(hauls)
}

fn scaled(lengths: [Integer], factor: Integer) -> List<Integer> {
  claim result.size == lengths.size, total(result) == total(lengths) * factor.value()
  claim every index in 0..lengths.size { at(result, index) == at(lengths, index) * factor.value() }

  var larger = List<Integer>()
  for index, length in lengths {
    invariant larger.size == index, total(larger) == total(lengths[..index]) * factor.value()
    invariant every done in 0..index { at(larger, done) == at(lengths, done) * factor.value() }

    larger.push(length.mul(factor))
  }

  larger
}

// Takes those parts back to their starting heights. Returns false, and moves nothing, if that would
// leave a strand's ends level or swapped, or a closing pair no more than the gap apart, or change
// the length of one of the spans.
pub fn Stage.take_back(edit self, parts: [Size], spans: [List<Strand>]) -> Bool {
  proved require not parts.has(@rig.load)
  claim @rig == old @rig, @scale == old @scale, @hauls == old @hauls
  claim every part in 0..@risen.size {
    at(@risen, part) == if result and parts.has(part) { 0 } else { at(old @risen, part) }
  }

  claim if result { not @has_meeting() } else { @risen == old @risen }

  var risen = @risen
  for part in parts { risen[part] = Integer.from_int(0) }

  for index, strand in @strands {
    invariant every done in rigged(@rig)[..index] { spare(@rig, @motion, @scale, risen, done) > 0 }

    if @spare_length(risen, strand, @clearances[index]).sign() <= 0 { return false }
  }

  if spans.any(span => @span_length(risen, span) != @span_length(@risen, span)) { return false }
  @risen = risen
  true
}

fn Stage.span_length(self, risen: [Integer], span: [Strand]) -> Integer {
  var length = Integer.from_int(0)
  for strand in span { length = length.add(@spare_length(risen, strand, 0)) }

  length
}

// Measures a strand, less the centimeters that it has to keep. This is below 0 if its ends are too
// near, or have swapped.
fn Stage.spare_length(self, risen: [Integer], strand: Strand, kept: Int) -> Integer {
  claim result.value() == room(@rig, @scale, risen, strand) - kept * @scale.value()

  (lower, upper) = @rig.ends(strand)
  bottom = @scale.mul_int(@rig.parts[lower].height.units).add(risen[lower])
  length = @scale.mul_int(@rig.parts[upper].height.units).add(risen[upper]).sub(bottom)
  if kept == 0 { length } else { length.sub(@scale.mul_int(kept)) }
}
