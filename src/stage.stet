// Follows a rig's parts through hauls and resets.
import big { Integer }
import ./linear
import ./motion { Motion }
import ./ratio { Ratio }
import ./reset { Closing }
import ./rig { Lift, Rig, Strand }

// A moment between hauls and resets. Its lengths are in centimeters, multiplied by `scale` to keep
// them whole.
pub type Stage {
  pub readonly rig: read Rig,
  pub readonly scale: Integer,
  // How far each part is above its starting height.
  pub readonly risen: List<Integer>,
  // The lift of each haul so far.
  pub readonly hauls: List<Integer>,
}

pub fn Stage.new(rig: Rig) -> Stage {
  risen = List.filled(rig.parts.size, Integer.from_int(0))
  Stage { rig, scale: Integer.from_int(1), risen, hauls: [] }
}

pub fn Stage.lift(self) -> Integer { @risen[@rig.load] }

pub fn Stage.lift_left(self, wanted: Lift) -> Integer { @scale.mul_int(wanted.units).sub(@lift()) }

pub fn Stage.in_meters(self, length: Integer) -> Ratio { Ratio(length, @scale.mul_int(100)) }

// Hauls until some strand has no length left, or the load has risen as far as is wanted.
pub fn Stage.haul(edit self, motion: Motion, wanted: Lift) {
  var closings = reset.all_strands(@rig).map(strand => @closing(motion, strand))
  closings.push(Closing { length: @lift_left(wanted), speed: motion.lift(@rig) })
  soonest = reset.find_soonest(closings) else panic("the load rises")
  @advance(motion, in_lowest_terms(closings[soonest]))
}

fn Stage.closing(self, motion: Motion, strand: Strand) -> Closing {
  speed = reset.closing(@rig, motion, strand).speed
  Closing { length: length_of(@rig, @scale, @risen, strand), speed }
}

// Without this, the scale would grow at every haul, even if they were all alike.
fn in_lowest_terms(time: Closing) -> Closing {
  common = linear.gcd(time.length, time.speed)
  Closing {
    length: linear.quotient(time.length, common),
    speed: linear.quotient(time.speed, common),
  }
}

fn Stage.advance(edit self, motion: Motion, time: Closing) {
  risen = List.filled_by(@risen.size, part => {
    @risen[part].mul(time.speed).add(reset.place_speed(@rig, motion, part).mul(time.length))
  })

  var hauls = @hauls.map(lift => lift.mul(time.speed))
  hauls.push(motion.lift(@rig).mul(time.length))
  @scale = @scale.mul(time.speed)
  @risen = risen
  @hauls = hauls
}

// Takes those parts back to their starting heights. Returns false, and moves nothing, if that would
// leave a strand's ends level or swapped, or change the length of one of the spans.
pub fn Stage.take_back(edit self, parts: [Size], spans: [List<Strand>]) -> Bool {
  var risen = @risen
  for part in parts { risen[part] = Integer.from_int(0) }

  if reset.all_strands(@rig).any(strand => length_of(@rig, @scale, risen, strand).sign() <= 0) {
    return false
  }

  if spans.any(span => @span_length(risen, span) != @span_length(@risen, span)) { return false }
  @risen = risen
  true
}

fn Stage.span_length(self, risen: [Integer], span: [Strand]) -> Integer {
  var total = Integer.from_int(0)
  for strand in span { total = total.add(length_of(@rig, @scale, risen, strand)) }

  total
}

// This is below 0 if the strand's ends have swapped.
fn length_of(rig: Rig, scale: Integer, risen: [Integer], strand: Strand) -> Integer {
  start = scale.mul_int(rig.parts[strand.from].height.units).add(risen[strand.from])
  end = scale.mul_int(rig.parts[strand.to].height.units).add(risen[strand.to])
  end.sub(start).mul_int(rig.direction(strand))
}
