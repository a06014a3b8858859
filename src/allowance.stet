// Works out when a haul uses up a length. A time is on the motion's scale, so in that time anything
// moves its speed times as far.
import big { Integer }
import ./linear
import ./ratio { Ratio }

// A length that a haul may use up, and how fast it does so. It's what a strand has to spare, or the
// lift that's still wanted.
pub data Allowance { length: Integer, speed: Integer }

// What's left of an allowance at a time, multiplied by `time.bottom`.
pub spec fn margin(allowance: Allowance, time: Ratio) -> Int {
  allowance.length.value() * time.bottom.value() - time.top.value() * allowance.speed.value()
}

// Returns -1, 0 or 1 as it's used up before that time, at it, or later if ever.
pub fn Allowance.compare(self, time: Ratio) -> Int {
  claim (result < 0) == (margin(self, time) < 0) and (result == 0) == (margin(self, time) == 0)

  @length.mul(time.bottom).compare(time.top.mul(@speed))
}

// Returns when the first of them is used up, or none if none ever is. The time is in its lowest
// terms, or a raise's numbers would grow even if its hauls were all alike.
pub fn soonest(allowances: [Allowance]) -> Ratio? {
  proved require every allowance in allowances { allowance.length.value() >= 0 }
  claim if result is some(time) {
    time.bottom.value() > 0
      and time.top.value() >= 0
      and (every allowance in allowances { margin(allowance, time) >= 0 })
      and any allowance in allowances { margin(allowance, time) == 0 }
  }

  first = allowances[try find_soonest(allowances)]
  common = linear.gcd(first.length, first.speed)
  Ratio(linear.quotient(first.length, common), linear.quotient(first.speed, common))
}

// How much longer one allowance lasts than another, multiplied by both their speeds.
spec fn lead(one: Allowance, other: Allowance) -> Int {
  one.length.value() * other.speed.value() - other.length.value() * one.speed.value()
}

fn find_soonest(allowances: [Allowance]) -> Size? {
  proved require every allowance in allowances { allowance.length.value() >= 0 }
  claim if result is some(best) {
    best < allowances.size
      and allowances[best].speed.value() > 0
      and every other in allowances { lead(other, allowances[best]) >= 0 }
  }

  var best = try allowances.find_where(allowance => allowance.speed.sign() > 0)
  var time = Ratio(allowances[best].length, allowances[best].speed)
  for index, allowance in allowances {
    invariant 0 <= best < allowances.size and allowances[best].speed.value() > 0
    invariant time.top == allowances[best].length and time.bottom == allowances[best].speed
    invariant every done in 0..index { lead(allowances[done], allowances[best]) >= 0 }

    if allowance.compare(time) < 0 {
      prove every done in 0..index { lead(allowances[done], allowance) >= 0 } by {
        sooner_still(allowances[done], allowances[best], allowance)
      }

      best = index
      time = Ratio(allowance.length, allowance.speed)
    }
  }

  best
}

// Returns the places of those that are used up at just that time.
pub fn used_up_at(allowances: [Allowance], time: Ratio) -> List<Size> {
  claim every index in result { index < allowances.size }
  claim every index in 0..allowances.size {
    result.has(index) == (margin(allowances[index], time) == 0)
  }

  var gone = List<Size>()
  for index, allowance in allowances {
    invariant every found in gone { found < index }

    if allowance.compare(time) == 0 { gone.push(index) }
  }

  gone
}

proof fn sooner_still(other: Allowance, best: Allowance, sooner: Allowance) {
  require other.length.value() >= 0, best.length.value() >= 0, sooner.length.value() >= 0
  require best.speed.value() > 0, lead(other, best) >= 0, lead(sooner, best) < 0
  claim sooner.speed.value() > 0 and lead(other, sooner) >= 0

  speed = other.speed.value()
  if speed > 0 {
    prove lead(other, sooner) * best.speed.value()
      == lead(other, best) * sooner.speed.value() - lead(sooner, best) * speed
  }
}
