// Turns exact ratios into text. Nothing is rounded before it gets here.
import big { Integer }
import ./linear
import ./rig { Number }

pub type Notation = decimals | fractions

pub data Ratio { top: Integer, bottom: Integer } where not bottom.is_zero()

pub spec fn Ratio.equals(self, top: Int, bottom: Int) -> Bool {
  bottom != 0 and @top.value() * bottom == top * @bottom.value()
}

pub fn Ratio.new(take top: Integer, take bottom: Integer) -> Ratio { Ratio { top, bottom } }

pub fn Ratio.of_number(number: Number) -> Ratio {
  Ratio(Integer.from_int(number.units), Integer.from_int(100))
}

pub fn Ratio.plus(self, other: Ratio) -> Ratio {
  Ratio(@top.mul(other.bottom).add(other.top.mul(@bottom)), @bottom.mul(other.bottom))
}

pub fn Ratio.minus(self, other: Ratio) -> Ratio { @plus(Ratio(other.top.neg(), other.bottom)) }

pub fn Ratio.times(self, other: Ratio) -> Ratio {
  Ratio(@top.mul(other.top), @bottom.mul(other.bottom))
}

pub fn Ratio.show(self, notation: Notation) -> Text {
  sign = if @top.sign() * @bottom.sign() < 0 { "-" } else { "" }
  (top, bottom) = (@top.abs(), @bottom.abs())
  match notation {
    :decimals => "{sign}{decimal(top, bottom)}"
    :fractions => "{sign}{fraction(top, bottom)}"
  }
}

fn fraction(top: Integer, bottom: Integer) -> Text {
  common = linear.gcd(top, bottom)
  whole = linear.quotient(top, common)
  if common == bottom { "{whole}" } else { "{whole}/{linear.quotient(bottom, common)}" }
}

// Rounds to two places, or to two significant digits if that's finer, so that a small number never
// reads as 0. Only an exact number drops its trailing zeros.
fn decimal(top: Integer, bottom: Integer) -> Text {
  if top.is_zero() { return "0" }
  var places = 2, scaled = top.mul_int(100)
  least = bottom.mul_int(10)
  while scaled.compare(least) < 0 {
    places += 1
    scaled = scaled.mul_int(10)
  }

  rounded = scaled.div_rounded(bottom, :half_up) else panic("a ratio's bottom is never 0")
  digits = rounded.decimal().pad_start(places + 1, '0')
  text = "{digits[..digits.size - places]}.{digits[digits.size - places..]}"
  if rounded.mul(bottom) == scaled { text.without_trailing_zeros() } else { text }
}
