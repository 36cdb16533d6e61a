// Numbers with 18 decimals. A float would drop the low digits of a large count.

import big { Integer }
import ./triangle { Count }

pub const one = 1_000_000_000_000_000_000

pub data Amount { units: Count, decimals: Int } where 0 <= decimals < one

pub Amount is Ordered

// Rounds down, and returns none if the answer is too large.
pub fn Amount.quotient(top: Integer, bottom: Integer) -> Amount? {
  proved require top.value() >= 0, bottom.value() > 0

  claim (result is not none) == (top.value() * one / bottom.value() / one <= Int.max_value())
  claim if result is some(answer) { answer.digits() == top.value() * one / bottom.value() }

  division = top.mul_int(one).div_rem_floor(bottom) else never
  digits = try division.quotient.to_i128()
  Amount { units: try Int.of(digits / one), decimals: Int(digits % one) }
}

// Returns the nearest Int, with a half going up, or none if it's too large.
pub fn Amount.rounded(self) -> Int? {
  @units.checked_add(if 2 * @decimals >= one { 1 } else { 0 })
}

pub fn Amount.to_float(self) -> F64 {
  claim if @digits() <= one { is_near(result, @digits()) } by { cases @units == 0 }

  F64(@units) + F64(@decimals) / F64(one)
}

// The number without its decimal point.
pub spec fn Amount.digits(self) -> Int { @units * one + @decimals }

// Whether a float is from 0 to 1, and has these 18 decimals, apart from its own rounding.
pub spec fn is_near(part: F64, digits: Int) -> Bool {
  0.0 <= part <= 1.0
    and 0 <= digits <= one
    and (part * 1e18 - F64(digits)).abs() <= 1e-15 * F64(digits)
}

pub proof fn float_is_near_rounded(number: Amount, rounded: Count) {
  require number.rounded() == rounded, number.units >= 1

  claim (number.to_float() - F64(rounded)).abs() <= 0.5 + 1e-14 * F64(rounded)
}
