// A number as it's written in a formula's text, and its value in any number type.

import big { Integer }
import ./arithmetic { Arithmetic }
import ./fraction { Fraction }

// Its exact value is `digits` times 10^scale. They have no zero at either end, so 0 has none.
pub type Numeral { pub readonly text: Str, digits: Text, scale: Int }

const decimal = ascii_set("0123456789")

// This is for exact numbers, where a few bytes such as 1e999999999 could fill the memory.
pub const max_digits = 100_000

// No text has enough digits to make up for a larger exponent, so those are all alike.
const farthest_exponent = 1 << 60

// Returns the longest number that the text begins with, if it begins with one. It has no sign.
pub fn Numeral.at_start_of(text: Str) -> Numeral? {
  point = text.skip(0, decimal)
  fraction = if text.get(point) == '.' { point + 1 } else { point }
  end = text.skip(fraction, decimal)
  all = text[..point] + text[fraction..end]
  if all.is_empty() { return none }

  (exponent, size) = exponent_at(text, end) else (0, end)
  first = all.skip(0, "0")
  last = all.bytes.find_last_where(digit => digit != '0')
    else return Numeral { text: text[..size], digits: "", scale: 0 }
  Numeral { text: text[..size], digits: all[first..=last], scale: exponent + point - (last + 1) }
}

// Returns the value of an exponent such as e+3, and where it ends.
fn exponent_at(text: Str, at: Size) -> (Int, Size)? {
  if text.get(at) is not 'e' | 'E' { return none }
  start = if text.get(at + 1) is '+' | '-' { at + 2 } else { at + 1 }
  end = text.skip(start, decimal)
  if end == start { return none }
  size = min(text[start..end].to_int() else farthest_exponent, farthest_exponent)
  (if text[at + 1] == '-' { -size } else { size }, end)
}

pub fn Numeral.is_whole(self) -> Bool { @scale >= 0 }

// Returns how many digits it has when it's written with no exponent and no needless zeros.
pub fn Numeral.full_size(self) -> Int {
  if @is_whole() { @digits.size + @scale } else { max(@digits.size, -@scale) }
}

// Returns none unless it's a whole number that fits.
pub fn Numeral.to_int(self) -> Int? {
  if @digits.is_empty() { return 0 }
  (try @digits.to_int()).checked_mul(try Int(10).checked_pow(try Size.of(@scale)))
}

// Returns the nearest float, or the exact value in any other type, or none if there's no such
// number. An exact value also can't have a `full_size` above `max_digits`.
pub fn Numeral.value<N: Arithmetic>(self) -> N? {
  if N.is_float { return N.from_native_float(try @text.to_float()) }
  if @to_int() is some(small) { return N.from_int(small) }

  if @full_size() > max_digits { return none }
  digits = Integer.parse_decimal(@digits, @digits.size) else panic("they're all digits")
  ten = Integer.from_int(10)

  // It's put in lowest terms, since a type may be able to divide by 5 and not by 10.
  exact = Fraction.of(digits.mul(ten.pow(max(@scale, 0))), ten.pow(max(-@scale, 0)))
    else panic("a power of ten isn't zero")
  top = N.from_big_count(exact.numerator.magnitude)
  bottom = N.from_big_count(exact.denominator.magnitude)
  if top.is_overflowed_sum() or bottom.is_overflowed_sum() { return none }
  if @is_whole() { top } else { top.divided_by(bottom) }
}
