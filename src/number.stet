// Decimal numbers of any length, read and written without rounding.
import big { Integer }

// The number `digits` / 10^`places`.
pub data Number { digits: Integer, places: Size }

// This is wider than any float's, and stops a few bytes from spelling a number that fills memory.
const max_exponent = 400

pub fn power_of_ten(exponent: Size) -> Integer {
  claim result.value() == Int(10).power(exponent) and result.value() > 0

  proof powers_agree(exponent)
  Integer.from_int(10).pow(exponent)
}

proof fn powers_agree(exponent: Size) {
  claim big.power(10, exponent) == Int(10).power(exponent)

  if exponent > 0 { powers_agree(exponent - 1) }
}

pub fn quotient_rounded_up(dividend: Integer, divisor: Integer) -> Integer {
  require divisor.sign() > 0

  dividend.div_rounded(divisor, :ceiling) else panic("the divisor isn't zero")
}

pub fn larger(a: Integer, b: Integer) -> Integer {
  if a.compare(b) >= 0 { a } else { b }
}

pub fn smaller(a: Integer, b: Integer) -> Integer {
  if a.compare(b) <= 0 { a } else { b }
}

// Reads a number such as 12, -0.5, .25 or 1.5e-7.
pub fn Number.parse(text: Str) -> Number? {
  lowercase = text.lower_ascii()
  (mantissa, exponent_text) = lowercase.cut('e')
  exponent = if exponent_text is some(written) { try written.to_int() } else { 0 }
  if not (-max_exponent <= exponent <= max_exponent) { return none }

  (whole, after_point) = mantissa.cut('.')
  fraction = after_point else ""
  if not fraction.bytes.all(byte => byte.is_digit()) { return none }

  digits = try Integer.parse_decimal("{whole}{fraction}")
  places = fraction.size - exponent
  if places < 0 {
    return Number { digits: digits.mul(power_of_ten(-places)), places: 0 }
  }

  Number { digits, places }
}

// Returns this number as a count of units of 10^-`places`.
pub fn Number.units(self, places: Size) -> Integer {
  require places >= @places
  claim result.value() == @in_units(places)

  @digits.mul(power_of_ten(places - @places))
}

pub spec fn Number.in_units(self, places: Size) -> Int {
  opaque
  @digits.value() * Int(10).power(max(places - @places, 0))
}

// A finer unit holds a number exactly: the two fractions are equal.
pub proof fn Number.units_are_exact(self, places: Size) {
  require places >= @places

  claim @in_units(places) * Int(10).power(@places) == @digits.value() * Int(10).power(places)

  power_of_sum(10, places - @places, @places)
}

// Writes every place, as in "-0.0500".
pub fn Number.text(self) -> Text {
  claim if @places > 0 { result == with_point(@digits.value(), @places) }

  sign = if @digits.negative { "-" } else { "" }
  padded = @digits.abs().decimal().pad_start(@places + 1, '0')
  proof digits_are_chars(@digits.value().abs())
  point = padded.size - @places
  if @places == 0 { "{sign}{padded}" } else { "{sign}{padded[..point]}.{padded[point..]}" }
}

pub spec fn with_point(number: Int, places: Size) -> [u8] {
  opaque
  digits = zero_padded(number.abs(), places + 1)
  point = digits.size - places
  (if number < 0 { "-" } else { "" }) + digits[..point] + "." + digits[point..]
}

proof fn digits_are_chars(number: Int) {
  require number >= 0

  claim signed_decimal(number).char_count() == signed_decimal(number).size

  if number >= 10 { digits_are_chars(number / 10) }
}
