// Exact numbers, and how text and floats relate to them.

import decimal { Unbounded }

// `decimal.split` silently clamps an exponent to this.
const clamped_exponent = 1 << 56

const longest_int = "-9223372036854775808".size

// Reads text such as "-12.50" or "1e400" without rounding it.
pub fn read_decimal(text: Str) -> Unbounded? {
  if short_int(text) is some(int) { return Unbounded.of_int(int) }

  written = try decimal.split(text)
  number = try Unbounded.read(text)
  if written.exponent.abs() == clamped_exponent and number != Unbounded.of_int(0) { return none }

  // It may be printed with a larger exponent than was written, and has to be read back from that.
  (whole_digits, fraction_digits) = number.size()
  if max(whole_digits, fraction_digits) < clamped_exponent { number } else { none }
}

// Reads text that's no longer than an Int prints, so that long digits aren't scanned twice.
pub fn short_int(text: Str) -> Int? {
  if text.size <= longest_int { text.to_int() } else { none }
}

// Drops the fraction, by cutting the digits. Returns none if what's left doesn't fit in an Int.
pub fn whole_part(number: Unbounded) -> Int? {
  (whole_digits, fraction_digits) = number.size()
  if fraction_digits == 0 { return number.int() }
  if whole_digits == 0 { return 0 }

  spelling = "{number}"
  written = decimal.split(spelling) else panic("a decimal prints as a number")
  (digits, _) = written.significant()
  sign = if written.is_negative { "-" } else { "" }
  "{sign}{digits.first_bytes(whole_digits)}".to_int()
}

// Returns the number that a float stands for, or none for NaN or an infinity.
//
// That's the shortest decimal that reads back as the float, unless the float is equal to an Int.
// Without the exception, 2^60 would stand for 1152921504606847000, and that integer could become a
// float by way of a decimal without the loss being noticed.
pub fn decimal_of(float: F64) -> Unbounded? {
  if equal_int(float) is some(whole) { Unbounded.of_int(whole) } else { Unbounded.of_float(float) }
}

// Spells the number that a float stands for. Unlike "{float}", it keeps the sign of a zero.
pub fn spell_float(float: F64) -> Text {
  if float.bits() == (-0.0).bits() { return "-0" }
  if equal_int(float) is some(whole) { "{whole}" } else { "{float}" }
}

pub fn equal_int(float: F64) -> Int? {
  int = try float.to_int()
  if F64(int) == float { int } else { none }
}
