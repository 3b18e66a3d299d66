fn number(text: Str) -> Unbounded { read_decimal(text) else panic("not a number") }

test "only plain decimal notation is read" {
  expect read_decimal(each("", " 1", "1,000", "0x10", "1_0", "inf", "1e", "-", ".")) is none
}

test "an exponent that can't be kept is refused, and not clamped" {
  expect read_decimal(each("1e99999999999999999999", "1e-99999999999999999999")) is none
  expect read_decimal("0e99999999999999999999") == Unbounded.of_int(0)
}

test "the whole part is cut from the digits" {
  expect whole_part(number("3.9")) == 3
  expect whole_part(number("-3.9")) == -3
  expect whole_part(number("-0.09")) == 0
  expect whole_part(number("12e3")) == 12_000
  expect whole_part(number("100.5")) == 100
  expect whole_part(number("1e-999999999999")) == 0
  expect whole_part(number("9223372036854775807.9")) == Int.max_value()
  expect whole_part(number("-9223372036854775808.9")) == Int.min_value()
}

test "a whole part that's too large is refused" {
  text = each("9223372036854775808", "-9223372036854775809.5", "1e999999999999")
  expect whole_part(number(text)) is none
}

test "a float stands for its shortest decimal, unless it's equal to an Int" {
  expect decimal_of(0.1) == number("0.1")
  expect decimal_of(6.022e23) == number("6.022e23")
  expect decimal_of(1152921504606846976.0) == number("1152921504606846976")
  expect decimal_of(each(F64.nan(), F64.infinity())) is none
}

test "a float's spelling is the number that it stands for, and reads back" (bits: u64, plain: F64) {
  for float in [F64.from_bits(bits), plain, -0.0] {
    expect read_decimal(spell_float(float)) == decimal_of(float)
    if float.is_finite() { expect spell_float(float).to_float()?.bits() == float.bits() }
  }
}
