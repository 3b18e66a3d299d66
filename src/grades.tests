import /tests/support/helpers { exactly }

fn grade_of(conversion: Conversion, value: Value) -> Grade? {
  judge(conversion, value, try conversion.apply(value))
}

test "a float becomes a whole number exactly only if it is one" {
  expect grade_of(:float_to_int, :float(3.0)) == :exact
  expect grade_of(:float_to_int, :float(3.5)) == :lossy
  expect grade_of(:float_to_int, :float(-0.0)) == :respelled
  expect grade_of(:float_to_int, :float(5e-324)) == :lossy
}

test "a large integer is exact as a float only if a float can hold it" {
  expect grade_of(:int_to_float, :int(each(1 << 53, 1 << 60, Int.min_value()))) == :exact
  expect grade_of(:int_to_float, :int(each((1 << 53) + 1, Int.max_value()))) == :lossy

  // This is how the float 2^60 prints, but it's 24 more than that.
  expect grade_of(:int_to_float, :int(1152921504606847000)) == :lossy
  expect grade_of(:text_to_float, :text("1152921504606847000")) == :lossy
  expect grade_of(:decimal_to_float, exactly("1152921504606847000")) == :lossy
}

test "digits are respelled if they'd be written another way" {
  expect grade_of(:text_to_int, :text(each("7", "-7", "0"))) == :exact
  expect grade_of(:text_to_int, :text(each("007", "+7", " 7", "-0"))) == :respelled
}

test "text becomes a float without loss if the float stands for the same number" {
  expect grade_of(:text_to_float, :text(each("0.1", "-0", "NaN", "-Infinity"))) == :exact
  expect grade_of(:text_to_float, :text(each("0.10", "1e3", "nan", "inf", "-inf"))) == :respelled
  too_fine = each("0.10000000000000000001", "1e-400", "1e-99999999999999999999")
  expect grade_of(:text_to_float, :text(too_fine)) == :lossy
}

test "only 0 and 1 are flags without loss" {
  expect grade_of(:int_to_bool, :int(each(0, 1))) == :exact
  expect grade_of(:int_to_bool, :int(each(2, -1))) == :lossy
}

test "other words for a flag or for null are respellings" {
  expect grade_of(:text_to_bool, :text(each("true", "false"))) == :exact
  expect grade_of(:text_to_bool, :text(each("TRUE", "yes", "off"))) == :respelled
  expect grade_of(:text_to_null, :text(each("", " ", "null", "NULL"))) == :respelled
}

test "any float becomes text exactly" (bits: u64) {
  for float in [F64.from_bits(bits), -0.0, F64.nan(), F64.infinity()] {
    expect grade_of(:float_to_text, :float(float)) == :exact
  }
}

test "a float and its exact text mean the same" (bits: u64, plain: F64) {
  for float in [F64.from_bits(bits), plain, plain.trunc(), -0.0, F64.nan(), -F64.infinity()] {
    text = Conversion.float_to_text.apply(:float(float)) else panic("any float can be text")
    expect grade_of(:text_to_float, text) == :exact
    expect meaning(text) is not none and meaning(text) == meaning(:float(float))
  }
}

// The proofs take `meaning` as given, so this ties it to the numbers themselves.
test "two ints or two floats only mean the same if they're equal" (a: Int, b: Int, bits: u64) {
  large = Int.wrap(bits)
  for (x, y) in [(a, b), (large, large +% 1), (large, 0 -% large), (large, large / 10)] {
    expect (meaning(:int(x)) == meaning(:int(y))) == (x == y)
    expect (meaning(:text("{x}.0")) == meaning(:int(y))) == (x == y)
  }

  float = F64.from_bits(bits)
  for other in [F64.from_bits(bits +% 1), -float] {
    is_equal = float == other or (float.is_nan() and other.is_nan())
    expect (meaning(:float(float)) == meaning(:float(other))) == is_equal
  }
}
