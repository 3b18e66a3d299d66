test "each inverse goes the other way, and has the conversion as its own inverse" {
  conversion = each(Conversion.all)
  inverse = conversion.inverse else return
  expect inverse.source == conversion.target and inverse.target == conversion.source
  expect inverse.inverse == conversion
}

test "a conversion's name gives its kinds" {
  conversion = each(Conversion.all)
  source = conversion.source?.name else "item"
  target = conversion.target?.name else "item"
  if conversion is :missing_to_default | :default_to_missing {
    expect conversion.source is none and conversion.target is none
  } else {
    expect conversion.name == "{source}_to_{target}"
  }
}

test "words for flags are read in any case, with space around them" {
  yes = each("true", "T", " Yes ", "y", "ON")
  no = each("FALSE", "f", "no\n", "N", "off")
  expect Conversion.text_to_bool.apply(:text(yes)) == Value.bool(true)
  expect Conversion.text_to_bool.apply(:text(no)) == Value.bool(false)
}

test "a fraction is dropped toward zero" {
  expect Conversion.float_to_int.apply(:float(3.9)) == Value.int(3)
  expect Conversion.float_to_int.apply(:float(-3.9)) == Value.int(-3)
}

test "a conversion makes nothing of a value that has no counterpart" {
  expect Conversion.text_to_bool.apply(:text(each("", "maybe", "truee"))) is none
  expect Conversion.text_to_null.apply(:text("0")) is none
  expect Conversion.text_to_int.apply(:text(each("", "3.0", "9223372036854775808"))) is none
  expect Conversion.text_to_float.apply(:text("1e400")) is none
  expect Conversion.float_to_int.apply(:float(each(F64.nan(), 9223372036854775808.0))) is none
  expect Conversion.list_to_item.apply(:list([])) is none
  expect Conversion.int_to_text.apply(:bool(true)) is none
}
