// Reading and writing JSON.

import coerce { NotFinite, Type, Value, convert, from_json, to_json }
import json
import ./support/helpers { result_of, steps_of }

test "JSON is written back as it was read" {
  source = `{"a":[1,-2.5,true,null,"x\"\n"],"b\t":{},"c":[],"d":123456789012345678901234567891}`
  expect to_json(from_json(source)) == source
}

test "reading JSON isn't graded" {
  expect result_of("1.10", :text) == `"1.1" (exact)`
  expect result_of(`"\ud800"`, :text) == `"�" (exact)`
  expect result_of("-0.0", :float) == "0 (exact)"
}

test "a number in JSON isn't rounded before it's graded" {
  expect convert(from_json("9007199254740993.0"), :int, :exact).value == Value.int(9007199254740993)
  expect convert(from_json("3.0"), :int, :exact).value == Value.int(3)
  expect steps_of(from_json("3.00000000000000000001"), :int) == "decimal_to_int (lossy)"
  expect steps_of(from_json("18446744073709551617"), :float) == "decimal_to_float (lossy)"
}

test "JSON that can't be read faithfully is refused" {
  source = each("[1,", `{"a":1,"a":2}`, "1e99999999999999999999")
  expect from_json(source) fails json.Error { .. }
}

test "a number that could be read but not written back is refused" {
  source = each("10e72057594037927935", "1.5e-72057594037927935")
  expect from_json(source) fails json.Error { .. }
  expect steps_of(:text(source), :decimal) == "refused: this text can't be converted to decimal"
}

test "the caller sets how deep JSON may be" {
  deep = "[".repeat(150) + "7" + "]".repeat(150)
  expect from_json(deep) fails json.Error { .. }
  value = from_json(deep, json.Options { max_depth: 150 })
  expect convert(value, :int, :exact).reverse() == value
}

test "a float is written as the number that it stands for, if it is one" {
  expect to_json(:list([:float(0.1), :float(1152921504606846976.0)])) == "[0.1,1152921504606846976]"
  expect to_json(:list([:float(each(F64.nan(), F64.infinity()))])) fails NotFinite {}
}

test "NaN is accepted as a float, which then can't be written" {
  outcome = convert(from_json(`"NaN"`), Type.float.or_null(), :exact)
  expect outcome.value is :float(float) and float.is_nan()
  expect to_json(outcome.value) fails NotFinite {}
}
