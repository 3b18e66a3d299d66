// Tries the grades of single values against answers that were worked out some other way.

import big
import coerce { Type, Value }
import ./support/helpers { exactly, result_of }

// The values in a group mean the same, and no two groups do. A group has a value of each kind that
// can hold its meaning.
fn groups() -> List<List<Value>> {
  [
    [:null],
    [:bool(false), :int(0), :float(0.0), :float(-0.0), exactly("0"), :text("0"), :text("-0.0")],
    [:bool(true), :int(1), :float(1.0), exactly("1"), :text("1"), :text(" +01 "), :text("10e-1")],
    [:int(-3), :float(-3.0), exactly("-3"), :text("-3"), :text("-3.")],
    [:float(0.1), exactly("0.1"), :text("0.1"), :text(".10")],
    [exactly("0.10000000000000000001"), :text("0.10000000000000000001")],
    [:float(3.5), exactly("3.5"), :text("3.5")],
    [:int(9007199254740993), exactly("9007199254740993"), :text("9007199254740993.0")],
    [:int(1 << 60), :float(1152921504606846976.0), exactly("{1 << 60}"), :text("{1 << 60}")],
    [:int(1152921504606847000), exactly("1152921504606847000"), :text("1152921504606847000")],
    [:int(Int.max_value()), exactly("9223372036854775807"), :text("9223372036854775807")],
    [exactly("9223372036854775809"), :text("9223372036854775809")],
    [:float(1e30), exactly("1e30"), :text("1e30"), :text("1" + "0".repeat(30))],
    [exactly("1e400"), :text("1e400")],
    [exactly("1e-400"), :text("1e-400")],
    [:float(F64.infinity()), :text("inf")],
    [:float(-F64.infinity()), :text("-Infinity")],
    [:text("seven")],
  ]
}

test "a value converts without loss just when the type can hold its meaning, and then keeps it" {
  target = each(Type.null, Type.bool, Type.int, Type.float, Type.decimal, Type.text)
  for group in groups() {
    holders = group.filter(value => value.kind().name == "{target}")
    for value in group {
      outcome = coerce.convert(value, target, :respelled) catch _ {
        expect holders.is_empty()
        continue
      }

      // Text has too many spellings to list, so it's converted back.
      if target is :text {
        expect outcome.grade() == :exact and outcome.reverse() == value
      } else {
        expect holders.has(outcome.value)
      }
    }
  }
}

test "any int survives as text, however it's spelled" (bits: u64, small: Int) {
  for int in [Int.wrap(bits), small] {
    expect coerce.convert(:text("{int}"), :int, :exact).value == Value.int(int)
    for text in [" {int}\n", int.zero_pad(40), "{int}.000", "{int}e0", "{int}.0e+0"] {
      outcome = coerce.convert(:text(text), :int, :lossy)
      expect outcome.value == Value.int(int) and outcome.grade() == :respelled
    }

    cut = coerce.convert(:text("{int}.99999999999999999999"), :int, :lossy)
    expect cut.value == Value.int(int) and cut.grade() == :lossy
  }
}

test "a long string of digits is that very integer, or is refused" (high: u32, low: u64) {
  digits = "{high}{low}"
  exact = big.Integer.parse_decimal(digits) else panic("these are digits")
  if exact.to_int() is some(int) {
    expect coerce.convert(:text(digits), :int, :respelled).value == Value.int(int)
  } else {
    expect coerce.convert(:text(digits), :int, :lossy) fails coerce.Refusal { .. }
  }
}

test "an int becomes a float without loss just when the two are equal" (bits: u64, zeros: u8) {
  int = Int.wrap(bits <<% u64(zeros % 16))
  for value in [Value.int(int), Value.text("{int}"), exactly("{int}")] {
    outcome = coerce.convert(value, :float, :lossy)
    expect outcome.value == Value.float(F64(int))
    is_equal = big.Integer.from_float(F64(int)) == big.Integer.from_int(int)
    expect (outcome.grade() != :lossy) == is_equal
  }
}

test "any float that converts exactly comes back bit for bit" (bits: u64, plain: F64) {
  for float in [F64.from_bits(bits), plain, plain.trunc(), -0.0] {
    for target in [Type.bool, Type.int, Type.decimal, Type.text] {
      outcome = coerce.convert(:float(float), target, :exact) catch _ {
        expect target is not :text
        continue
      }

      expect outcome.reverse() is some(:float(back))
        and (back.bits() == float.bits() or (back.is_nan() and float.is_nan()))
    }
  }
}

test "any decimal that's read is exact as text, and survives JSON" (whole: u16, fraction: u16) {
  for base in [0, 308, 1 << 31, 1 << 56] {
    for exponent in base - 9..=base + 9 {
      for digits in ["{whole}", "-{whole}00", "{whole}.{fraction}", "0.00{fraction}"] {
        for text in ["{digits}e{exponent}", "{digits}e{-exponent}"] {
          read = coerce.convert(:text(text), :decimal, :respelled) catch _ {
            expect base == 1 << 56 and exponent >= base - 7
            continue
          }

          expect coerce.convert(read.value, :text, :lossy).grade() == :exact
          back = coerce.from_json(coerce.to_json(read.value))
          expect coerce.convert(back, :decimal, :exact).value == read.value
        }
      }
    }
  }
}

// What a value becomes, or none if it's refused. No tolerance but the widest may accept it.
fn lossily(value: Value, target: Type) -> Value? {
  expect coerce.convert(value, target, :respelled) fails coerce.Refusal { .. }
  outcome = coerce.convert(value, target, :lossy) catch _ { return none }
  outcome.value
}

test "a lossy single value gives these answers" {
  for half in [Value.float(-3.5), :text("-3.5"), exactly("-3.5")] {
    expect lossily(half, :int) == Value.int(-3)
    expect lossily(half, :bool) is none
  }

  for seven in [Value.int(-7), :float(7.0), :text("07"), :text("7.0"), exactly("7")] {
    expect lossily(seven, :bool) == Value.bool(true)
    expect lossily(seven, :null) is none
  }

  expect lossily(:text("0.10000000000000000001"), :float) == Value.float(0.1)
  expect lossily(exactly("1e-400"), :float) == Value.float(0.0)
  expect lossily(exactly("1e400"), each(Type.float, Type.int)) is none
  expect lossily(:float(each(F64.nan(), F64.infinity())), each(Type.int, Type.decimal)) is none
}

test "a code that looks like a number is read as one, and a lossy int is never rounded" {
  expect result_of(`"12E3"`, :int) == "12000 (respelled)"
  expect result_of(`"1.000"`, :int) == "1 (respelled)"
  expect result_of("28.999999999999996", :int) == "28 (lossy)"
  expect lossily(:float(28.999999999999996), :int) == Value.int(28)
}

test "long digits are that very integer wherever they are, or are refused" (high: u16, low: u64) {
  digits = "{Int(high) % 9 + 1}{low / u64(Int(high) % 1000 + 1)}"
  exact = big.Integer.parse_decimal(digits) else panic("these are digits")
  for spelled in [digits, "{digits}.0", "{digits}.9", "{digits}0e-1"] {
    for written in [spelled, "\"{spelled}\""] {
      // The float beside them is converted too, but has no part in their route.
      number = coerce.from_json(written)
      value = Value.with_fields([("id", number), ("ids", :list([:float(2.0), :list([number])]))])
      target = Type.with_fields([("id", Type.int.or_null()), ("ids", :list(:int))])
      if exact.to_int() is not none {
        outcome = coerce.convert(value, target, :lossy)
        expect coerce.to_json(outcome.value) == "\{\"id\":{digits},\"ids\":[2,{digits}]}"
        expect outcome.steps.count(step => step.conversion.source == :float) == 1
      } else {
        expect coerce.convert(value, target, :lossy) fails coerce.Refusal {
          place: [:field("id")],
          ..,
        }
      }
    }
  }
}
