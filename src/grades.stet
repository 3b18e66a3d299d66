// Grades a conversion by what it does to the actual value, and not by its types.

import decimal { Unbounded }
import ./conversions { Conversion, made_of }
import ./numbers
import ./values { Value }

// From best to worst.
pub type Grade =
  | exact      // Reversing it gives the original value.
  | respelled  // It means the same, but the way that it was written is gone.
  | lossy      // It no longer means the same.

pub fn Grade.is_within(self, tolerance: Grade) -> Bool {
  claim result == (self is :exact or tolerance is :lossy or self == tolerance)

  Int(self) <= Int(tolerance)
}

// The grade that any conversion should have, if it gave `after` for `before`.
pub spec fn deserved(conversion: Conversion, before: Value, after: Value) -> Grade {
  if conversion.inverse is some(inverse) and identical(made_of(inverse, after), some(before)) {
    return :exact
  }

  if meaning(before) is some(meant) and meaning(after) == meant { :respelled } else { :lossy }
}

// Grades a conversion of a single value, which gave `after` for `before`.
pub fn judge(conversion: Conversion, before: Value, after: Value) -> Grade {
  claim if before is not :list(_) | :record(_) and conversion is not :item_to_list | :list_to_item {
    result == deserved(conversion, before, after)
  }

  // meanings.stet proves this, apart from between text and a float.
  tested claim if result is :exact
      and conversion.source is not none
      and conversion.target is not none
      and conversion.apply(before) == after {
    meaning(before) is some(meant) and meaning(after) == meant
  }

  if conversion.inverse is some(inverse)
      and inverse.apply(after) is some(back)
      and is_same(back, before) {
    return :exact
  }

  if meaning(before) is some(meant) and meaning(after) == meant { :respelled } else { :lossy }
}

// Unlike `==`, this tells -0.0 from 0.0, and takes NaN to be itself.
fn is_same(a: Value, b: Value) -> Bool {
  match (a, b) {
    (:float(x), :float(y)) => x.bits() == y.bits() or (x.is_nan() and y.is_nan())
    else => a == b
  }
}

// What a value says, whatever its kind and its spelling. A flag says 1 or 0.
pub type Meaning = nothing | number(Unbounded) | infinity | negative_infinity | not_a_number

pub fn meaning(value: Value) -> Meaning? {
  match value {
    :null => :nothing
    :bool(flag) => flag_meaning(flag)
    :int(int) => :number(Unbounded.of_int(int))
    :float(float) => float_meaning(float)
    :decimal(number) => :number(number)
    :text(text) => text_meaning(text)
    :list(_) | :record(_) => none
  }
}

fn flag_meaning(flag: Bool) -> Meaning { :number(Unbounded.of_int(Int(flag))) }

fn float_meaning(float: F64) -> Meaning {
  if numbers.decimal_of(float) is some(number) { return :number(number) }
  if float.is_nan() { :not_a_number } else if float > 0.0 { :infinity } else { :negative_infinity }
}

fn text_meaning(text: Str) -> Meaning? {
  if numbers.read_decimal(text.trim()) is some(number) { return :number(number) }
  if conversions.read_flag(text) is some(flag) { return flag_meaning(flag) }
  if conversions.is_null_word(text) { return :nothing }
  float_meaning(try text.trim().to_inf_or_nan())
}
