// The table of conversions, and what each one does to a value. Grading is in grades.stet.

import decimal { Unbounded }
import ./numbers
import ./values { Kind, Value }

// Where two routes are equally good and equally long, the one from earlier rows wins. An item of a
// list can be of any kind, which is written as none, and so can a default. The last two rows add a
// field to a record and take it out again, so `apply` makes nothing of a value by them.
pub table Conversion | source: Kind? | target: Kind? | inverse: Conversion? {
  text_to_null       | :text         | :null         | none
  text_to_bool       | :text         | :bool         | :bool_to_text
  text_to_int        | :text         | :int          | :int_to_text
  text_to_float      | :text         | :float        | :float_to_text
  text_to_decimal    | :text         | :decimal      | :decimal_to_text
  bool_to_text       | :bool         | :text         | :text_to_bool
  bool_to_int        | :bool         | :int          | :int_to_bool
  int_to_text        | :int          | :text         | :text_to_int
  int_to_bool        | :int          | :bool         | :bool_to_int
  int_to_float       | :int          | :float        | :float_to_int
  int_to_decimal     | :int          | :decimal      | :decimal_to_int
  float_to_text      | :float        | :text         | :text_to_float
  float_to_int       | :float        | :int          | :int_to_float
  float_to_decimal   | :float        | :decimal      | :decimal_to_float
  decimal_to_text    | :decimal      | :text         | :text_to_decimal
  decimal_to_int     | :decimal      | :int          | :int_to_decimal
  decimal_to_float   | :decimal      | :float        | :float_to_decimal
  item_to_list       | none          | :list         | :list_to_item
  list_to_item       | :list         | none          | :item_to_list
  missing_to_default | none          | none          | :default_to_missing
  default_to_missing | none          | none          | :missing_to_default
}

// Returns none if this conversion can make nothing of the value.
pub fn Conversion.apply(self, take value: Value) -> Value? {
  claim if result is not none and @source is some(kind) { (old value).kind() == kind }
  claim if result is some(after) and @target is some(kind) { after.kind() == kind }

  match (self, take value) {
    (:text_to_null, :text(text)) if is_null_word(text) => Value.null
    (:text_to_bool, :text(text)) => Value.bool(try read_flag(text))
    (:text_to_int, :text(text)) => Value.int(try text.trim().to_int())
    (:text_to_float, :text(text)) => Value.float(try read_float(text))
    (:text_to_decimal, :text(text)) => Value.decimal(try numbers.read_decimal(text.trim()))
    (:bool_to_text, :bool(flag)) => Value.text("{flag}")
    (:bool_to_int, :bool(flag)) => Value.int(Int(flag))
    (:int_to_text, :int(int)) => Value.text("{int}")
    (:int_to_bool, :int(int)) => Value.bool(int != 0)
    (:int_to_float, :int(int)) => Value.float(F64(int))
    (:int_to_decimal, :int(int)) => Value.decimal(Unbounded.of_int(int))
    (:float_to_text, :float(float)) => Value.text(numbers.spell_float(float))
    (:float_to_int, :float(float)) => Value.int(try float.to_int())
    (:float_to_decimal, :float(float)) => Value.decimal(try numbers.decimal_of(float))
    (:decimal_to_text, :decimal(number)) => Value.text("{number}")
    (:decimal_to_int, :decimal(number)) => Value.int(try numbers.whole_part(number))
    (:decimal_to_float, :decimal(number)) => Value.float(try number.float())
    (:item_to_list, item) => Value.list([item])
    (:list_to_item, :list(items)) if not items.is_empty() => items[0]
    else => none
  }
}

// What `apply` gives, for proofs. They'd otherwise have to allow for a list that can't be built.
pub spec fn made_of(conversion: Conversion, value: Value) -> Value? {
  match (conversion, value) {
    (:item_to_list, _) => Value.list([value])
    (:list_to_item, :list(items)) => items.first()
    else => conversion.apply(value)
  }
}

pub fn is_null_word(text: Str) -> Bool { text.trim().lower_ascii() is "" | "null" }

// "1" and "0" aren't here, since they reach a flag by way of an int.
pub fn read_flag(text: Str) -> Bool? {
  match text.trim().lower_ascii() {
    "true" | "t" | "yes" | "y" | "on" => true
    "false" | "f" | "no" | "n" | "off" => false
    else => none
  }
}

fn read_float(text: Str) -> F64? { text.trim().to_float() else text.trim().to_inf_or_nan() }
