// Reads values from JSON and writes them back, without rounding any number.

import json
import ./numbers
import ./values { Value }
import ./specs/digits { holds_float }

// allow(may-not-terminate): it walks a parsed document, whose depth the parser has limited.
pub fn read(node: json.Node) -> Value fails json.Error {
  claim if succeeds { not holds_float(result) }

  match node.value() {
    :null => :null
    :bool(flag) => :bool(flag)
    :number(written) => number(written) else fail node.error("has an exponent that's too large")
    :text(text) => :text(text)
    :list(_) => {
      var items = List<Value>()
      for item in node.items() { items.push(read(item)) }
      :list(items)
    }
    :object(_) => {
      var fields = Map<Text, Value>()
      for member in node.entries() { fields[member.name] = read(member.value) }
      :record(fields)
    }
    :missing => fail node.error("is missing")
    :raw => fail node.error("is nested too deeply")
  }
}

// Never a float, since that would round the number before anything could grade the loss.
fn number(written: Str) -> Value? {
  claim if result is some(:int(int)) { parsed_int(written) == int }
  claim if result is some(value) and value is not :int(_) {
    value is :decimal(exact) and numbers.read_decimal(written) == exact
  }

  if written.to_int() is some(int) { return :int(int) }
  :decimal(try numbers.read_decimal(written))
}

// JSON has no way to write NaN or an infinity.
pub data NotFinite {}

pub NotFinite is Shown {
  fn text(self) -> Text { "JSON can't hold NaN or an infinity" }
}

pub fn write(value: Value, edit out: Text) fails NotFinite {
  match value {
    :null => out.add("null")
    :bool(flag) => out.add("{flag}")
    :int(int) => out.add_int(int)
    :float(float) if float.is_finite() => out.add(numbers.spell_float(float))
    :float(_) => fail NotFinite {}
    :decimal(exact) => out.add("{exact}")
    :text(text) => json.encode_to(text, edit out)
    :list(items) => {
      out.add("[")
      for index, item in items {
        if index > 0 { out.add(",") }
        write(item, edit out)
      }

      out.add("]")
    }
    :record(fields) => {
      out.add("\{")
      var separator = ""
      for name, field in fields {
        out.add("{separator}{json.quote(name)}:")
        write(field, edit out)
        separator = ","
      }

      out.add("}")
    }
  }
}
