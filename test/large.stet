// Converts large, long and deep inputs, which would never finish if any work were quadratic in
// their size or exponential in their depth.

import coerce { Type, Value }
import json

fn check<E>(what: Str, is_right: fn() -> Bool fails E) fails E {
  started = Clock.monotonic()
  if not is_right() { panic("{what} went wrong") }
  Console.print("{what}: {(Clock.monotonic() - started).ms()} ms")
}

fn reverses(value: Value, target: Type, step_count: Int) -> Bool {
  outcome = coerce.convert(value, target, :exact)
  outcome.steps.size == step_count and outcome.reverse() == value
}

fn main() {
  rows = Value.list(List.filled_by(200_000, at => Value.with_fields([
    ("id", :text("{at}")),
    ("is_paid", :int(at % 2)),
    ("tags", :text("gift")),
  ])))
  row = Type.with_fields([("id", :int), ("is_paid", :bool), ("tags", :list(:text))])
  check("200,000 records", () => reverses(rows, :list(row), 600_000))

  digits = Value.text("123456789".repeat(1_000_000))
  check("nine million digits", () => reverses(digits, :one_of([:int, :float, :decimal]), 1))

  core = List.filled(100_000, "1").join(",")
  deep = coerce.from_json("[".repeat(10_000) + core + "]".repeat(10_000), json.Options {
    max_depth: 10_000,
  })

  check("10,000 levels", () => reverses(deep, :list(:list(:list(:bool))), 109_997))
}
