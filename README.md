# coerce

Data from other systems arrives with numbers as text, flags as digits and single items where lists
belong. This Stet package converts such values to the type that you name, lists every conversion
that it made, and grades each one by what happened to the actual value.

| Grade | It means | For example |
|-|-|-|
| `exact` | It can be reversed to give the original. | `3.0` to `3`, `"42"` to `42`, `1` to `true`, `"a"` to `["a"]` |
| `respelled` | It means the same, but the spelling is gone. | `"007"` to `7`, `"yes"` to `true`, `""` to null |
| `lossy` | It no longer means the same. | `3.5` to `3`, `7` to `true`, `[1, 2]` to `1` |

Your tolerance is the worst grade that you'll accept. The route with the best grade is always the
one taken, so a wider tolerance never makes a result worse.

## Using it
Add this folder to your project with `stet add DIR local/coerce`.

```stet
import local/coerce { Type }

fn main() {
  order = Type.with_fields([("id", :int), ("paid", :bool), ("tags", :list(:text))])
  value = coerce.from_json(`{"id": "9007199254740993", "paid": 1, "tags": "gift"}`)

  outcome = coerce.convert(value, order, tolerance: :exact)
  Console.print(coerce.to_json(outcome.value))
  for step in outcome.steps { Console.print("{step}") }
  Console.print("reversed: {outcome.reverse() == value}")

  _ = coerce.convert(:float(3.5), :int, tolerance: :respelled) catch refusal {
    Console.print("{refusal}")
  }
}
```
```text
{"id":9007199254740993,"paid":true,"tags":["gift"]}
id: text_to_int (exact)
paid: int_to_bool (exact)
tags: item_to_list (exact)
reversed: true
float_to_int would be lossy
```
demo/main.stet goes on to read the result into a record of its own.

- A `Value` is `:null`, `:bool`, `:int` (64 bits), `:float`, `:decimal` (exact, and of any size),
  `:text`, `:list` or `:record`. Build one yourself, or read it with `from_json`, which rounds no
  number.
- A `Type` is one of the first six of those, `:list(item)`, `Type.with_fields(…)`,
  `:one_of([…])`, `some_type.or_null()` or `:anything`.
- `convert` returns an `Outcome`, which has `value`, `steps`, `grade()` and `reverse()`. Each `Step`
  has a `place`, a `conversion` and a `grade`.
- Or it fails with a `Refusal`, which has a `place` and a `reason`: `no_route`, `missing_field` or
  `over_tolerance`. It never holds any of your data's values.

## The table of conversions
| From | To |
|-|-|
| text | int, float, decimal, bool (`true t yes y on`, `false f no n off`), null (blank or `null`) |
| bool | text, int |
| int | text, bool, float, decimal |
| float | text, int, decimal |
| decimal | text, int, float |
| an item | a list of it |
| a list | its first item |

A route may pass through an int or a decimal, as `"1"` does on its way to `true`, but never through
a float. Digits that don't fit in an int are refused at any tolerance, so ask for a decimal if they
may be longer. NOTES.md has the finer rules.

## What's proved
- No step of a result is graded worse than the tolerance.
- A result has the type that was asked for. A value that already has it is accepted with no steps,
  and a result with no steps is the very value that was given.
- For a single value (not a list or a record), the route finder picks a route whose grade is as good
  as that of any that it lists. That it lists them all, and that `convert` keeps its answer, is only
  tested.
- No step on the route from text to an int is to or from a float.
- The search for a route always ends.

**Checked on every call:** a conversion of a single value is only graded exact after its inverse has
been run and has given back the original.

**Only tested:**
- That `reverse` restores a whole value, that the steps are all that was done, and that no better
  grade was missed among lists, records and choices of type. These are compared with a model that
  tries every route.
- That each conversion gives the right value, with every digit, and that the line between respelled
  and lossy is in the right place.
- Reading and writing JSON.
