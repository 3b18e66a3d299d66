# coerce

Data from other systems arrives with numbers as text, flags as digits and single items where lists
belong. This Stet package converts such a value to the type that you name, or imports a list of rows
and tells you what's wrong with each bad one. It lists every conversion that it made, and grades
each by what happened to the actual value.

| Grade | It means | For example |
|-|-|-|
| `exact` | It can be reversed to give the original. | `3.0` to `3`, `"42"` to `42`, `1` to `true`, `"a"` to `["a"]` |
| `respelled` | It means the same, but the spelling is gone. | `"007"` to `7`, `"yes"` to `true`, `""` to null |
| `lossy` | It no longer means the same. | `3.5` to `3`, `7` to `true`, `[1, 2]` to `1` |

You give a tolerance, which is the worst grade that you'll accept. The package always takes the
route with the best grade, so a wider tolerance never makes a result worse.

## Converting a value
Add this folder to your project with `stet add DIR local/coerce`, and call `convert` with a value, a
type and a tolerance.

```stet
import local/coerce { Type }

fn main() {
  order = Type.with_fields([("id", :int), ("paid", :bool), ("tags", :list(:text))])
  value = coerce.from_json(`{"id": "9007199254740993", "paid": 1, "tags": "gift"}`)

  outcome = coerce.convert(value, order, tolerance: :exact)
  Console.print(coerce.to_json(outcome.value))
  for step in outcome.steps { Console.print("{step}") }
  Console.print("reversed: {outcome.reverse() == value}")

  _ = coerce.convert(:float(3.5), :int, tolerance: :respelled) catch refusal {
    Console.print("{refusal}")
  }
}
```
```text
{"id":9007199254740993,"paid":true,"tags":["gift"]}
id: text_to_int (exact)
paid: int_to_bool (exact)
tags: item_to_list (exact)
reversed: true
float_to_int would be lossy
```

- A `Value` is `:null`, `:bool`, `:int` (64 bits), `:float`, `:decimal` (exact, and of any size),
  `:text`, `:list` or `:record`. You can build one yourself, or read it with `from_json`, which
  rounds no number.
- A `Type` is one of the first six of those, `:list(item)`, `Type.with_fields(…)`, `:one_of([…])`,
  `some_type.or_null()` or `:anything`. A record keeps any fields that its type doesn't name, and
  may lack a field whose type allows null.
- `convert` returns an `Outcome`, which has `value`, `steps`, `grade()` and `reverse()`. Each `Step`
  has a `place`, a `conversion`, a `grade` and, if the type gave it one, a `tolerance`.
- If the value can't be converted, `convert` fails with a `Refusal`. That has a `place` in the value
  as you gave it, and a `reason`, which is `no_route`, `missing_field`, `wrong_default` or
  `over_tolerance`. It never holds any of your data's values, so it's safe to log.

demo/main.stet goes on to read the result into a record of its own.

## Importing rows
`import_rows` converts each row by itself, so that a bad one doesn't hold up the others.

```stet
import local/coerce { Type }

fn main() {
  order = Type.with_fields([("zip", :int), ("qty", :int), ("kg", :int)])
  rows = coerce.from_json(`[{"zip":"10001","qty":"02","kg":3.0}, {"kg":"n/a","zip":2134.5}]`)

  imported = coerce.import_rows(rows, order, tolerance: :respelled)
  for row in imported.accepted {
    Console.print("{coerce.place_text(row.place)}: {coerce.to_json(row.outcome.value)}")
  }

  for row in imported.rejected { Console.print("{row}") }
}
```
```text
[0]: {"zip":10001,"qty":2,"kg":3}
[1].qty: this field is missing; [1].kg: this text can't be converted to int; [1].zip: decimal_to_int would be lossy
```

- The rows are the list's items, once its outer lists are taken off. An *outer list* is a list that
  only holds a list, so `[[1, 2]]` has the same two rows as `[1, 2]`. A value that isn't a list is
  one row.
- Each row has its `place` in the value as you gave it. An accepted row has the `outcome` that it
  would have alone.
- A rejected row has all of its `problems`, which are refusals placed in the whole value. There's
  one for each missing field that wouldn't be filled, each value with no route, and each place with
  a step over its tolerance. If the reason is `:no_route(kind, wanted)`, then `wanted.value` is the
  type that belongs there.
- A rejected row prints as its problems, in order, joined by "; ". `coerce.place_text(place)` spells
  any place as they do, such as `[0][1]` or `lines[2].qty`. The empty place is empty text.
- The call only fails, with `RowTypeAllowsList`, if the row type allows a list. A type allows a list
  if it is one, is `:anything`, or has a choice that allows one.

## Giving a field a tolerance or a default
```stet
import local/coerce { Type }

fn main() {
  line = Type.with_fields([
    ("id", :int),
    ("kg", Type.int.with_tolerance(:lossy)),
    ("qty", Type.int.with_default(:int(1))),
  ])

  outcome = coerce.convert(coerce.from_json(`{"kg":3.5,"id":"7"}`), line, tolerance: :exact)
  Console.print(coerce.to_json(outcome.value))
  for step in outcome.steps { Console.print("{step}") }
}
```
```text
{"kg":3,"id":7,"qty":1}
kg: decimal_to_int (lossy)
id: text_to_int (exact)
qty: missing_to_default (exact)
```

Both work at any depth, and in an import too.

- A field, an item, a choice or a whole record may have a tolerance. Each step is judged by the
  innermost one around the part of the type that it serves, or else by the call's. So a result may
  be lossy although the call's tolerance is exact.
- A missing field gets its default, even if its type allows null. A field that was sent is converted
  or refused, even if it's null or blank. `with_default` may come before or after `or_null` and
  `with_tolerance`.
- Added fields and their steps follow those that were sent, in the type's order. Such a step is
  exact, its `default` is the value that it added, and `reverse` takes the field out again.

## What can be converted
| From | To |
|-|-|
| text | int, float, decimal, bool (`true t yes y on`, `false f no n off`), null (blank or `null`) |
| bool | text, int |
| int | text, bool, float, decimal |
| float | text, int, decimal |
| decimal | text, int, float |
| an item | a list of it |
| a list | its first item, unless it has more and the type allows a list |
| a missing field | its default |

A route may pass through an int or a decimal, as `"1"` does on its way to `true`, but never through
a float.

Where your type allows a list, a list that you send there keeps all of its items, whatever outer
lists are around it. Each item is converted, or the value is refused at the fault. Any other list,
unless it's an import's row, is cut to its first item where a single one belongs, so
`[[1, 2], [3, 4]]` to a list of int is a lossy `[1, 3]`.

Extra outer lists never give a list a route that it lacks without them. To a list of lists of int,
`[[1, 2], [3, "x"]]` is refused at `[1][1]`, and so `[[[1, 2], [3, "x"]]]` is refused at
`[0][1][1]`.

NOTES.md has the finer rules, such as which choice is taken in a tie, and which one a refusal
blames.

## Limits
These answers may surprise you.

### Numbers and text
- **A code that looks like a number is read as one.** As an int, `"12E3"` is 12000 and `"1.000"` is
  1, and both count as respelled.
- **A lossy int is cut toward zero, and never rounded.** So `28.999999999999996` gives 28.
- **Digits that don't fit in an int are refused at any tolerance.** Ask for a decimal if they may be
  longer.
- **`"NaN"` is accepted as a float,** even at the tolerance exact. `to_json` can't write NaN or an
  infinity, so it then fails with `NotFinite`.
- **Reading JSON isn't graded.** Grades begin at the value that `from_json` gives. So `1.10` to text
  is an exact "1.1", `-0.0` to a float is an exact 0, and half a surrogate pair becomes U+FFFD.

### Lists
- **An exact result can have another shape.** A list is never wrapped whole, so to a list of lists
  of float, `[51.5, -0.12]` gives `[[51.5], [-0.12]]`. An outer list may also be taken off, so to a
  list of optional lists of int, `[[1, null, 3]]` gives `[[1], null, [3]]`. Both reverse to what you
  sent.
- **Null or a blank may become a list of one.** To a list of optional text, `null` gives `[null]`,
  and to an optional list of text, `""` gives `[""]`. Both are exact. To an optional list of int,
  `""` is respelled as null.
- **The lossy way that's taken need not be the one that keeps the most items.** Only the worst kind
  of loss counts, and not how often it occurs. To a list of lists of int, `[[[1, 2], [3, [4, 5]]]]`
  gives `[[1, 3]]`, although taking off its outer list would give `[[1, 2], [3, 4]]`.

### Choices
- **A choice that names more of your fields isn't preferred.** A record takes the choice with the
  best route, even if that names none of its fields and needs defaults. So a transfer with a bad fee
  is accepted, if another choice is a record whose fields all have defaults.
- **A choice doesn't protect the lists inside another.** Each has its own field and item types. So
  `{"a": [1, "x"]}` is a lossy `{"a": 1}` if `a` is an int in one choice and a list of int in
  another.

### Tolerances and defaults
- **Tolerances never change which route is taken.** The route is chosen and then judged, and if it's
  over a tolerance, no other is tried. So `"07"` is refused as a choice of an exact int or a plain
  decimal, although it's a respelled 7 if the decimal is listed first.
- **A tolerance can't be tightened from outside.** The innermost one applies, so `3.5` to
  `Type.int.with_tolerance(:lossy).with_tolerance(:exact)` gives 3, even if the call is exact too.
- **A tolerance that's given before `or_null` doesn't cover the null.** In a lossy call,
  `Type.int.with_tolerance(:exact).or_null()` refuses `[4, 5]`, but cuts `[null, 5]` to null. Call
  `or_null` first to have both refused.
- **A default isn't converted, so give it the field's type.** For a float that's `:float(0.0)` and
  not `:int(0)`, and for a record it includes the fields that have defaults of their own. Otherwise
  a record that lacks the field is refused, with `wrong_default`.

### Imports
- **Any record is a good row, if every field is optional or has a default.** With an optional `id`
  and a `qty` whose default is 1, `{"error": "timeout"}` is accepted as a row. A misspelled name
  isn't noticed either, so `{"id": 1, "Qty": 12}` gains a `qty` of 1.
- **Pages aren't joined.** A row that's a list of two or more items, with or without outer lists, is
  rejected at every tolerance, and never cut to its first. So ten pages of 100 rows are ten rejected
  rows, each with one problem, such as `[0]: this list can't be converted to record`. Import each
  page by itself, or join them first.
- **Each place holds every outer list.** So 250,000 bad rows inside 99 lists take about 2 GB.
  `from_json` allows that depth, unless you give it a lower `max_depth` in its options.

## What's proved
These hold for every value and type, however they're nested, with the three gaps that follow the
list. The main claims are in coerce.stet and proved.stet, and src/specs/ defines their terms.

- **Type.** A result has the type that you asked for. A value that already has it is accepted with
  no steps, and a result with no steps is the very value that you sent. A record may have extra
  fields, and may lack one that allows null and has no default.
- **Reversing.** If an outcome is exact, `reverse` gives back the very value that you sent, and
  otherwise it gives none. It never meets a step that it can't undo.
- **Meaning.** In an exact or respelled result, each single value means what it did. The items and
  fields are the same, apart from added defaults, and lists of one that were put on or taken off. If
  any step is an exact one between text and a float, this rule is only tested for that result.
- **Defaults.** A default replaces nothing: each field that you sent is converted from what you
  sent, or kept as it is if the type doesn't name it. Each missing field that has a default holds
  that very value, and no other field is added. If the type has no default, no step adds a field.
- **Tolerance.** Each single value is converted, and each list is cut, within the innermost
  tolerance around its type, or else the call's. No step is graded worse than the `tolerance` that
  it shows, or the call's if it shows none.
- **The best route.** No route has a better grade than the one that's taken, whatever the
  tolerances. That counts every choice of type, every default that has its field's type, and every
  way to wrap and unwrap lists without loss. It doesn't count cutting a list where the type allows
  one, or a way that only outer lists would give. Both are always lossy.
- **Accepting.** A value is accepted if one of those routes is within the strictest tolerance in the
  call and the type. If the type has no tolerances, every other value is refused.
- **Rows.** An import fails just when the row type allows a list. Otherwise every row is reported
  once, with its place, in the order sent. A list of two or more items, inside any lists of one, is
  rejected with one problem, at its place: that a list has no route. Any other row is accepted if
  `convert` would accept it, with that very outcome. If not, it's rejected with at least one
  problem.
- **Lists.** Where the type allows a list, in any field or item, a list of two or more items comes
  back with as many. Lists of one around it don't count.
- **Outer lists.** Putting more lists around any of your lists, in any field or item, neither gives
  the value a route nor takes one away. That a refusal stays at the same fault is only tested.
- **Digits.** An int that comes from text or a decimal is read straight from the digits, or is the
  whole part of the exact decimal. No step converts from a float unless you sent one, and
  `from_json` never makes one.
- **Steps.** Making the listed steps in order, each at its place, turns your value into the result.
  A step is exact if undoing it restores what was there, or else respelled if the meaning is the
  same, or else lossy. One that adds a field is exact, and its record lacked that field.
- The search for a route always ends.

The rules share these gaps:
- **They trust the package's code for single values.** What a number, a flag or a text means, what
  each conversion makes of it, and that no route for it is missed are only tested. So it's tests
  that show that `"42"` is accepted as an int, that `3.5` to `3` is lossy, and that a decimal is
  read and cut with every digit.
- **They don't say which choice was taken.** Defaults, Tolerance and Lists are each proved for some
  choice that the result fits. If it fits several, that they hold for the one taken is only tested.
- **They speak of calls that return.** That `convert` and `import_rows` don't panic, and that
  listing a row's problems ends, is only tested. `reverse` could panic only by running out of stack,
  or while it prints a decimal or cuts off its fraction.

The proofs count two records as the same if they have the same fields and values, in the same order.

The grade of a step on a single value is **checked on every call.** The package undoes the step, and
if that doesn't give back the original, it compares the meanings. The proofs about reversing, and
about the meaning of a respelled step, rest on that check.

## What's only tested
Besides those gaps, these rules are tested and not proved.

- The slow models in tests/models/ say which value comes out when several ways have the same grade,
  and how the losses rank. They also check that tolerances don't change the route, and that a type
  with several refuses no more than it should.
- Another model says which problems a rejected row has, and in what order. A plain test checks that
  they hold none of your values.
- Tests check what a refusal says, that its place is where the fault is, and which choice it blames.
- Tests check that added fields and their steps follow those that were sent, in the type's order,
  and which `tolerance` such a step shows.
- test/large.stet checks that an import's time grows in proportion to its rows and problems, with
  200,000 of each. It also checks that no work is exponential in depth, that a large type costs
  nothing extra for items that aren't of its kind, and that nesting choices costs little.
- tests/memory.tests counts bytes, to check that a problem's memory doesn't grow with the type that
  it names.
- test/caller.sh prints rows and places from another project, and test/readme.sh runs this page's
  three programs.
- tests/json_text.tests covers the rest of reading and writing JSON.
