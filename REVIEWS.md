# Reviews

## 2027-01-06, at 6e3ec5c
**No bug was found.**

### What was tried
All of it went through a caller in a separate project.
- The ticket's six cases and README.md's three examples.
- 300,000 random values and types, with choices, tolerances, defaults and extra lists, against a
  Python model of the rules for lists, records and choices. Values, field order, steps, reversing and
  the problems over a tolerance all agreed. Where there was no route, the check was only that the
  value is refused, and that an import lists that refusal and no place twice.
- 297,000 conversions of numbers against Python's fractions, many of them near 2^53, 2^63 and the
  ends of a float's range. Every value agreed, as did whether it was lossy.
- Every Unicode character in a name, a text and a default. Empty, dotted and disguised repeated
  names. Empty, repeated and nested rows.
- A million lines imported (0.7 s), a record of 400,000 fields (0.4 s) and nine million digits
  (0.2 s). Only unlikely types were slow, at about 15 s each: 3,000 nested records with defaults,
  100 nested lists around 10,000 items, and a default of 10,000 items with 100,000 rejected rows.

### For the owner to decide
Each of these follows README.md or NOTES.md, and each was seen. The likeliest to hurt come first. A
*line* is the ticket's: an int `id`, with `qty` and `unit` defaulting to 1 and "each".

1. **Defaults let a later choice take a record that was meant for an earlier one.** The type is a
   choice of a record with the ints `id` and `kg`, or else a line. `{"id":7,"kg":"3"}` gives
   `{"id":7,"kg":3}`. But `{"id":7,"kg":"03"}` gives `{"id":7,"kg":"03","qty":1,"unit":"each"}`,
   graded exact, so a weighed order becomes an order for one. With "x" as `kg` it's accepted too.
2. **A small, bad import can take gigabytes.** 100,000 null rows (500 KB) against a record of 200
   fields took 2.4 GB, and 51 MB against a record of one. A null in a field whose type is that record
   costs as much. Nested records count too: with 2,000 fields in all, 10,000 rows took 2.4 GB.
3. **Two pages of rows lose all but the first row of each.** At lossy, importing
   `[[{"id":1},{"id":2}],[{"id":3},{"id":4}]]` as lines accepts 1 and 3, and rejects nothing. Only a
   lossy step on each shows the loss. One such page imports whole.
4. **A default of the wrong type shows only when a record lacks the field,** which is then refused.
   It's easy to write one: the int 0 for a decimal or a float, `from_json("0.5")` for a float, or `{}`
   for a record whose fields all have defaults. This is NOTES.md's first open question.
5. **A tolerance can't be tightened.** 3.5 to `Type.int.with_tolerance(:lossy).with_tolerance(:exact)`
   gives 3, even if the call is exact too. A second default, by contrast, replaces the first.
6. **A code that's sent as a JSON number may be respelled, and called exact.** As text, `1.10` is
   "1.1", and `1000000000000000000000` is "1e21".
7. **Long digits can be an exact float that's another number.** As an int or a float,
   "12345678901234567000" is exact, though the float is 12345678901234567168. It prints and reverses
   as it was sent. "12345678901234567168" itself is lossy.
8. **A rejected row's problems may be those of the wrong choice.** Against a record with `sku`, or one
   with the ints `id` and `kg`, `{"id":"x","kg":"y"}` has one problem: that `sku` is missing.
9. **README.md's other limits are as it says.** "07" is refused as an exact int or a decimal, and
   accepted in the other order. `{"a":[1,"x"]}` is cut although one choice has a list there.
   `[[[1,2],[3,[4,5]]]]` keeps two items where four could be kept. Half a surrogate pair becomes
   U+FFFD, with no step.

## 2027-01-06, a second review, at 5538a76
**No bug was found.** But point 10 loses data much as a fault did that the owner has reported before.

### What was tried
This looked where the first review didn't, again through a caller in a separate project.
- The exact refusal, and a row's whole list of problems in order, for 100,000 random values and
  types, of which 85,686 had no route. All agreed with a Python model, which took the routes for
  single values from the package.
- 100,000 JSON texts that were damaged, cut short or doubled, read and written back, against Python's
  parser. All agreed, apart from 19 that were refused for too large an exponent. By hand: a byte
  order mark, 10,000 levels, and `from_json`'s options for depth, comments and repeated names.
- Text that only looks like a number, rows inside an envelope, and tables inside an extra list.
- `json.decode` of a result into money, a u64 and floats. Sixteen tasks importing with one type, and
  editing one result's default, which changed no other. `stet release` of the package.
- 297 repeating shapes of value and type, each repeated 30 and 60 times. The slowest took 0.05 s.
  Imports with 100 choices, 500 optional fields, hard floats or huge exponents grew in proportion
  from 50,000 rows to 200,000, and took 2.1 s at most.

### For the owner to decide
Each of these follows README.md or NOTES.md, and each was seen. The likeliest to hurt come first.

10. **One bad cell turns a table inside an extra list into its first column.** To a list of lists of
    int, at lossy, `[[1,2],[3,"x"]]` is refused at `[1][1]`, and `[[[1,2],[3,4]]]` gives
    `[[1,2],[3,4]]`. But `[[[1,2],[3,"x"]]]` is accepted, as `[[1,3]]`. So 1,000 rows of three cells,
    with one "n/a", became one row of the 1,000 first cells. That also happens if the call is exact
    and only the int is lossy.
    - This is very like Fault 1 of "Keep my rows when I ask for a list", with lists as the rows. A
      user would expect a refusal at `[0][1][1]`.
    - It isn't counted as a bug, since NOTES.md leaves the outer list on when only that way has a
      route, and each row then stands where an int belongs. README.md's fourth limit has a similar
      case, but doesn't say that a cell with no route can cause it.
11. **Any record is a good row, if every field is optional or has a default.** With an optional `id`
    and a `qty` that defaults to 1, importing `{"rows":[{"id":1},{"id":"x"}]}` accepts one row and
    rejects none, even at exact. So does importing `{"error":"timeout"}`. A misspelled name gets the
    default too: `{"id":1,"Qty":12}` gives `{"id":1,"Qty":12,"qty":1}`, exact.
12. **A tolerance that's given before `or_null` doesn't cover the null.** At lossy,
    `Type.int.with_tolerance(:exact).or_null()` refuses `[4,5]`, but makes `[null,5]` null, and the 5
    is lost. With `or_null` first, `[null,5]` is refused. For a default, either order works.
13. **"NaN" is accepted as a float, and then can't be written.** A row with "NaN" for an optional
    float is accepted at exact. `to_json` then fails for any value that holds it, and names no place.
    README.md's test, `outcome.reverse() == value`, is also false if the value is a float NaN.
14. **Text that only looks like a number is called respelled.** As an int, the code "12E3" is 12000,
    a spreadsheet's rounded id "1.23457E+15" is 1234570000000000, and a German "1.000" is 1.
15. **A blank cell becomes a list that holds a blank.** To an optional list of text, "" gives `[""]`
    and "null" gives `["null"]`, both exact. To an optional list of int, "" gives null.

## 2027-01-07, a third review, at de62023
**No bug was found.** Points 16 and 17 change a table's shape and call that exact.

### What was tried
This looked where the other two didn't, again through a caller in a separate project.
- Every text of up to six characters from `01-+.e` and space, words with odd space around them, and
  numbers with runs of up to 100,000 zeros or nines, each to null, bool, int, float and decimal. All
  711,035 agreed with a Python model on the value, on whether it's lossy, and on reversing.
- Floats built by hand: every power of two with its neighbors, every power of ten, and odd NaNs.
- 40,000 random values and types, each changed in ways that shouldn't matter. Adding a field that the
  type doesn't name, reordering the fields, and nesting or repeating a choice changed no result. With
  no tolerance in the type, one more list around the value never gave a worse grade.
- The caller built for JavaScript and for WebAssembly. For 212,000 of those calls, both gave the
  native answers. With `max_depth` raised, both read 1,000 levels, but WebAssembly ran out of stack at
  3,000 and JavaScript at 9,990. Native tasks read 9,990.
- A search among 15,000 repeating shapes, bred for slowness. The worst grew with the cube of its
  depth, and took 2 s at 400 levels. Up to 200,000 names that were chosen to collide or need escapes
  took 0.1 s, and 20 million spaces, zeros or nines took 1 s at most.
- Forging or editing an `Outcome` from outside the package, which doesn't compile.

### For the owner to decide
None of these breaks README.md or NOTES.md, and each was seen. The likeliest to hurt come first.

16. **A single row where a list of rows belongs is split into one row for each cell.** To a list of
    lists of float, the point `[51.5,-0.12]` gives `[[51.5],[-0.12]]`, exact. Someone who leaves off
    the list when there's just one point means `[[51.5,-0.12]]`. Neither page says that a list is
    never wrapped whole, though it follows from what README.md calls proved under Lists.
17. **One bad cell turns a table of one row on its side.** To a list of optional lists of int,
    `[[1,2,3]]` is left alone, and `[[1,null,3],[4,5,6]]` is refused at `[0][1]`. But `[[1,null,3]]`
    gives `[[1],null,[3]]`, exact. A blank cell does the same, respelled. To a plain list of lists of
    int, `[[1,[],3]]` gives `[[1],[],[3]]`. Unlike point 10, no tolerance stops the exact ones.
18. **A whole number that a float has blurred loses a whole unit.** JavaScript sends `0.29 * 100` as
    `28.999999999999996`, which is a lossy 28 as an int. It has the same grade and step as 28.5.
19. **A float that's written with more digits than it needs is lossy as a float.** C's `%.17g` writes
    0.1 as `0.10000000000000001`, so such a feed needs the lossy tolerance. As a float or else text,
    that number becomes text. Even `18446744073709551616` is lossy, though a float holds it exactly.
20. **Null becomes a list that holds a null.** To a list of optional text, or of `anything`, null
    gives `[null]`, exact. So "no tags" is one tag.
21. **Outer lists multiply an import's memory.** 250,000 bad rows (500 KB) took 96 MB in one list, and
    1.8 GB inside 99, which `from_json` allows by default. Unlike point 2, the sender alone decides
    this, and the type had one field.
22. **A row's place can't be printed.** `"{row.place}"` doesn't compile in a caller, and nor do
    `"{row}"` and `json.encode(row)` for a rejected row, which the ticket wanted to log. Its problems
    do print, with their places. To name an accepted row, a caller has to match on the segments.
