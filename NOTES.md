# Notes

## Rules that must always hold
1. If my conversion is graded exact, reversing it gives back my original value.
2. If my conversion is graded exact or respelled, it still means what I sent.
3. No step of my result is graded worse than the tolerance that applies to it. That's the innermost
   one around the part of the type that the step serves, or the call's if there is none.
4. If some route loses nothing, I never get one that does.
5. My digits never pass through a float on the way to an integer.
6. What I get has the type that I asked for, and a value that already had it is left alone.
7. Every conversion that was made is listed, with its place and its grade.
8. Where I ask for a list and send one, however many lists of one are around it, none of its items
   is dropped.
9. Tolerances never change which route is taken, or which values have a type.
10. Every row that I import is reported once: accepted with the very outcome that it has alone, if
    it would convert alone, and otherwise rejected with at least one problem. Rule 15 makes the one
    exception.
11. A rejected row holds none of my data's values.
12. An import's time grows in proportion to its rows and problems, and no work is exponential in
    depth.
13. A default never replaces anything that I sent.
14. A type with no default anywhere in it never adds a field, and converts and refuses by the other
    rules alone.
15. An import never drops a row of mine without telling me. So a row that's a list of two or more
    items, however many lists of one are around it, is rejected at every tolerance. Its one problem,
    at the row's place, is that this list has no route to the row type.
16. Where I ask for a list, extra lists around mine never give it a route that it lacks without them.
    If it has none once every outer list that only holds a list is taken off, it's refused at that
    same fault, placed in the value as I gave it. This holds in every field, item and choice, even
    if another choice has a route. So to a list of lists of int, or else a list of int,
    `[[[1, 2], [3, "x"]]]` gives `[1, 3]`, as it does without its outer list.
17. The memory that a problem takes doesn't grow with the size of the type that belongs there.

## Other rules that a user would notice
- The policy is the tolerances alone. Callers can't add conversions or turn any off.
- Cutting a list to its first item serves the type that needs the single item, inside whichever
  choice was taken.
- A second tolerance on a type goes around the first, so the first still applies.
- `convert` names the first step that's over its tolerance, even if a later one there is worse.
- A refusal for no route names the type without the tolerances and defaults around it, and a type's
  text shows neither.
- Reversing means undoing the listed steps, last first. So "1" to a flag is exact (text to int to
  bool), although converting `true` to text afresh gives "true". A field that was added is taken out.
- The original is the value, and not the JSON text that it was read from. So JSON's `-0.0` to a
  float is an exact 0.
- A float stands for the shortest decimal that reads back as it, except that a whole float in Int's
  range stands for that very integer.
- A lossy 3.5 goes toward zero, to 3.
- In `with_fields`, the last of a repeated name wins.
- Words and numbers in text may have ASCII space around them and be in any case. Numbers are plain
  decimals with an optional exponent, so "1,000" and "0x10" have no route.
- "NaN", "inf" and "Infinity" convert to floats. All NaNs count as one value. A finite number that's
  too large for a float has no route to one, and one that's too small becomes 0, which is lossy.
- -0.0 to an int or a decimal is respelled, since the sign doesn't come back.
- A decimal has no spelling, so JSON's 1.10 is the decimal 1.1, and a long run of zeros is written
  back with an exponent. A number isn't read as a decimal if its exponent is 2^56 or more, or if it
  would have that many digits on one side of its point.
- Words for flags aren't numbers, so "no" has no route to 0. Null never becomes 0, false, text or an
  empty list.
- On a single value's route, only the last step may lose something. So 0.5 has no route to a flag.
- An item or a field that has no route is never skipped: the whole value is refused.
- A type allows a list if it is one, is `anything`, or is a choice of which any allows one. There, a
  list of two or more items is never cut to its first, under any of the choices, and nor is one
  inside lists of one. Each item is converted, or the refusal points at the fault inside that list.
  This holds in every field and item. So to an optional list of int, `[null, 1, 2]` is refused at
  `[0]`, while `[null]` is null.
- Each choice has its own field and item types, and doesn't protect the lists inside another.
- Any other list where one item belongs, unless it's an import's row, is cut to its first, and its
  later items are dropped unread, which is lossy. An empty list has no route to an item.
- Fields that the type doesn't name are kept as they are. A missing field that has no default stays
  missing if its type allows null, and is otherwise refused.
- A missing field that has a default is added, by an exact step. Added fields and their steps follow
  those that were sent, in the type's order. A field that's null, blank or has no route was sent.
  - A default is never converted. If it doesn't have its field's type, it's never added, and a record
    that lacks the field is refused, with `wrong_default`. That goes for "1" as an int's default, for
    the int 0 as a float's, and for `{}` as the default of a record whose own fields have defaults.
  - A missing field that allows null gets its default too. So a record that lacks a field with a
    default doesn't yet have the type, and rule 6 doesn't leave it alone.
  - A field's default is the outermost one in its type, so a second replaces the first. If it has
    none of its own, it's that of its first choice that has one.
  - A default does nothing on a type that isn't a field's, such as a list's item type or a row's.
  - The step's `tolerance` is the innermost one around the field's whole type, and not a choice's.
- Between lossy ways that are allowed, only the worst kind of loss counts, and not how often it
  occurs.
- Among several types, a value that already has one is left alone. Then the best grade wins, then
  the smallest loss (precision, a fraction, a number made a flag, items), and then the first listed.
- A value with no route to any choice is refused by the first of those that got furthest into it,
  counting fields and items. If none got into it, the refusal names the whole choice. Nested choices
  count as one list.
  - For a record, each record choice that names fewer of the fields that were sent than another
    record choice does is passed over first. This never changes what's accepted.
  - That goes for a record that the choices would take out of a list too. So as a card or a transfer,
    `[{"iban": "DE1", "fee": "x"}]` is refused at `[0].fee`.
  - A list of records isn't a record choice, so it's never passed over, and passes over no other.
- Where a list belongs and the value is a list that only holds another list, the outer lists are
  taken off if that loses less, or if either way has no route. So `[[1, 2]]` to a list of int is
  `[1, 2]`. If both ways are allowed and lose as much, they stay on. The list inside is then an item,
  and rule 16 holds for it too.
- A step's place is in the value as the steps before it left it. Lists are unwrapped first and items
  are wrapped last, so those levels don't show in a step's place. They do in a refusal's, if the
  value had them.
- An import's rows are the list's items, once every outer list that only holds a list is taken off.
  A value that isn't a list is one row. Only a row type that allows a list fails the call, and it
  does so even if there are no rows.
- `anything` as the row type fails the import, alone or as a choice, since `[[1, 2]]` could be one
  row or two. A field of a row may be `anything`.
- A rejected row's problems are each missing field that wouldn't be filled, each value with no route,
  and each place with a step over its tolerance, in every field and item.
  - A place has one problem at most: the worst step there that's over, and of those the first.
  - They come in the order sent, and a place comes before those inside it. A record's missing fields
    come before its other fields, in the type's order.
  - Where a choice or nested lists offer several ways, they're the problems of the best route or, if
    there is none, of the way that `convert`'s refusal of that part points into. If it points into
    none, that refusal is the one problem. So `["x", 2]` for an optional int has one, at the list.
  - A list that would be cut, but whose first item has no route, gives only that item's problems.
- `from_json` has the limits of std's parser, 100 levels unless the caller raises that. It refuses a
  repeated name, and reads half a surrogate pair as U+FFFD. `to_json` refuses NaN and the infinities.
