# Notes

## Rules that must always hold
1. If my conversion is graded exact, reversing it gives back my original value.
2. If my conversion is graded exact or respelled, it still means what I sent.
3. What I get has the type that I asked for, and a value that already had it is left alone.
4. Every conversion that was made is listed, with its place and its grade.
5. If some route loses nothing, I never get one that does.
6. My digits never pass through a float on the way to an integer.
7. No step of my result is graded worse than the tolerance that applies to it. That's the innermost
   one around the part of the type that the step serves, or the call's if there is none. Tolerances
   never change which route is taken, or which values have a type.
8. Where my type allows a list and I send one, none of its items is dropped, whatever outer lists
   are around it. Each item is converted, or the value is refused at the fault inside that list.
   This holds in every field and item, and under every choice if any of them allows a list. So to an
   optional list of int, `[null, 1, 2]` is refused at `[0]`, while `[null]` is null.
9. Where I ask for a list, outer lists around mine never give it a route that it lacks without them.
   If it has none without them, it's refused at that same fault, placed in the value as I gave it.
   This holds in every field, item and choice, even if another choice has a route. So to a list of
   lists of int, or else a list of int, `[[[1, 2], [3, "x"]]]` gives `[1, 3]`, as it does without
   its outer list.
10. A default never replaces anything that I sent, and only a default adds a field.
11. Every row that I import is reported once. A row that's a list of two or more items, whatever
    outer lists are around it, is rejected at every tolerance. Its one problem, at the row's place,
    is that this list has no route to the row type. Any other row is accepted with the very outcome
    that it has alone, if it would convert alone, and is otherwise rejected with at least one
    problem.
12. A rejected row holds none of my data's values.
13. An import's time grows in proportion to its rows and problems, and no work is exponential in
    depth.
14. The memory that an import's problem takes doesn't grow with the size of the type that belongs
    there. A refusal from `convert` has a copy of that type to itself.

## Other rules that a user would notice
### Single values
- The policy is the tolerances alone. Callers can't add conversions or turn any off.
- Reversing means undoing the listed steps, last first. So "1" to a flag is exact (text to int to
  bool), although converting `true` to text afresh gives "true".
- On a single value's route, only the last step may lose something. So 0.5 has no route to a flag.
- Words and numbers in text may have ASCII space around them and be in any case. Numbers are plain
  decimals with an optional exponent, so "1,000" and "0x10" have no route.
- Words for flags aren't numbers, so "no" has no route to 0. Null never becomes 0, false, text or an
  empty list.
- A float stands for the shortest decimal that reads back as it, except that a whole float in Int's
  range stands for that very integer.
- "inf" and "Infinity" convert to floats. All NaNs count as one value. A finite number that's too
  large for a float has no route to one, and one that's too small becomes 0, which is lossy.
- -0.0 to an int or a decimal is respelled, since the sign doesn't come back.
- A decimal has no spelling, so a long run of zeros is written back with an exponent. A number isn't
  read as a decimal if its exponent is 2^56 or more, or if it would have that many digits on one
  side of its point.
- `from_json` has the limits of std's parser, 100 levels unless the caller raises that. It refuses a
  repeated name.

### Lists
- When a list is cut, its later items are dropped unread. An empty list has no route to an item.
- A cut serves the type that needs the single item, inside whichever choice was taken, so that
  type's tolerance judges it.
- Where a list belongs, outer lists are taken off if that loses less, or if either way has no route.
  So `[[1, 2]]` to a list of int is `[1, 2]`. If both ways are allowed and lose as much, they stay
  on, and the list inside is an item.
- A step's place is in the value as the steps before it left it. Lists are unwrapped first and items
  are wrapped last, so those levels don't show in a step's place. They do in a refusal's, if the
  value had them.

### Records and defaults
- In `with_fields`, the last of a repeated name wins.
- A field that has no route is never skipped: the whole value is refused.
- A record that lacks a field with a default doesn't yet have the type, even if that field allows
  null. So it isn't left alone.
- A field's default is the outermost one in its type, so a second replaces the first. If it has none
  of its own, it's that of its first choice that has one.
- A default does nothing on a type that isn't a field's, such as a list's item type or a row's.
- The `tolerance` of a step that adds a default is the innermost one around the field's whole type,
  and not a choice's.

### Choices
- Among several types, a value that already has one is left alone. Then the best grade wins, then
  the smallest loss (precision, a fraction, a number made a flag, items), and then the first listed.
  Adding a default counts as any other exact step does.
- A value with no route to any choice is refused by the first of those that got furthest into it,
  counting fields and items. If none got into it, the refusal names the whole choice. Nested choices
  count as one list.
  - For a record, each record choice that names fewer of the fields that were sent than another
    record choice does is passed over first. So as a card or a transfer,
    `{"iban": "DE1", "fee": "x"}` is refused at `fee`, and not for lacking the card's fields. This
    never changes what's accepted.
  - That goes for a record that the choices would take out of a list too, so
    `[{"iban": "DE1", "fee": "x"}]` is refused at `[0].fee`.
  - A list of records isn't a record choice, so it's never passed over, and passes over no other.

### Refusals and imports
- `convert` names the first step that's over its tolerance, even if a later one there is worse.
- A refusal for no route names the type without the tolerances and defaults around it. Those inside
  it stay, though a type's text shows neither.
- A row type that allows a list fails the import even if there are no rows. A field of a row may
  have any type, even `anything`.
- A rejected row's problems are those of every field and item.
  - A place has one problem at most: the worst step there that's over, and of those the first.
  - They come in the order sent, and a place comes before those inside it. A record's missing fields
    come before its other fields, in the type's order.
  - Where a choice or outer lists offer several ways, they're the problems of the best route or, if
    there is none, of the way that `convert`'s refusal of that part points into. If it points into
    none, that refusal is the one problem. So `["x", 2]` in a field that's an optional int has one,
    at the list.
  - A list that would be cut, but whose first item has no route, gives only that item's problems.
