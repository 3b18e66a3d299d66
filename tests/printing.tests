// How rows and places print. test/caller.sh shows that another project can print them too.

import coerce { Refusal, Segment, Type }

test "a rejected row prints as its problems, and any row's place as text" {
  row_type = Type.with_fields([("id", :int), ("qty", :int)])
  sent = coerce.from_json(`[[{"id":1,"qty":2},{"qty":"x"}]]`)
  imported = coerce.import_rows(sent, row_type, :lossy)
  expect imported.accepted.map(row => coerce.place_text(row.place)) == ["[0][0]"]
  expect imported.rejected.map(row => coerce.place_text(row.place)) == ["[0][1]"]
  expect "{imported.rejected[0]}"
    == "[0][1].id: this field is missing; [0][1].qty: this text can't be converted to int"
}

test "a row that's the whole value has empty text as its place, and its problems name only fields" {
  row_type = Type.with_fields([("id", :int), ("qty", :int)])
  rejected = coerce.import_rows(coerce.from_json(`{"qty":"x"}`), row_type, :lossy).rejected
  expect rejected.map(row => coerce.place_text(row.place)) == [""]
  expect "{rejected[0]}" == "id: this field is missing; qty: this text can't be converted to int"
}

test "a place's text has a dot before each field but the first, and the empty place has none" {
  expect coerce.place_text([:field("lines"), :item(2), :field("qty")]) == "lines[2].qty"
  expect coerce.place_text([]) == ""
}

test "any place is spelled as a problem spells it" (first: Segment, rest: List<Segment>) {
  problem = Refusal { place: [first] + rest, reason: :missing_field }
  expect "{problem}" == "{coerce.place_text(problem.place)}: this field is missing"
}
