// Which problems a rejected row has.

import coerce { Type, from_json, import_rows }
import ./support/helpers {
  accepted_lines, entry_type, parcel_type, problem_lines, problems_of, result_of,
}

test "a place has its worst step as its one problem, and a cut is only named if its item has a route" {
  expect problems_of(`[{"id":"2.50"},{"id":["02","2"]},{"id":["x","2"]}]`, entry_type(), :exact)
    == [
      ["[0].id: decimal_to_int would be lossy"],
      ["[1].id: list_to_item would be lossy", "[1].id[0]: text_to_int would be respelled"],
      ["[2].id[0]: this text can't be converted to int"],
    ]
  expect result_of(`"2.50"`, :int, :exact) == "refused: text_to_decimal would be respelled"
}

test "every item's problems are given, in the choice that the refusal points into" {
  row_type = Type.with_fields([("tags", Type.list(:int).or_null())])
  sent = from_json(`[{"tags":["x",1,"2.5","y"]},{"tags":"z"},{}]`)
  imported = import_rows(sent, row_type, :respelled)
  expect accepted_lines(imported) == [`[2]: {} (exact)`]
  expect problem_lines(imported) == [
    [
      "[0].tags[0]: this text can't be converted to int",
      "[0].tags[2]: decimal_to_int would be lossy",
      "[0].tags[3]: this text can't be converted to int",
    ],
    ["[1].tags: this text can't be converted to one of (list of int, null)"],
  ]
}

test "a refusal that points into no choice is the one problem" {
  expect problems_of(`[["x",2],1]`, Type.int.or_null(), :exact)
    == [["[0]: this list can't be converted to one of (int, null)"]]
  expect problems_of(`{"id":["x",2]}`, Type.with_fields([("id", Type.int.or_null())]), :exact)
    == [["id: this list can't be converted to one of (int, null)"]]
}

test "a problem's place counts the lists that were taken off around it, and no others" {
  row_type = Type.with_fields([("a", :list(:int)), ("b", :int)])
  expect problems_of(`{"a":[[[["01"]],"02",[[3,4]]]],"b":"05"}`, row_type, :exact) == [
    [
      "a[0][0][0][0]: text_to_int would be respelled",
      "a[0][1]: text_to_int would be respelled",
      "a[0][2][0]: list_to_item would be lossy",
      "b: text_to_int would be respelled",
    ],
  ]
}

test "a rejected row holds no value of mine, and no name that the type doesn't have" {
  sent = from_json(`[{"zip":"04242","qty":"secret","kg":{"secret":4242},"secret":4242}]`)
  rejected = import_rows(sent, parcel_type(), :respelled).rejected
  logged = "{rejected} {rejected.map(row => row.place)}"
  expect logged.contains("zip") and logged.contains("qty") and logged.contains("kg")
  expect not logged.contains("secret") and not logged.contains("4242")
}
