// Which rows an import has, and which of them it accepts.

import coerce {
  Grade, Imported, RejectedRow, RowTypeAllowsList, Segment, Type, from_json, import_rows,
}
import ./support/helpers {
  accepted_lines, entry_type, parcel_type, problem_lines, problems_of, result_of,
}

test "an import gives each accepted row's outcome, and all of each rejected row's problems" {
  first = `{"zip":"10001","qty":"1","kg":2}`
  rest = `{"kg":"n/a","zip":"02134"},null,{"zip":10002,"qty":"02","kg":2.5}`
  imported = import_rows(from_json("[{first},{rest}]"), parcel_type(), :respelled)
  expect accepted_lines(imported)
    == [`[0]: {"zip":10001,"qty":1,"kg":2} (exact)`, `[3]: {"zip":10002,"qty":2,"kg":2} (lossy)`]

  outcome = imported.accepted[0].outcome
  expect outcome.steps.map(step => "{step}")
    == ["zip: text_to_int (exact)", "qty: text_to_int (exact)"]
  expect outcome.reverse() == from_json(first)

  expect imported.rejected
    is [RejectedRow { place: [:item(1)], .. }, RejectedRow { place: [:item(2)], .. }]
  expect problem_lines(imported) == [
    [
      "[1].qty: this field is missing",
      "[1].kg: this text can't be converted to int",
      "[1].zip: text_to_int would be respelled",
    ],
    ["[2]: this null can't be converted to record"],
  ]
}

test "a bad row doesn't hold up the others, and each has its place in the value as given" {
  good = `{"zip":1,"qty":1,"kg":1}`
  bad = `{"zip":2,"qty":"x","kg":2}`
  imported = import_rows(from_json("[[{good},{bad}]]"), parcel_type(), :respelled)
  expect accepted_lines(imported) == ["[0][0]: {good} (exact)"]
  expect imported.accepted[0].outcome.steps.is_empty()
  expect imported.rejected is [RejectedRow { place: [:item(0), :item(1)], .. }]
  expect problem_lines(imported) == [["[0][1].qty: this text can't be converted to int"]]
}

test "a value that isn't a list is one row, whose place is empty" {
  good = `{"zip":1,"qty":1,"kg":1}`
  imported = import_rows(from_json(good), parcel_type(), :respelled)
  expect accepted_lines(imported) == ["{good} (exact)"] and imported.rejected.is_empty()
  expect import_rows(:null, :int, :lossy)
    is Imported { accepted: [], rejected: [RejectedRow { place: [], problems: [_] }] }
}

test "an empty list has no rows" {
  expect import_rows(from_json(each("[]", "[[]]")), parcel_type(), :respelled) == Imported {}
}

test "a row type that allows a list fails the import" {
  ints_or_null = Type.list(:int).or_null()
  row_type = each(
    Type.list(:int),
    ints_or_null,
    ints_or_null.with_tolerance(:exact),
    ints_or_null.with_default(:null),
    Type.anything,
    Type.one_of([:int, :anything]),
  )
  expect import_rows(
    from_json(each("[]", "[[1,2]]", "1")),
    row_type,
    :respelled,
  ) fails RowTypeAllowsList {}
}

test "pages of rows are rejected, and aren't cut to their first rows" {
  pages = `[[{"id":1},{"id":2}],[{"id":3},{"id":4}]]`
  entry = each(entry_type(), entry_type().with_tolerance(:lossy))
  imported = import_rows(from_json(pages), entry, each(Grade.all))
  expect imported.accepted.is_empty()
  expect imported.rejected.map(row => row.place) == [[Segment.item(0)], [Segment.item(1)]]
  expect problem_lines(imported) == [
    ["[0]: this list can't be converted to record"],
    ["[1]: this list can't be converted to record"],
  ]
  expect result_of(pages, :list(entry)) == `[{"id":1},{"id":3}] (lossy)`
}

test "a row in a list of one is still unwrapped, and a list in its field is still cut" {
  sent = from_json(`[{"id":1},[{"id":2}],[[{"id":3},{"id":4}]],{"id":[5,6]}]`)
  imported = import_rows(sent, entry_type(), :lossy)
  expect accepted_lines(imported)
    == [`[0]: {"id":1} (exact)`, `[1]: {"id":2} (exact)`, `[3]: {"id":5} (lossy)`]
  expect problem_lines(imported) == [["[2]: this list can't be converted to record"]]
}

test "a row that's a list of several items has one problem, whatever they are" {
  expect problems_of(`["2.50",["02","2"],["x","2"]]`, :int, :exact) == [
    ["[0]: decimal_to_int would be lossy"],
    ["[1]: this list can't be converted to int"],
    ["[2]: this list can't be converted to int"],
  ]
}

test "a row that's an empty list is rejected, with or without a list of one around it" {
  imported = import_rows(from_json("[[],[[]],[1]]"), :int, each(Grade.all))
  expect accepted_lines(imported) == ["[2]: 1 (exact)"]
  expect imported.rejected.map(row => coerce.place_text(row.place)) == ["[0]", "[1]"]
  expect imported.rejected.map(row => "{row}")
    == ["[0]: this list can't be converted to int", "[1][0]: this list can't be converted to int"]
}
