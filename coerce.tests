import ./tests/support/helpers {
  accepted_lines, parcel_type, problem_lines, problems_of, result_of, steps_of,
}

test "3.0 is exactly a whole number, and 3.5 isn't" {
  whole = convert(:float(3.0), :int, :exact)
  expect whole.value == Value.int(3) and whole.grade() == :exact

  cut = convert(:float(3.5), :int, :lossy)
  expect cut.value == Value.int(3) and cut.grade() == :lossy
}

test "a tolerance allows its own grade and the better ones" {
  expect convert(:text("7"), :int, each(Grade.all)).value == Value.int(7)
  expect convert(:text("07"), :int, each(Grade.respelled, Grade.lossy)).value == Value.int(7)
  expect convert(:text("7.5"), :int, :lossy).value == Value.int(7)
}

test "a step beyond the tolerance is named in the refusal" {
  expect convert(:text("07"), :int, :exact) fails Refusal {
    reason: :over_tolerance(:text_to_int, :respelled),
    ..,
  }

  expect convert(:text("7.5"), :int, each(Grade.exact, Grade.respelled)) fails Refusal {
    reason: :over_tolerance(:decimal_to_int, :lossy),
    ..,
  }
}

test "a value that has no route is refused at any tolerance" {
  expect steps_of(:text("seven"), :int) == "refused: this text can't be converted to int"
}

test "every step of a route is listed" {
  expect steps_of(:text("1.0"), :bool)
    == "text_to_decimal (respelled), decimal_to_int (exact), int_to_bool (exact)"
  expect steps_of(:text("1.0"), each(Type.text, Type.anything)) == ""
}

test "an exact outcome is reversed along the route that it took" {
  original = each(Value.text("1"), Value.text("true"), Value.int(1), Value.float(1.0))
  outcome = convert(original, :bool, :exact)
  expect outcome.value == Value.bool(true)
  expect outcome.reverse() == original
}

test "an outcome that isn't exact can't be reversed" {
  expect convert(:text(each("07", "7.5")), :int, :lossy).reverse() is none
}

test "a bad row doesn't hold up the others, and each has its place in the value as given" {
  good = `{"zip":1,"qty":1,"kg":1}`
  bad = `{"zip":2,"qty":"x","kg":2}`
  imported = import_rows(from_json("[[{good},{bad}]]"), parcel_type(), :respelled)
  expect accepted_lines(imported) == ["[0][0]: {good} (exact)"]
  expect imported.accepted[0].outcome.steps.is_empty()
  expect imported.rejected is [RejectedRow { place: [:item(0), :item(1)], .. }]
  expect problem_lines(imported) == [["[0][1].qty: this text can't be converted to int"]]
}

test "a value that isn't a list is one row, whose place is empty" {
  good = `{"zip":1,"qty":1,"kg":1}`
  imported = import_rows(from_json(good), parcel_type(), :respelled)
  expect accepted_lines(imported) == ["{good} (exact)"] and imported.rejected.is_empty()
  expect import_rows(:null, :int, :lossy)
    is Imported { accepted: [], rejected: [RejectedRow { place: [], problems: [_] }] }
}

test "an empty list has no rows" {
  expect import_rows(from_json(each("[]", "[[]]")), parcel_type(), :respelled) == Imported {}
}

test "a row type that allows a list fails the import" {
  ints_or_null = Type.list(:int).or_null()
  row_type = each(
    Type.list(:int),
    ints_or_null,
    ints_or_null.with_tolerance(:exact),
    ints_or_null.with_default(:null),
    Type.anything,
    Type.one_of([:int, :anything]),
  )
  expect import_rows(
    from_json(each("[]", "[[1,2]]", "1")),
    row_type,
    :respelled,
  ) fails RowTypeAllowsList {}
}

test "an import gives each accepted row's outcome, and all of each rejected row's problems" {
  first = `{"zip":"10001","qty":"1","kg":2}`
  rest = `{"kg":"n/a","zip":"02134"},null,{"zip":10002,"qty":"02","kg":2.5}`
  imported = import_rows(from_json("[{first},{rest}]"), parcel_type(), :respelled)
  expect accepted_lines(imported)
    == [`[0]: {"zip":10001,"qty":1,"kg":2} (exact)`, `[3]: {"zip":10002,"qty":2,"kg":2} (lossy)`]

  outcome = imported.accepted[0].outcome
  expect outcome.steps.map(step => "{step}")
    == ["zip: text_to_int (exact)", "qty: text_to_int (exact)"]
  expect outcome.reverse() == from_json(first)

  expect imported.rejected
    is [RejectedRow { place: [:item(1)], .. }, RejectedRow { place: [:item(2)], .. }]
  expect problem_lines(imported) == [
    [
      "[1].qty: this field is missing",
      "[1].kg: this text can't be converted to int",
      "[1].zip: text_to_int would be respelled",
    ],
    ["[2]: this null can't be converted to record"],
  ]
}

fn entry_type() -> Type { Type.with_fields([("id", :int)]) }

test "pages of rows are rejected, and aren't cut to their first rows" {
  pages = `[[{"id":1},{"id":2}],[{"id":3},{"id":4}]]`
  entry = each(entry_type(), entry_type().with_tolerance(:lossy))
  imported = import_rows(from_json(pages), entry, each(Grade.all))
  expect imported.accepted.is_empty()
  expect imported.rejected.map(row => row.place) == [[Segment.item(0)], [Segment.item(1)]]
  expect problem_lines(imported) == [
    ["[0]: this list can't be converted to record"],
    ["[1]: this list can't be converted to record"],
  ]
  expect result_of(pages, :list(entry)) == `[{"id":1},{"id":3}] (lossy)`
}

test "a row in a list of one is still unwrapped, and a list in its field is still cut" {
  sent = from_json(`[{"id":1},[{"id":2}],[[{"id":3},{"id":4}]],{"id":[5,6]}]`)
  imported = import_rows(sent, entry_type(), :lossy)
  expect accepted_lines(imported)
    == [`[0]: {"id":1} (exact)`, `[1]: {"id":2} (exact)`, `[3]: {"id":5} (lossy)`]
  expect problem_lines(imported) == [["[2]: this list can't be converted to record"]]
}

test "a row that's a list of several items has one problem, whatever they are" {
  expect problems_of(`["2.50",["02","2"],["x","2"]]`, :int, :exact) == [
    ["[0]: decimal_to_int would be lossy"],
    ["[1]: this list can't be converted to int"],
    ["[2]: this list can't be converted to int"],
  ]
}

test "a place has its worst step as its one problem, and a cut is only named if its item has a route" {
  expect problems_of(`[{"id":"2.50"},{"id":["02","2"]},{"id":["x","2"]}]`, entry_type(), :exact)
    == [
      ["[0].id: decimal_to_int would be lossy"],
      ["[1].id: list_to_item would be lossy", "[1].id[0]: text_to_int would be respelled"],
      ["[2].id[0]: this text can't be converted to int"],
    ]
  expect result_of(`"2.50"`, :int, :exact) == "refused: text_to_decimal would be respelled"
}

test "every item's problems are given, in the choice that the refusal points into" {
  row_type = Type.with_fields([("tags", Type.list(:int).or_null())])
  sent = from_json(`[{"tags":["x",1,"2.5","y"]},{"tags":"z"},{}]`)
  imported = import_rows(sent, row_type, :respelled)
  expect accepted_lines(imported) == [`[2]: {} (exact)`]
  expect problem_lines(imported) == [
    [
      "[0].tags[0]: this text can't be converted to int",
      "[0].tags[2]: decimal_to_int would be lossy",
      "[0].tags[3]: this text can't be converted to int",
    ],
    ["[1].tags: this text can't be converted to one of (list of int, null)"],
  ]
}

test "a refusal that points into no choice is the one problem" {
  expect problems_of(`[["x",2],1]`, Type.int.or_null(), :exact)
    == [["[0]: this list can't be converted to one of (int, null)"]]
  expect problems_of(`{"id":["x",2]}`, Type.with_fields([("id", Type.int.or_null())]), :exact)
    == [["id: this list can't be converted to one of (int, null)"]]
}

test "a problem's place counts the lists that were taken off around it, and no others" {
  row_type = Type.with_fields([("a", :list(:int)), ("b", :int)])
  expect problems_of(`{"a":[[[["01"]],"02",[[3,4]]]],"b":"05"}`, row_type, :exact) == [
    [
      "a[0][0][0][0]: text_to_int would be respelled",
      "a[0][1]: text_to_int would be respelled",
      "a[0][2][0]: list_to_item would be lossy",
      "b: text_to_int would be respelled",
    ],
  ]
}

test "a rejected row holds no value of mine, and no name that the type doesn't have" {
  sent = from_json(`[{"zip":"04242","qty":"secret","kg":{"secret":4242},"secret":4242}]`)
  rejected = import_rows(sent, parcel_type(), :respelled).rejected
  logged = "{rejected} {rejected.map(row => row.place)}"
  expect logged.contains("zip") and logged.contains("qty") and logged.contains("kg")
  expect not logged.contains("secret") and not logged.contains("4242")
}
