import ./tests/support/helpers { accepted_lines, problem_lines, problems_of, result_of, steps_of }

test "3.0 is exactly a whole number, and 3.5 isn't" {
  whole = convert(:float(3.0), :int, :exact)
  expect whole.value == Value.int(3) and whole.grade() == :exact

  cut = convert(:float(3.5), :int, :lossy)
  expect cut.value == Value.int(3) and cut.grade() == :lossy
}

test "a tolerance allows its own grade and the better ones" {
  expect convert(:text("7"), :int, each(Grade.all)).value == Value.int(7)
  expect convert(:text("07"), :int, each(Grade.respelled, Grade.lossy)).value == Value.int(7)
  expect convert(:text("7.5"), :int, :lossy).value == Value.int(7)
}

test "a step beyond the tolerance is named in the refusal" {
  expect convert(:text("07"), :int, :exact) fails Refusal {
    reason: :over_tolerance(:text_to_int, :respelled),
    ..,
  }

  expect convert(:text("7.5"), :int, each(Grade.exact, Grade.respelled)) fails Refusal {
    reason: :over_tolerance(:decimal_to_int, :lossy),
    ..,
  }
}

test "a value that has no route is refused at any tolerance" {
  expect steps_of(:text("seven"), :int) == "refused: this text can't be converted to int"
}

test "every step of a route is listed" {
  expect steps_of(:text("1.0"), :bool)
    == "text_to_decimal (respelled), decimal_to_int (exact), int_to_bool (exact)"
  expect steps_of(:text("1.0"), each(Type.text, Type.anything)) == ""
}

test "an exact outcome is reversed along the route that it took" {
  original = each(Value.text("1"), Value.text("true"), Value.int(1), Value.float(1.0))
  outcome = convert(original, :bool, :exact)
  expect outcome.value == Value.bool(true)
  expect outcome.reverse() == original
}

test "an outcome that isn't exact can't be reversed" {
  expect convert(:text(each("07", "7.5")), :int, :lossy).reverse() is none
}

fn order_type() -> Type {
  line = Type.with_fields([("quantity", :int)])
  Type.with_fields([("paid", :bool), ("note", Type.text.or_null()), ("lines", :list(line))])
}

fn line_of(take quantity: Value) -> Value { Value.with_fields([("quantity", quantity)]) }

test "a record's fields are converted, and those that aren't named are kept" {
  original =
    Value.with_fields([("lines", line_of(:text("2"))), ("x", :text("1")), ("paid", :int(0))])
  outcome = convert(original, order_type(), :exact)
  expect outcome.value == Value.with_fields([
    ("lines", :list([line_of(:int(2))])),
    ("x", :text("1")),
    ("paid", :bool(false)),
  ])
  expect outcome.reverse() == original
  expect steps_of(original, order_type())
    == "lines.quantity: text_to_int (exact), lines: item_to_list (exact), paid: int_to_bool (exact)"
}

test "a refusal says which field is wrong or missing" {
  lines = Value.list([line_of(:int(1)), line_of(:null)])
  expect steps_of(Value.with_fields([("paid", :bool(true)), ("lines", lines)]), order_type())
    == "refused: lines[1].quantity: this null can't be converted to int"
  expect steps_of(Value.with_fields([("paid", :bool(true))]), order_type())
    == "refused: lines: this field is missing"
  expect steps_of(:int(1), order_type()) == "refused: this int can't be converted to record"
}

test "a record in a list of one is unwrapped" {
  expect steps_of(:list([line_of(:int(1))]), Type.with_fields([("quantity", :float)]))
    == "list_to_item (exact), quantity: int_to_float (exact)"
}

test "a refusal names the type that belongs at its place" {
  target = Type.one_of([:null, :list(Type.with_fields([("a", :list(Type.float.or_null()))]))])
  expect steps_of(from_json(`{"a":"x"}`), target)
    == "refused: a: this text can't be converted to one of (float, null)"
  expect steps_of(from_json(`[[2,{"a":1}]]`), target)
    == "refused: [0][0]: this int can't be converted to record"
}

test "a refusal's place counts the lists that would have been taken off" {
  grid = Type.list(:list(:int))
  expect steps_of(from_json(`[[1,"x"]]`), grid)
    == "refused: [0][1]: this text can't be converted to int"
  expect steps_of(from_json(`[[[1,"x"],[2]]]`), :list(grid))
    == "refused: [0][0][1]: this text can't be converted to int"
  expect steps_of(from_json(`[{"paid":true}]`), order_type())
    == "refused: [0].lines: this field is missing"
  expect convert(from_json(`[[1,"02"]]`), :list(:int), :exact) fails Refusal {
    place: [:item(0), :item(1)],
    ..,
  }
}

fn parcel_type() -> Type {
  Type.with_fields([
    ("zip", Type.int.with_tolerance(:exact)),
    ("qty", :int),
    ("kg", Type.int.with_tolerance(:lossy)),
  ])
}

test "a field's own tolerance may be stricter or looser than the call's" {
  expect result_of(`{"zip":"10001","qty":"02","kg":"3.5"}`, parcel_type(), :respelled)
    == `{"zip":10001,"qty":2,"kg":3} (lossy)`
  expect result_of(`{"zip":"02134","qty":"02","kg":"3.5"}`, parcel_type(), each(Grade.all))
    == "refused: zip: text_to_int would be respelled"
  expect result_of(`{"zip":"10001","qty":2.5,"kg":"3.5"}`, parcel_type(), :respelled)
    == "refused: qty: decimal_to_int would be lossy"
}

test "a cut is judged by the type that needs the item, inside the choice that was taken" {
  fields = Type.with_fields([("a", :int), ("b", Type.int.with_tolerance(:lossy).or_null())])
  target = fields.with_tolerance(:exact)
  expect result_of(`{"a":"1","b":[2,3]}`, target) == `{"a":1,"b":2} (lossy)`
  expect steps_of(from_json(`{"a":1}`), target) == ""
  expect result_of(`{"a":[2,3],"b":1}`, target) == "refused: a: list_to_item would be lossy"
  expect result_of(`{"a":1,"b":[null,3]}`, target) == "refused: b: list_to_item would be lossy"
  expect result_of(`[{"a":1},{"a":2}]`, target) == "refused: list_to_item would be lossy"
}

test "if the best route is over a tolerance, no other is tried" {
  strict = Type.int.with_tolerance(:exact)
  other = each(Type.bool.with_tolerance(:lossy), Type.decimal)
  expect result_of(`"07"`, :one_of([strict, other]), :respelled)
    == "refused: text_to_int would be respelled"
  expect steps_of(:text("07"), :one_of([:decimal, strict])) == "text_to_decimal (respelled)"
  expect result_of(`"07"`, :one_of([:decimal, strict]), :respelled) == "7 (respelled)"
}

test "a step has the innermost tolerance around the type that it serves" {
  item = Type.int.with_tolerance(:lossy).with_tolerance(:respelled)
  outcome = convert(:float(2.5), :list(Type.list(item).with_tolerance(:exact)), :exact)
  expect outcome.steps.map(step => step.tolerance?.name else "none") == ["lossy", "exact", "none"]
}

test "a tolerance doesn't hide that its type allows a list or null" {
  grade = each(Grade.all)
  either = Type.one_of([:int, Type.list(:int).with_tolerance(grade)]).with_tolerance(grade)
  expect result_of("[null,1]", either.or_null())
    == "refused: [0]: this null can't be converted to int"
  expect result_of(`{}`, Type.with_fields([("a", Type.int.or_null().with_tolerance(grade))]))
    == `{} (exact)`
}

test "a refusal for no route names the type without its tolerance" {
  loose = Type.int.with_tolerance(:lossy)
  expect convert(:text("x"), loose, :exact) fails Refusal { reason: :no_route(:text, :int), .. }
  expect result_of(`"x"`, loose.or_null())
    == "refused: this text can't be converted to one of (int, null)"
}

test "a bad row doesn't hold up the others, and each has its place in the value as given" {
  good = `{"zip":1,"qty":1,"kg":1}`
  bad = `{"zip":2,"qty":"x","kg":2}`
  imported = import_rows(from_json("[[{good},{bad}]]"), parcel_type(), :respelled)
  expect accepted_lines(imported) == ["[0][0]: {good} (exact)"]
  expect imported.accepted[0].outcome.steps.is_empty()
  expect imported.rejected is [RejectedRow { place: [:item(0), :item(1)], .. }]
  expect problem_lines(imported) == [["[0][1].qty: this text can't be converted to int"]]
}

test "a value that isn't a list is one row, whose place is empty" {
  good = `{"zip":1,"qty":1,"kg":1}`
  imported = import_rows(from_json(good), parcel_type(), :respelled)
  expect accepted_lines(imported) == ["{good} (exact)"] and imported.rejected.is_empty()
  expect import_rows(:null, :int, :lossy)
    is Imported { accepted: [], rejected: [RejectedRow { place: [], problems: [_] }] }
}

test "an empty list has no rows" {
  expect import_rows(from_json(each("[]", "[[]]")), parcel_type(), :respelled) == Imported {}
}

test "a row type that allows a list fails the import" {
  ints_or_null = Type.list(:int).or_null()
  row_type = each(
    Type.list(:int),
    ints_or_null,
    ints_or_null.with_tolerance(:exact),
    ints_or_null.with_default(:null),
    Type.anything,
    Type.one_of([:int, :anything]),
  )
  expect import_rows(
    from_json(each("[]", "[[1,2]]", "1")),
    row_type,
    :respelled,
  ) fails RowTypeAllowsList {}
}

test "an import gives each accepted row's outcome, and all of each rejected row's problems" {
  first = `{"zip":"10001","qty":"1","kg":2}`
  rest = `{"kg":"n/a","zip":"02134"},null,{"zip":10002,"qty":"02","kg":2.5}`
  imported = import_rows(from_json("[{first},{rest}]"), parcel_type(), :respelled)
  expect accepted_lines(imported)
    == [`[0]: {"zip":10001,"qty":1,"kg":2} (exact)`, `[3]: {"zip":10002,"qty":2,"kg":2} (lossy)`]

  outcome = imported.accepted[0].outcome
  expect outcome.steps.map(step => "{step}")
    == ["zip: text_to_int (exact)", "qty: text_to_int (exact)"]
  expect outcome.reverse() == from_json(first)

  expect imported.rejected
    is [RejectedRow { place: [:item(1)], .. }, RejectedRow { place: [:item(2)], .. }]
  expect problem_lines(imported) == [
    [
      "[1].qty: this field is missing",
      "[1].kg: this text can't be converted to int",
      "[1].zip: text_to_int would be respelled",
    ],
    ["[2]: this null can't be converted to record"],
  ]
}

fn entry_type() -> Type { Type.with_fields([("id", :int)]) }

test "pages of rows are rejected, and aren't cut to their first rows" {
  pages = `[[{"id":1},{"id":2}],[{"id":3},{"id":4}]]`
  entry = each(entry_type(), entry_type().with_tolerance(:lossy))
  imported = import_rows(from_json(pages), entry, each(Grade.all))
  expect imported.accepted.is_empty()
  expect imported.rejected.map(row => row.place) == [[Segment.item(0)], [Segment.item(1)]]
  expect problem_lines(imported) == [
    ["[0]: this list can't be converted to record"],
    ["[1]: this list can't be converted to record"],
  ]
  expect result_of(pages, :list(entry)) == `[{"id":1},{"id":3}] (lossy)`
}

test "a row in a list of one is still unwrapped, and a list in its field is still cut" {
  sent = from_json(`[{"id":1},[{"id":2}],[[{"id":3},{"id":4}]],{"id":[5,6]}]`)
  imported = import_rows(sent, entry_type(), :lossy)
  expect accepted_lines(imported)
    == [`[0]: {"id":1} (exact)`, `[1]: {"id":2} (exact)`, `[3]: {"id":5} (lossy)`]
  expect problem_lines(imported) == [["[2]: this list can't be converted to record"]]
}

test "a row that's a list of several items has one problem, whatever they are" {
  expect problems_of(`["2.50",["02","2"],["x","2"]]`, :int, :exact) == [
    ["[0]: decimal_to_int would be lossy"],
    ["[1]: this list can't be converted to int"],
    ["[2]: this list can't be converted to int"],
  ]
}

test "a place has its worst step as its one problem, and a cut is only named if its item has a route" {
  expect problems_of(`[{"id":"2.50"},{"id":["02","2"]},{"id":["x","2"]}]`, entry_type(), :exact)
    == [
      ["[0].id: decimal_to_int would be lossy"],
      ["[1].id: list_to_item would be lossy", "[1].id[0]: text_to_int would be respelled"],
      ["[2].id[0]: this text can't be converted to int"],
    ]
  expect result_of(`"2.50"`, :int, :exact) == "refused: text_to_decimal would be respelled"
}

test "every item's problems are given, in the choice that the refusal points into" {
  row_type = Type.with_fields([("tags", Type.list(:int).or_null())])
  sent = from_json(`[{"tags":["x",1,"2.5","y"]},{"tags":"z"},{}]`)
  imported = import_rows(sent, row_type, :respelled)
  expect accepted_lines(imported) == [`[2]: {} (exact)`]
  expect problem_lines(imported) == [
    [
      "[0].tags[0]: this text can't be converted to int",
      "[0].tags[2]: decimal_to_int would be lossy",
      "[0].tags[3]: this text can't be converted to int",
    ],
    ["[1].tags: this text can't be converted to one of (list of int, null)"],
  ]
}

test "a refusal that points into no choice is the one problem" {
  expect problems_of(`[["x",2],1]`, Type.int.or_null(), :exact)
    == [["[0]: this list can't be converted to one of (int, null)"]]
  expect problems_of(`{"id":["x",2]}`, Type.with_fields([("id", Type.int.or_null())]), :exact)
    == [["id: this list can't be converted to one of (int, null)"]]
}

test "a problem's place counts the lists that were taken off around it, and no others" {
  row_type = Type.with_fields([("a", :list(:int)), ("b", :int)])
  expect problems_of(`{"a":[[[["01"]],"02",[[3,4]]]],"b":"05"}`, row_type, :exact) == [
    [
      "a[0][0][0][0]: text_to_int would be respelled",
      "a[0][1]: text_to_int would be respelled",
      "a[0][2][0]: list_to_item would be lossy",
      "b: text_to_int would be respelled",
    ],
  ]
}

test "a rejected row holds no value of mine, and no name that the type doesn't have" {
  sent = from_json(`[{"zip":"04242","qty":"secret","kg":{"secret":4242},"secret":4242}]`)
  rejected = import_rows(sent, parcel_type(), :respelled).rejected
  logged = "{rejected} {rejected.map(row => row.place)}"
  expect logged.contains("zip") and logged.contains("qty") and logged.contains("kg")
  expect not logged.contains("secret") and not logged.contains("4242")
}

fn line_type() -> Type {
  Type.with_fields([
    ("id", :int),
    ("qty", Type.int.with_default(:int(1))),
    ("unit", Type.text.with_default(:text("each"))),
  ])
}

test "a missing field gets its default, by an exact step" {
  expect result_of(`{"id":7}`, line_type(), :exact) == `{"id":7,"qty":1,"unit":"each"} (exact)`
  expect steps_of(from_json(`{"id":7}`), line_type())
    == "qty: missing_to_default (exact), unit: missing_to_default (exact)"
}

test "added fields and their steps follow those that were sent" {
  sent = `{"unit":5,"note":"x","id":"07"}`
  expect result_of(sent, line_type(), :respelled)
    == `{"unit":"5","note":"x","id":7,"qty":1} (respelled)`
  expect steps_of(from_json(sent), line_type())
    == "unit: int_to_text (exact), id: text_to_int (respelled), qty: missing_to_default (exact)"
}

test "a field that was sent isn't missing, even if it's null, blank or has no route" {
  sent = `{"id":7,"qty":"3","unit":""}`
  expect result_of(sent, line_type(), :respelled) == `{"id":7,"qty":3,"unit":""} (exact)`
  expect steps_of(from_json(sent), line_type()) == "qty: text_to_int (exact)"

  bad = from_json(sent.replace(`"3"`, each("null", `""`, `"x"`)))
  expect convert(bad, line_type(), :respelled) fails Refusal {
    place: [:field("qty")],
    reason: :no_route(_, :int),
  }
}

test "defaults are added at any depth" {
  target = Type.with_fields([
    ("lines", :list(line_type())),
    ("tags", Type.list(:text).with_default(:list([]))),
  ])
  sent = `{"lines":[{"id":1,"qty":2,"unit":"kg"},{"id":2,"unit":"kg"}]}`
  expect result_of(sent, target, :respelled)
    == `{"lines":[{"id":1,"qty":2,"unit":"kg"},{"id":2,"unit":"kg","qty":1}],"tags":[]} (exact)`
  expect steps_of(from_json(sent), target)
    == "lines[1].qty: missing_to_default (exact), tags: missing_to_default (exact)"
}

test "a field may have a default and a tolerance, in either order" {
  kg = each(
    Type.int.with_tolerance(:lossy).with_default(:int(0)),
    Type.int.with_default(:int(0)).with_tolerance(:lossy),
  )
  target = Type.with_fields([("kg", kg)])
  expect result_of(`{}`, target, :respelled) == `{"kg":0} (exact)`
  expect result_of(`{"kg":2.5}`, target, :respelled) == `{"kg":2} (lossy)`
  expect convert(from_json(`{}`), target.with_tolerance(:exact), :respelled).steps
    is [Step { tolerance: some(:lossy), default: some(:int(0)), .. }]
}

test "reversing takes out the added fields, and keeps one that was sent with its default's value" {
  sent = each(`{"id":"7"}`, `{"qty":1,"note":"x","id":7}`, `[[{"id":1},[{"unit":5,"id":2}]]]`)
  outcome = convert(from_json(sent), :list(line_type()), :exact)
  expect to_json(outcome.reverse() else panic("it's exact")) == sent
}

test "a default that doesn't have its field's type is never added" {
  wrong = each(
    Type.int.with_default(:text("1")),
    Type.int.or_null().with_default(:float(1.0)),
    Type.one_of([:int, :list(:int)]).with_default(from_json(`[1,"2"]`)),
    Type.one_of([:int, line_type()]).with_default(from_json(`{"id":1}`)),
  )
  target = Type.with_fields([("a", wrong)])
  expect result_of(`{}`, target)
    == "refused: a: this field is missing, and its default doesn't have its type"
  expect result_of(`{"a":"2"}`, target) == `{"a":2} (exact)`
}

test "a field that allows null gets its default if it's missing, and not if it's null" {
  qty = each(Type.int.or_null().with_default(:int(1)), Type.int.with_default(:int(1)).or_null())
  target = Type.with_fields([("qty", qty)])
  expect result_of(`{}`, target) == `{"qty":1} (exact)`
  expect result_of(`{"qty":null}`, target) == `{"qty":null} (exact)`
  expect result_of(`{"qty":""}`, target) == `{"qty":null} (respelled)`
}

test "a field's default is the outermost, or else its first choice's" {
  one = Type.int.with_default(:int(1))
  two = Type.int.with_default(:int(2))
  qty = each(two.with_default(:int(1)), Type.one_of([:text, one, two]))
  expect result_of(`{}`, Type.with_fields([("qty", qty)])) == `{"qty":1} (exact)`
}

test "a default does nothing on a type that isn't a field's, and makes no record" {
  one = Type.int.with_default(:int(1))
  expect result_of("[]", :list(one)) == "[] (exact)"
  expect result_of("null", one) == "refused: this null can't be converted to int"
  expect result_of(`{}`, Type.with_fields([("a", Type.with_fields([("b", one)]))]))
    == "refused: a: this field is missing"
}

test "among choices, adding a default counts as any other exact step does" {
  target = Type.one_of([Type.with_fields([("unit", :int)]), line_type()])
  expect result_of(`{"id":1,"unit":5}`, target) == `{"id":1,"unit":5} (exact)`
  expect result_of(`{"id":1,"unit":"5"}`, target) == `{"id":1,"unit":5} (exact)`
  expect result_of(`{"id":1,"unit":"05"}`, target) == `{"id":1,"unit":"05","qty":1} (exact)`
  expect result_of(`{"id":1}`, :one_of([line_type(), :anything])) == `{"id":1} (exact)`
}

test "an import fills its rows, and leaves the fields that it would fill out of the problems" {
  sent = from_json(`[{"id":1},{"unit":"kg"},{"id":"x","qty":2.5}]`)
  imported = import_rows(sent, line_type(), :respelled)
  expect accepted_lines(imported) == [`[0]: {"id":1,"qty":1,"unit":"each"} (exact)`]
  expect problem_lines(imported) == [
    ["[1].id: this field is missing"],
    ["[2].id: this text can't be converted to int", "[2].qty: decimal_to_int would be lossy"],
  ]
}

test "the last of a repeated name wins" {
  expect to_json(Value.with_fields([("a", :int(1)), ("a", :int(2))])) == `{"a":2}`
  expect result_of(`{"a":1}`, Type.with_fields([("a", :bool), ("a", :text)])) == `{"a":"1"} (exact)`
}
