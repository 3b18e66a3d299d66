// What converting gives, as a line such as "text_to_int (exact)".
fn steps_of(value: Value, target: Type) -> Text {
  outcome = convert(value, target, :lossy) catch refusal { return "refused: {refusal}" }
  outcome.steps.map(step => "{step}").join(", ")
}

test "3.0 is exactly a whole number, and 3.5 isn't" {
  whole = convert(:float(3.0), :int, :exact)
  expect whole.value == Value.int(3) and whole.grade() == :exact

  cut = convert(:float(3.5), :int, :lossy)
  expect cut.value == Value.int(3) and cut.grade() == :lossy
}

test "a tolerance allows its own grade and the better ones" {
  expect convert(:text("7"), :int, each(Grade.all)).value == Value.int(7)
  expect convert(:text("07"), :int, each(Grade.respelled, Grade.lossy)).value == Value.int(7)
  expect convert(:text("7.5"), :int, :lossy).value == Value.int(7)
}

test "a step beyond the tolerance is named in the refusal" {
  expect convert(:text("07"), :int, :exact) fails Refusal {
    reason: :over_tolerance(:text_to_int, :respelled),
    ..,
  }

  expect convert(:text("7.5"), :int, each(Grade.exact, Grade.respelled)) fails Refusal {
    reason: :over_tolerance(:decimal_to_int, :lossy),
    ..,
  }
}

test "a value that has no route is refused at any tolerance" {
  expect steps_of(:text("seven"), :int) == "refused: this text can't be converted to int"
}

test "every step of a route is listed" {
  expect steps_of(:text("1.0"), :bool)
    == "text_to_decimal (respelled), decimal_to_int (exact), int_to_bool (exact)"
  expect steps_of(:text("1.0"), each(Type.text, Type.anything)) == ""
}

test "an exact outcome is reversed along the route that it took" {
  original = each(Value.text("1"), Value.text("true"), Value.int(1), Value.float(1.0))
  outcome = convert(original, :bool, :exact)
  expect outcome.value == Value.bool(true)
  expect outcome.reverse() == original
}

test "an outcome that isn't exact can't be reversed" {
  expect convert(:text(each("07", "7.5")), :int, :lossy).reverse() is none
}

fn ints(numbers: [Int]) -> Value { :list(numbers.map(number => Value.int(number))) }

test "a single item is wrapped where a list belongs" {
  outcome = convert(:text("5"), :list(:int), :exact)
  expect outcome.value == ints([5])
  expect outcome.reverse() == Value.text("5")
  expect steps_of(:text("5"), :list(:int)) == "text_to_int (exact), item_to_list (exact)"
}

test "a list of one is unwrapped exactly, and a longer one loses the rest" {
  expect steps_of(:list([:text("5")]), :int) == "list_to_item (exact), text_to_int (exact)"
  expect steps_of(ints([5, 6]), :int) == "list_to_item (lossy)"
  expect convert(ints([5, 6]), :int, :lossy).value == Value.int(5)
  expect steps_of(ints([]), :int) == "refused: this list can't be converted to int"
}

test "each item is graded by itself, and the list has the worst grade" {
  mixed = Value.list([:int(1), :text("02"), :float(3.5), :float(4.0)])
  expect steps_of(mixed, :list(:int))
    == "[1]: text_to_int (respelled), [2]: float_to_int (lossy), [3]: float_to_int (exact)"
  expect convert(mixed, :list(:int), :lossy).grade() == :lossy
  expect convert(mixed, :list(:int), :respelled) fails Refusal { place: [:item(2)], .. }
}

test "an item that has no route is never skipped" {
  expect steps_of(:list([ints([1]), :list([:int(2), :text("x")])]), :list(:list(:int)))
    == "refused: [1][1]: this text can't be converted to int"
}

test "an extra list around a list is taken off, if that saves its items" {
  original = Value.list([:list([ints([1, 2])])])
  outcome = convert(original, :list(:text), :exact)
  expect outcome.value == Value.list([:text("1"), :text("2")])
  expect outcome.reverse() == original
  expect convert(original, :list(:list(:int)), :exact).value == Value.list([ints([1, 2])])
}

test "if something has to be lost, items are kept where they can be" {
  expect convert(:list([:list([:float(1.5), :float(2.5)])]), :list(:int), :lossy).value
    == ints([1, 2])
}

test "of several types, one that loses nothing is chosen, whatever the tolerance allows" {
  number = Type.one_of([:int, :float])
  expect convert(:text("3.5"), number, :lossy).value == Value.float(3.5)
  expect convert(:text("3"), number, :lossy).value == Value.int(3)

  float_first = Type.one_of([:float, :int])
  expect convert(:text("3"), float_first, :lossy).value == Value.float(3.0)
  expect convert(:text("9007199254740993"), float_first, :lossy).value
    == Value.int(9007199254740993)
  expect convert(ints([1, 2]), :one_of([:int, :list(:text)]), :lossy).grade() == :exact
}

test "if every type loses something, the smallest loss is chosen" {
  pi = Value.text("3.14159265358979323846")
  expect convert(pi, :one_of([:int, :float]), :lossy).value == Value.float(3.141592653589793)
  expect steps_of(:int((1 << 53) + 1), :one_of([:bool, :float])) == "int_to_float (lossy)"

  halves = Value.list([:float(1.5), :float(2.5)])
  expect convert(halves, :one_of([:float, :list(:int)]), :lossy).value == ints([1, 2])
}

test "a value that already has one of the types is left alone" {
  expect steps_of(:text("3"), :one_of([:int, :text])) == ""
  expect steps_of(each(Value.null, Value.text("")), Type.text.or_null()) == ""
}

test "blank text is null only where null is allowed" {
  expect steps_of(:text(""), Type.int.or_null()) == "text_to_null (respelled)"
  expect steps_of(:text(""), :int) == "refused: this text can't be converted to int"
}

test "when no choice works, the refusal is from the one that got furthest" {
  expect steps_of(:text("x"), Type.int.or_null())
    == "refused: this text can't be converted to one of (int, null)"
  expect steps_of(:list([:int(1), :text("x")]), Type.list(:int).or_null())
    == "refused: [1]: this text can't be converted to int"
  expect convert(:null, :one_of([]), :lossy) fails Refusal { reason: :no_route(:null, _), .. }
}

fn order_type() -> Type {
  line = Type.with_fields([("quantity", :int)])
  Type.with_fields([("paid", :bool), ("note", Type.text.or_null()), ("lines", :list(line))])
}

fn line_of(take quantity: Value) -> Value { Value.with_fields([("quantity", quantity)]) }

test "a record's fields are converted, and those that aren't named are kept" {
  original =
    Value.with_fields([("lines", line_of(:text("2"))), ("x", :text("1")), ("paid", :int(0))])
  outcome = convert(original, order_type(), :exact)
  expect outcome.value == Value.with_fields([
    ("lines", :list([line_of(:int(2))])),
    ("x", :text("1")),
    ("paid", :bool(false)),
  ])
  expect outcome.reverse() == original
  expect steps_of(original, order_type())
    == "lines.quantity: text_to_int (exact), lines: item_to_list (exact), paid: int_to_bool (exact)"
}

test "a refusal says which field is wrong or missing" {
  lines = Value.list([line_of(:int(1)), line_of(:null)])
  expect steps_of(Value.with_fields([("paid", :bool(true)), ("lines", lines)]), order_type())
    == "refused: lines[1].quantity: this null can't be converted to int"
  expect steps_of(Value.with_fields([("paid", :bool(true))]), order_type())
    == "refused: lines: this field is missing"
  expect steps_of(:int(1), order_type()) == "refused: this int can't be converted to record"
}

test "a record in a list of one is unwrapped" {
  expect steps_of(:list([line_of(:int(1))]), Type.with_fields([("quantity", :float)]))
    == "list_to_item (exact), quantity: int_to_float (exact)"
}

test "a refusal names the type that belongs at its place" {
  target = Type.one_of([:null, :list(Type.with_fields([("a", :list(Type.float.or_null()))]))])
  expect steps_of(from_json(`{"a":"x"}`), target)
    == "refused: a: this text can't be converted to one of (float, null)"
  expect steps_of(from_json(`[[2,{"a":1}]]`), target)
    == "refused: [0][0]: this int can't be converted to record"
}

test "a refusal's place counts the lists that would have been taken off" {
  grid = Type.list(:list(:int))
  expect steps_of(from_json(`[[1,"x"]]`), grid)
    == "refused: [0][1]: this text can't be converted to int"
  expect steps_of(from_json(`[[[1,"x"],[2]]]`), :list(grid))
    == "refused: [0][0][1]: this text can't be converted to int"
  expect steps_of(from_json(`[{"paid":true}]`), order_type())
    == "refused: [0].lines: this field is missing"
  expect convert(from_json(`[[1,"02"]]`), :list(:int), :exact) fails Refusal {
    place: [:item(0), :item(1)],
    ..,
  }
}

// What some JSON is converted to, as a line such as "[1,3] (lossy)".
fn result_of(source: Str, target: Type, tolerance: Grade = :lossy) -> Text {
  outcome = convert(from_json(source), target, tolerance) catch refusal {
    return "refused: {refusal}"
  }

  "{to_json(outcome.value)} ({outcome.grade().name})"
}

// JSON for 1,000 rows, of which row 500 has this weight.
fn rows_with(weight: Str) -> Text {
  rows = List.filled_by(1_000, at => `{"kg":_}`.replace("_", if at == 500 { weight } else { "7" }))
  "[{rows.join(",")}]"
}

test "an extra list around my rows doesn't cost me any of them" {
  rows = Type.list(Type.with_fields([("kg", :int)]))
  fault = "[500].kg: this text can't be converted to int"
  expect result_of(rows_with(`"n/a"`), rows) == "refused: {fault}"
  expect result_of("[{rows_with(`"n/a"`)}]", rows) == "refused: [0]{fault}"
  expect result_of("[[{rows_with(`"n/a"`)}]]", rows) == "refused: [0][0]{fault}"

  sent = rows_with("[2,3]")
  expect result_of(each(sent, "[{sent}]", "[[{sent}]]"), rows) == "{rows_with("2")} (lossy)"
}

test "a list inside lists of one has each item converted, or is refused at its fault" {
  expect result_of(`[[{"id":1},{"id":"x"},{"id":3}]]`, :list(Type.with_fields([("id", :int)])))
    == "refused: [0][1].id: this text can't be converted to int"
  expect result_of("[[1,2,3,[4,5]]]", :list(:int)) == "[1,2,3,4] (lossy)"
  expect result_of("[[[1,2],[3,4]]]", :list(:int)) == "[1,3] (lossy)"
  expect result_of(`{"tags":[[1,"x"]]}`, Type.with_fields([("tags", :list(:int))]))
    == "refused: tags[0][1]: this text can't be converted to int"
}

test "a bad cell doesn't turn a list of rows into one row" {
  row = Type.with_fields([("kg", :int)])
  target = Type.one_of(each([row, :list(row)], [Type.list(row), row]))
  expect result_of(rows_with(`"n/a"`), target)
    == "refused: [500].kg: this text can't be converted to int"
  expect result_of(rows_with("[2,3]"), target) == "{rows_with("2")} (lossy)"
}

test "no choice cuts a list, if any choice allows one" {
  optional = Type.list(:int).or_null()
  expect result_of("[null,1,2]", optional) == "refused: [0]: this null can't be converted to int"
  expect result_of("[1,null,2]", optional) == "refused: [1]: this null can't be converted to int"
  expect result_of("[null]", optional) == "null (exact)"

  either = each(Type.one_of([:int, :list(:int)]), :one_of([Type.int.or_null(), optional]))
  expect result_of(`[1,"x",2]`, either) == "refused: [1]: this text can't be converted to int"
  expect result_of(`[1,"2",[3,4]]`, either) == "[1,2,3] (lossy)"
}

test "any other list is cut to its first item, where a single item belongs" {
  expect result_of(`[[1,"x"],[2,"y"]]`, :list(:int)) == "[1,2] (lossy)"
  expect result_of("[null,1,2]", Type.int.or_null()) == "null (lossy)"
  expect result_of(`[[{"id":1},{"id":[2,3]}]]`, :list(:list(Type.with_fields([("id", :int)]))))
    == `[[{"id":1},{"id":2}]] (lossy)`
}

test "an item or a field goes by its type in each choice" {
  target = Type.one_of([Type.with_fields([("a", :list(:int))]), Type.with_fields([("a", :int)])])
  expect result_of(`{"a":[1,"x"]}`, target) == `{"a":1} (lossy)`
}

test "only the worst kind of loss counts, and not how often it occurs" {
  expect result_of("[[[1,2],[3,[4,5]]]]", :list(:list(:int))) == "[[1,3]] (lossy)"
}

fn table_type() -> Type { :list(:list(:int)) }

test "a bad cell doesn't turn a table inside an extra list into its first column" {
  rows = List.filled_by(1_000, at => if at == 500 { `[7,"n/a",9]` } else { "[7,8,9]" })
  sent = "[{rows.join(",")}]"
  fault = "[500][1]: this text can't be converted to int"
  expect result_of(sent, table_type()) == "refused: {fault}"
  expect result_of("[{sent}]", table_type()) == "refused: [0]{fault}"
}

test "a table with no route is refused at its fault, whatever lists are around it" {
  expect result_of(`[[[1,2],[3,"x"]]]`, table_type())
    == "refused: [0][1][1]: this text can't be converted to int"
  expect result_of(`[[1,2,[3,"x"]]]`, table_type())
    == "refused: [0][2][1]: this text can't be converted to int"
  expect result_of(`{"t":[[[[1,2],[3,"x"]]]]}`, Type.with_fields([("t", table_type().or_null())]))
    == "refused: t[0][0][1][1]: this text can't be converted to int"
}

test "a list that has a route without its outer lists takes the best, with or without them" {
  expect result_of("[[[1,2],[3,4.5]]]", table_type()) == "[[1,2],[3,4]] (lossy)"
  expect result_of("[[[1,2],[3,[4,5]]]]", table_type()) == "[[1,3]] (lossy)"
  expect result_of(`[[[1,"x"],[2,"y"]]]`, :list(:int)) == "[1,2] (lossy)"
}

test "a choice that only had a route by the outer lists gives way to one that has its own" {
  sent = each(`[[1,2],[3,"x"]]`, `[[[1,2],[3,"x"]]]`)
  expect result_of(sent, :one_of([table_type(), :list(:int)])) == "[1,3] (lossy)"
}

fn parcel_type() -> Type {
  Type.with_fields([
    ("zip", Type.int.with_tolerance(:exact)),
    ("qty", :int),
    ("kg", Type.int.with_tolerance(:lossy)),
  ])
}

test "a field's own tolerance may be stricter or looser than the call's" {
  expect result_of(`{"zip":"10001","qty":"02","kg":"3.5"}`, parcel_type(), :respelled)
    == `{"zip":10001,"qty":2,"kg":3} (lossy)`
  expect result_of(`{"zip":"02134","qty":"02","kg":"3.5"}`, parcel_type(), each(Grade.all))
    == "refused: zip: text_to_int would be respelled"
  expect result_of(`{"zip":"10001","qty":2.5,"kg":"3.5"}`, parcel_type(), :respelled)
    == "refused: qty: decimal_to_int would be lossy"
}

test "a cut is judged by the type that needs the item, inside the choice that was taken" {
  fields = Type.with_fields([("a", :int), ("b", Type.int.with_tolerance(:lossy).or_null())])
  target = fields.with_tolerance(:exact)
  expect result_of(`{"a":"1","b":[2,3]}`, target) == `{"a":1,"b":2} (lossy)`
  expect steps_of(from_json(`{"a":1}`), target) == ""
  expect result_of(`{"a":[2,3],"b":1}`, target) == "refused: a: list_to_item would be lossy"
  expect result_of(`{"a":1,"b":[null,3]}`, target) == "refused: b: list_to_item would be lossy"
  expect result_of(`[{"a":1},{"a":2}]`, target) == "refused: list_to_item would be lossy"
}

test "if the best route is over a tolerance, no other is tried" {
  strict = Type.int.with_tolerance(:exact)
  other = each(Type.bool.with_tolerance(:lossy), Type.decimal)
  expect result_of(`"07"`, :one_of([strict, other]), :respelled)
    == "refused: text_to_int would be respelled"
  expect steps_of(:text("07"), :one_of([:decimal, strict])) == "text_to_decimal (respelled)"
  expect result_of(`"07"`, :one_of([:decimal, strict]), :respelled) == "7 (respelled)"
}

test "a step has the innermost tolerance around the type that it serves" {
  item = Type.int.with_tolerance(:lossy).with_tolerance(:respelled)
  outcome = convert(:float(2.5), :list(Type.list(item).with_tolerance(:exact)), :exact)
  expect outcome.steps.map(step => step.tolerance?.name else "none") == ["lossy", "exact", "none"]
}

test "a tolerance doesn't hide that its type allows a list or null" {
  grade = each(Grade.all)
  either = Type.one_of([:int, Type.list(:int).with_tolerance(grade)]).with_tolerance(grade)
  expect result_of("[null,1]", either.or_null())
    == "refused: [0]: this null can't be converted to int"
  expect result_of(`{}`, Type.with_fields([("a", Type.int.or_null().with_tolerance(grade))]))
    == `{} (exact)`
}

test "a refusal for no route names the type without its tolerance" {
  loose = Type.int.with_tolerance(:lossy)
  expect convert(:text("x"), loose, :exact) fails Refusal { reason: :no_route(:text, :int), .. }
  expect result_of(`"x"`, loose.or_null())
    == "refused: this text can't be converted to one of (int, null)"
}

// Each accepted row, as a line such as "[0]: 7 (exact)".
fn Imported.accepted_lines(self) -> List<Text> {
  @accepted.map(row => {
    places.locate(row.place, "{to_json(row.outcome.value)} ({row.outcome.grade().name})")
  })
}

// Each rejected row's problems, as lines.
fn Imported.problem_lines(self) -> List<List<Text>> {
  @rejected.map(row => row.problems.map(problem => "{problem}"))
}

test "a bad row doesn't hold up the others, and each has its place in the value as given" {
  good = `{"zip":1,"qty":1,"kg":1}`
  bad = `{"zip":2,"qty":"x","kg":2}`
  imported = import_rows(from_json("[[{good},{bad}]]"), parcel_type(), :respelled)
  expect imported.accepted_lines() == ["[0][0]: {good} (exact)"]
  expect imported.accepted[0].outcome.steps.is_empty()
  expect imported.rejected is [RejectedRow { place: [:item(0), :item(1)], .. }]
  expect imported.problem_lines() == [["[0][1].qty: this text can't be converted to int"]]
}

test "a value that isn't a list is one row, whose place is empty" {
  good = `{"zip":1,"qty":1,"kg":1}`
  imported = import_rows(from_json(good), parcel_type(), :respelled)
  expect imported.accepted_lines() == ["{good} (exact)"] and imported.rejected.is_empty()
  expect import_rows(:null, :int, :lossy)
    is Imported { accepted: [], rejected: [RejectedRow { place: [], problems: [_] }] }
}

test "an empty list has no rows" {
  expect import_rows(from_json(each("[]", "[[]]")), parcel_type(), :respelled) == Imported {}
}

test "a row type that allows a list fails the import" {
  ints_or_null = Type.list(:int).or_null()
  row_type = each(
    Type.list(:int),
    ints_or_null,
    ints_or_null.with_tolerance(:exact),
    ints_or_null.with_default(:null),
    Type.anything,
    Type.one_of([:int, :anything]),
  )
  expect import_rows(
    from_json(each("[]", "[[1,2]]", "1")),
    row_type,
    :respelled,
  ) fails RowTypeAllowsList {}
}

test "an import gives each accepted row's outcome, and all of each rejected row's problems" {
  first = `{"zip":"10001","qty":"1","kg":2}`
  rest = `{"kg":"n/a","zip":"02134"},null,{"zip":10002,"qty":"02","kg":2.5}`
  imported = import_rows(from_json("[{first},{rest}]"), parcel_type(), :respelled)
  expect imported.accepted_lines()
    == [`[0]: {"zip":10001,"qty":1,"kg":2} (exact)`, `[3]: {"zip":10002,"qty":2,"kg":2} (lossy)`]

  outcome = imported.accepted[0].outcome
  expect outcome.steps.map(step => "{step}")
    == ["zip: text_to_int (exact)", "qty: text_to_int (exact)"]
  expect outcome.reverse() == from_json(first)

  expect imported.rejected
    is [RejectedRow { place: [:item(1)], .. }, RejectedRow { place: [:item(2)], .. }]
  expect imported.problem_lines() == [
    [
      "[1].qty: this field is missing",
      "[1].kg: this text can't be converted to int",
      "[1].zip: text_to_int would be respelled",
    ],
    ["[2]: this null can't be converted to record"],
  ]
}

fn problems_of(source: Str, row_type: Type, tolerance: Grade) -> List<List<Text>> {
  import_rows(from_json(source), row_type, tolerance).problem_lines()
}

fn entry_type() -> Type { Type.with_fields([("id", :int)]) }

test "pages of rows are rejected, and aren't cut to their first rows" {
  pages = `[[{"id":1},{"id":2}],[{"id":3},{"id":4}]]`
  entry = each(entry_type(), entry_type().with_tolerance(:lossy))
  imported = import_rows(from_json(pages), entry, each(Grade.all))
  expect imported.accepted.is_empty()
  expect imported.rejected.map(row => row.place) == [[Segment.item(0)], [Segment.item(1)]]
  expect imported.problem_lines() == [
    ["[0]: this list can't be converted to record"],
    ["[1]: this list can't be converted to record"],
  ]
  expect result_of(pages, :list(entry)) == `[{"id":1},{"id":3}] (lossy)`
}

test "a row in a list of one is still unwrapped, and a list in its field is still cut" {
  sent = from_json(`[{"id":1},[{"id":2}],[[{"id":3},{"id":4}]],{"id":[5,6]}]`)
  imported = import_rows(sent, entry_type(), :lossy)
  expect imported.accepted_lines()
    == [`[0]: {"id":1} (exact)`, `[1]: {"id":2} (exact)`, `[3]: {"id":5} (lossy)`]
  expect imported.problem_lines() == [["[2]: this list can't be converted to record"]]
}

test "a row that's a list of several items has one problem, whatever they are" {
  expect problems_of(`["2.50",["02","2"],["x","2"]]`, :int, :exact) == [
    ["[0]: decimal_to_int would be lossy"],
    ["[1]: this list can't be converted to int"],
    ["[2]: this list can't be converted to int"],
  ]
}

test "a place has its worst step as its one problem, and a cut is only named if its item has a route" {
  expect problems_of(`[{"id":"2.50"},{"id":["02","2"]},{"id":["x","2"]}]`, entry_type(), :exact)
    == [
      ["[0].id: decimal_to_int would be lossy"],
      ["[1].id: list_to_item would be lossy", "[1].id[0]: text_to_int would be respelled"],
      ["[2].id[0]: this text can't be converted to int"],
    ]
  expect result_of(`"2.50"`, :int, :exact) == "refused: text_to_decimal would be respelled"
}

test "every item's problems are given, in the choice that the refusal points into" {
  row_type = Type.with_fields([("tags", Type.list(:int).or_null())])
  sent = from_json(`[{"tags":["x",1,"2.5","y"]},{"tags":"z"},{}]`)
  imported = import_rows(sent, row_type, :respelled)
  expect imported.accepted_lines() == [`[2]: {} (exact)`]
  expect imported.problem_lines() == [
    [
      "[0].tags[0]: this text can't be converted to int",
      "[0].tags[2]: decimal_to_int would be lossy",
      "[0].tags[3]: this text can't be converted to int",
    ],
    ["[1].tags: this text can't be converted to one of (list of int, null)"],
  ]
}

test "a refusal that points into no choice is the one problem" {
  expect problems_of(`[["x",2],1]`, Type.int.or_null(), :exact)
    == [["[0]: this list can't be converted to one of (int, null)"]]
  expect problems_of(`{"id":["x",2]}`, Type.with_fields([("id", Type.int.or_null())]), :exact)
    == [["id: this list can't be converted to one of (int, null)"]]
}

test "a problem's place counts the lists that were taken off around it, and no others" {
  row_type = Type.with_fields([("a", :list(:int)), ("b", :int)])
  expect problems_of(`{"a":[[[["01"]],"02",[[3,4]]]],"b":"05"}`, row_type, :exact) == [
    [
      "a[0][0][0][0]: text_to_int would be respelled",
      "a[0][1]: text_to_int would be respelled",
      "a[0][2][0]: list_to_item would be lossy",
      "b: text_to_int would be respelled",
    ],
  ]
}

test "a rejected row holds no value of mine, and no name that the type doesn't have" {
  sent = from_json(`[{"zip":"04242","qty":"secret","kg":{"secret":4242},"secret":4242}]`)
  rejected = import_rows(sent, parcel_type(), :respelled).rejected
  logged = "{rejected} {rejected.map(row => row.place)}"
  expect logged.contains("zip") and logged.contains("qty") and logged.contains("kg")
  expect not logged.contains("secret") and not logged.contains("4242")
}

fn card_type() -> Type { Type.with_fields([("number", :int), ("cvc", :int)]) }

fn transfer_type() -> Type { Type.with_fields([("iban", :text), ("fee", :int)]) }

fn payment_type() -> Type { :one_of([card_type(), transfer_type()]) }

test "a record with no route is refused by the choice that names most of its fields" {
  payment = each(payment_type(), payment_type().or_null())
  expect result_of(`{"iban":"DE1","fee":"x"}`, payment)
    == "refused: fee: this text can't be converted to int"

  sent = `[{"iban":"DE1"},{"number":"x","fee":"y"},{"number":1,"iban":null,"fee":"y"}]`
  expect problems_of(sent, payment, :lossy) == [
    ["[0].fee: this field is missing"],
    ["[1].cvc: this field is missing", "[1].number: this text can't be converted to int"],
    [
      "[2].iban: this null can't be converted to text",
      "[2].fee: this text can't be converted to int",
    ],
  ]
}

test "a record that's taken out of a list is refused by that choice too" {
  sent = each(`[{"iban":"DE1","fee":"x"}]`, `[{"iban":"DE1","fee":"x"},{"number":1,"cvc":2}]`)
  expect result_of(sent, payment_type()) == "refused: [0].fee: this text can't be converted to int"
}

test "only a record choice is passed over, and nested choices count as one list" {
  deep = Type.with_fields([("iban", Type.with_fields([("a", card_type())]))])
  transfers = Type.list(Type.with_fields([("iban", card_type())]))
  sent = `{"iban":{"a":{}},"fee":"x"}`
  expect result_of(sent, :one_of([deep, transfers]))
    == "refused: iban.a.number: this field is missing"
  expect result_of(sent, :one_of([:one_of([deep, transfers]), transfer_type()]))
    == "refused: iban.number: this field is missing"
}

test "a record takes a choice that it has a route to, even one that names none of its fields" {
  cash = Type.with_fields([("change", Type.int.with_default(:int(0)))])
  expect result_of(`{"iban":"DE1","fee":"x"}`, :one_of([transfer_type(), cash]), :exact)
    == `{"iban":"DE1","fee":"x","change":0} (exact)`
}

fn line_type() -> Type {
  Type.with_fields([
    ("id", :int),
    ("qty", Type.int.with_default(:int(1))),
    ("unit", Type.text.with_default(:text("each"))),
  ])
}

test "a missing field gets its default, by an exact step" {
  expect result_of(`{"id":7}`, line_type(), :exact) == `{"id":7,"qty":1,"unit":"each"} (exact)`
  expect steps_of(from_json(`{"id":7}`), line_type())
    == "qty: missing_to_default (exact), unit: missing_to_default (exact)"
}

test "added fields and their steps follow those that were sent" {
  sent = `{"unit":5,"note":"x","id":"07"}`
  expect result_of(sent, line_type(), :respelled)
    == `{"unit":"5","note":"x","id":7,"qty":1} (respelled)`
  expect steps_of(from_json(sent), line_type())
    == "unit: int_to_text (exact), id: text_to_int (respelled), qty: missing_to_default (exact)"
}

test "a field that was sent isn't missing, even if it's null, blank or has no route" {
  sent = `{"id":7,"qty":"3","unit":""}`
  expect result_of(sent, line_type(), :respelled) == `{"id":7,"qty":3,"unit":""} (exact)`
  expect steps_of(from_json(sent), line_type()) == "qty: text_to_int (exact)"

  bad = from_json(sent.replace(`"3"`, each("null", `""`, `"x"`)))
  expect convert(bad, line_type(), :respelled) fails Refusal {
    place: [:field("qty")],
    reason: :no_route(_, :int),
  }
}

test "defaults are added at any depth" {
  target = Type.with_fields([
    ("lines", :list(line_type())),
    ("tags", Type.list(:text).with_default(:list([]))),
  ])
  sent = `{"lines":[{"id":1,"qty":2,"unit":"kg"},{"id":2,"unit":"kg"}]}`
  expect result_of(sent, target, :respelled)
    == `{"lines":[{"id":1,"qty":2,"unit":"kg"},{"id":2,"unit":"kg","qty":1}],"tags":[]} (exact)`
  expect steps_of(from_json(sent), target)
    == "lines[1].qty: missing_to_default (exact), tags: missing_to_default (exact)"
}

test "a field may have a default and a tolerance, in either order" {
  kg = each(
    Type.int.with_tolerance(:lossy).with_default(:int(0)),
    Type.int.with_default(:int(0)).with_tolerance(:lossy),
  )
  target = Type.with_fields([("kg", kg)])
  expect result_of(`{}`, target, :respelled) == `{"kg":0} (exact)`
  expect result_of(`{"kg":2.5}`, target, :respelled) == `{"kg":2} (lossy)`
  expect convert(from_json(`{}`), target.with_tolerance(:exact), :respelled).steps
    is [Step { tolerance: some(:lossy), default: some(:int(0)), .. }]
}

test "reversing takes out the added fields, and keeps one that was sent with its default's value" {
  sent = each(`{"id":"7"}`, `{"qty":1,"note":"x","id":7}`, `[[{"id":1},[{"unit":5,"id":2}]]]`)
  outcome = convert(from_json(sent), :list(line_type()), :exact)
  expect to_json(outcome.reverse() else panic("it's exact")) == sent
}

test "a default that doesn't have its field's type is never added" {
  wrong = each(
    Type.int.with_default(:text("1")),
    Type.int.or_null().with_default(:float(1.0)),
    Type.one_of([:int, :list(:int)]).with_default(from_json(`[1,"2"]`)),
    Type.one_of([:int, line_type()]).with_default(from_json(`{"id":1}`)),
  )
  target = Type.with_fields([("a", wrong)])
  expect result_of(`{}`, target)
    == "refused: a: this field is missing, and its default doesn't have its type"
  expect result_of(`{"a":"2"}`, target) == `{"a":2} (exact)`
}

test "a field that allows null gets its default if it's missing, and not if it's null" {
  qty = each(Type.int.or_null().with_default(:int(1)), Type.int.with_default(:int(1)).or_null())
  target = Type.with_fields([("qty", qty)])
  expect result_of(`{}`, target) == `{"qty":1} (exact)`
  expect result_of(`{"qty":null}`, target) == `{"qty":null} (exact)`
  expect result_of(`{"qty":""}`, target) == `{"qty":null} (respelled)`
}

test "a field's default is the outermost, or else its first choice's" {
  one = Type.int.with_default(:int(1))
  two = Type.int.with_default(:int(2))
  qty = each(two.with_default(:int(1)), Type.one_of([:text, one, two]))
  expect result_of(`{}`, Type.with_fields([("qty", qty)])) == `{"qty":1} (exact)`
}

test "a default does nothing on a type that isn't a field's, and makes no record" {
  one = Type.int.with_default(:int(1))
  expect result_of("[]", :list(one)) == "[] (exact)"
  expect result_of("null", one) == "refused: this null can't be converted to int"
  expect result_of(`{}`, Type.with_fields([("a", Type.with_fields([("b", one)]))]))
    == "refused: a: this field is missing"
}

test "among choices, adding a default counts as any other exact step does" {
  target = Type.one_of([Type.with_fields([("unit", :int)]), line_type()])
  expect result_of(`{"id":1,"unit":5}`, target) == `{"id":1,"unit":5} (exact)`
  expect result_of(`{"id":1,"unit":"5"}`, target) == `{"id":1,"unit":5} (exact)`
  expect result_of(`{"id":1,"unit":"05"}`, target) == `{"id":1,"unit":"05","qty":1} (exact)`
  expect result_of(`{"id":1}`, :one_of([line_type(), :anything])) == `{"id":1} (exact)`
}

test "an import fills its rows, and leaves the fields that it would fill out of the problems" {
  sent = from_json(`[{"id":1},{"unit":"kg"},{"id":"x","qty":2.5}]`)
  imported = import_rows(sent, line_type(), :respelled)
  expect imported.accepted_lines() == [`[0]: {"id":1,"qty":1,"unit":"each"} (exact)`]
  expect imported.problem_lines() == [
    ["[1].id: this field is missing"],
    ["[2].id: this text can't be converted to int", "[2].qty: decimal_to_int would be lossy"],
  ]
}

test "reading JSON isn't graded" {
  expect result_of("1.10", :text) == `"1.1" (exact)`
  expect result_of(`"\ud800"`, :text) == `"�" (exact)`
  expect result_of("-0.0", :float) == "0 (exact)"
}

test "the last of a repeated name wins" {
  expect to_json(Value.with_fields([("a", :int(1)), ("a", :int(2))])) == `{"a":2}`
  expect result_of(`{"a":1}`, Type.with_fields([("a", :bool), ("a", :text)])) == `{"a":"1"} (exact)`
}

test "JSON is written back as it was read" {
  source = `{"a":[1,-2.5,true,null,"x\"\n"],"b\t":{},"c":[],"d":123456789012345678901234567891}`
  expect to_json(from_json(source)) == source
}

test "a number in JSON isn't rounded before it's graded" {
  expect convert(from_json("9007199254740993.0"), :int, :exact).value == Value.int(9007199254740993)
  expect convert(from_json("3.0"), :int, :exact).value == Value.int(3)
  expect steps_of(from_json("3.00000000000000000001"), :int) == "decimal_to_int (lossy)"
  expect steps_of(from_json("18446744073709551617"), :float) == "decimal_to_float (lossy)"
}

test "JSON that can't be read faithfully is refused" {
  source = each("[1,", `{"a":1,"a":2}`, "1e99999999999999999999")
  expect from_json(source) fails json.Error { .. }
}

test "a number that could be read but not written back is refused" {
  source = each("10e72057594037927935", "1.5e-72057594037927935")
  expect from_json(source) fails json.Error { .. }
  expect steps_of(:text(source), :decimal) == "refused: this text can't be converted to decimal"
}

test "the caller sets how deep JSON may be" {
  deep = "[".repeat(150) + "7" + "]".repeat(150)
  expect from_json(deep) fails json.Error { .. }
  value = from_json(deep, json.Options { max_depth: 150 })
  expect convert(value, :int, :exact).reverse() == value
}

test "a float is written as the number that it stands for, if it is one" {
  expect to_json(:list([:float(0.1), :float(1152921504606846976.0)])) == "[0.1,1152921504606846976]"
  expect to_json(:list([:float(each(F64.nan(), F64.infinity()))])) fails NotFinite {}
}
