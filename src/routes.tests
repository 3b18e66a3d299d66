fn route_of(value: Value, target: Kind) -> Text {
  found = best_route(value, target) else return "no route"
  found.steps.map(step => "{step.conversion.name} {step.grade.name}").join(", ")
}

test "a value of the right kind takes no steps" {
  expect best_route(:int(3), :int) == Converted { value: :int(3) }
}

test "a digit in text reaches a flag by way of an int" {
  expect route_of(:text("1"), :bool) == "text_to_int exact, int_to_bool exact"
  expect route_of(:text("2"), :bool) == "text_to_int exact, int_to_bool lossy"
}

test "a longer route is taken when it has a better grade" {
  expect route_of(:text("1e+30"), :float) == "text_to_float exact"
  expect route_of(:text("1e30"), :float) == "text_to_decimal exact, decimal_to_float exact"
}

test "of two routes with the same grade, the shorter is taken" {
  expect route_of(:text("007"), :int) == "text_to_int respelled"
  expect route_of(:int((1 << 53) + 1), :float) == "int_to_float lossy"
}

test "every digit of a long number is kept, even with a point or an exponent" {
  text =
    each("9007199254740993", "9007199254740993.0", "9.007199254740993e15", "9007199254740993.9")
  expect best_route(:text(text), :int)?.value == Value.int(9007199254740993)
}

test "digits that don't fit in an int have no route to one" {
  expect route_of(:text(each("9223372036854775808", "-9223372036854775809")), :int) == "no route"
}

test "a loss is never converted further" {
  expect route_of(each(Value.float(0.5), Value.text("0.5")), :bool) == "no route"
}

test "a word for a flag isn't a number, and null isn't anything" {
  expect route_of(:text("no"), each(Kind.int, Kind.float, Kind.decimal)) == "no route"
  expect route_of(:null, each(Kind.bool, Kind.int, Kind.text)) == "no route"
}

// The kinds of a route, as in "text int bool".
fn Route.path(self) -> Text {
  kinds = @conversions.map(conversion => conversion.target?.name else "item")
  "{@source.name} {kinds.join(" ")}"
}

// The proofs take the list of routes as given, so here it is in full.
test "the routes are the table's rows, and their chains through an int or a decimal" {
  rows = Conversion.all.filter(row => row.source is not none and row.target is not none)
  expect all_routes.count(route => route.conversions.size == 1) == rows.size
  expect rows.all(row => all_routes.any(route => route.conversions == [row]))

  chains = all_routes.filter(route => route.conversions.size > 1).map(route => route.path())
  expect chains.sorted().join(", ")
    == [
      "bool int decimal, bool int decimal float, bool int decimal text, bool int float",
      "bool int text, decimal int bool, decimal int float, decimal int text, float decimal int",
      "float decimal int bool, float decimal int text, float decimal text, float int bool",
      "float int decimal, float int decimal text, float int text, int decimal float",
      "int decimal text, text decimal float, text decimal int, text decimal int bool",
      "text decimal int float, text int bool, text int decimal, text int decimal float",
      "text int float",
    ].join(", ")
}
