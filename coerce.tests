// Grades, tolerances and reversing, on single values. The other subjects are in tests/.

import ./tests/support/helpers { steps_of }

test "3.0 is exactly a whole number, and 3.5 isn't" {
  whole = convert(:float(3.0), :int, :exact)
  expect whole.value == Value.int(3) and whole.grade() == :exact

  cut = convert(:float(3.5), :int, :lossy)
  expect cut.value == Value.int(3) and cut.grade() == :lossy
}

test "a tolerance allows its own grade and the better ones" {
  expect convert(:text("7"), :int, each(Grade.all)).value == Value.int(7)
  expect convert(:text("07"), :int, each(Grade.respelled, Grade.lossy)).value == Value.int(7)
  expect convert(:text("7.5"), :int, :lossy).value == Value.int(7)
}

test "a step beyond the tolerance is named in the refusal" {
  expect convert(:text("07"), :int, :exact) fails Refusal {
    reason: :over_tolerance(:text_to_int, :respelled),
    ..,
  }

  expect convert(:text("7.5"), :int, each(Grade.exact, Grade.respelled)) fails Refusal {
    reason: :over_tolerance(:decimal_to_int, :lossy),
    ..,
  }
}

test "a value that has no route is refused at any tolerance" {
  expect steps_of(:text("seven"), :int) == "refused: this text can't be converted to int"
}

test "every step of a route is listed" {
  expect steps_of(:text("1.0"), :bool)
    == "text_to_decimal (respelled), decimal_to_int (exact), int_to_bool (exact)"
  expect steps_of(:text("1.0"), each(Type.text, Type.anything)) == ""
}

test "an exact outcome is reversed along the route that it took" {
  original = each(Value.text("1"), Value.text("true"), Value.int(1), Value.float(1.0))
  outcome = convert(original, :bool, :exact)
  expect outcome.value == Value.bool(true)
  expect outcome.reverse() == original
}

test "an outcome that isn't exact can't be reversed" {
  expect convert(:text(each("07", "7.5")), :int, :lossy).reverse() is none
}
