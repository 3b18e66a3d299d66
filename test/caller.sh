#!/bin/sh
# Adds the package to a new project, and prints each thing that a caller may want to log. Code inside
# the package can print any of its data, so only another project shows what a user can.
set -eu

package=$PWD
project=$(mktemp -d)
trap 'rm -rf "$project"' EXIT
cd "$project"
stet new . tool empty > /dev/null
stet add "$package" local/coerce > /dev/null

cat > src/main.stet <<'END'
import local/coerce { Type }

fn main() {
  row_type = Type.with_fields([("id", :int), ("tags", Type.list(:int).or_null())])
  sent = coerce.from_json(`[{"id":"1"},{"tags":"x"}]`)
  imported = coerce.import_rows(sent, row_type, :lossy)
  for row in imported.accepted {
    Console.print(coerce.place_text(row.place))
    for step in row.outcome.steps { Console.print("{coerce.place_text(step.place)} | {step}") }
  }

  for row in imported.rejected {
    Console.print("{coerce.place_text(row.place)} | {row}")
    for problem in row.problems {
      Console.print("{coerce.place_text(problem.place)} | {problem}")
      if problem.reason is :no_route(kind, wanted) { Console.print("{kind.name} | {wanted.value}") }
    }
  }

  _ = coerce.import_rows(sent, :anything, :lossy) catch failure { Console.print("{failure}") }
}
END

stet run src/main.stet > printed
diff - printed <<'END'
[0]
id | id: text_to_int (exact)
[1] | [1].id: this field is missing; [1].tags: this text can't be converted to one of (list of int, null)
[1].id | [1].id: this field is missing
[1].tags | [1].tags: this text can't be converted to one of (list of int, null)
text | one of (list of int, null)
the row type allows a list, so the rows couldn't be told apart
END
