// Reads a loosely typed order into a record of the program's own, at each tolerance.

import coerce { Grade, Type }
import json { Json }

data Line { sku: Text, quantity: Int }
data Order is Json { id: Int, is_paid: Bool, tags: List<Text>, lines: List<Line> }

const received = """
  \{
    "id": "9007199254740993",
    "is_paid": 1,
    "tags": "gift",
    "lines": [\{"sku": 4410, "quantity": "02"}, \{"sku": "B-7", "quantity": 3.5}]
  }
  """

fn order_type() -> Type {
  line = Type.with_fields([("sku", :text), ("quantity", :int)])
  Type.with_fields([
    ("id", :int),
    ("is_paid", :bool),
    ("tags", :list(:text)),
    ("lines", :list(line)),
  ])
}

fn main() {
  value = coerce.from_json(received)
  for tolerance in Grade.all {
    outcome = coerce.convert(value, order_type(), tolerance) catch refusal {
      Console.print("{tolerance.name}: refused, {refusal}")
      continue
    }

    order = json.decode<Order>(coerce.to_json(outcome.value))
    Console.print(
      "{tolerance.name}: order {order.id} has {order.lines.sum(line => line.quantity)} items"
    )
    for step in outcome.steps { Console.print("  {step}") }
  }
}
