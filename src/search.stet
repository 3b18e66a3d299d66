// Finds the best conversion of a whole value to a type, whatever its grade.

import ./refusals { Refusal }
import ./routes
import ./steps { Converted }
import ./types { Type }
import ./values { Kind, Value }

pub fn best(value: Value, target: Type) -> Converted {
  match target {
    :anything => Converted { value }
    :null => to_kind(value, :null, target)
    :bool => to_kind(value, :bool, target)
    :int => to_kind(value, :int, target)
    :float => to_kind(value, :float, target)
    :decimal => to_kind(value, :decimal, target)
    :text => to_kind(value, :text, target)
  }
}

fn to_kind(value: Value, kind: Kind, target: Type) -> Converted {
  routes.best_route(value, kind) else fail Refusal { reason: :no_route(value.kind(), target) }
}
