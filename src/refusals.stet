// Why a value wasn't converted.

import ./conversions { Conversion }
import ./grades { Grade }
import ./places { Segment }
import ./types { Type }
import ./values { Kind }

pub type Reason =
  | no_route(Kind, Frozen<Type>)  // No tolerance lets this value, of this kind, become this type.
  | missing_field  // The field isn't there, and its type has no default and doesn't allow null.
  | wrong_default  // The field isn't there, and its default doesn't have its type.
  | over_tolerance(Conversion, Grade)  // The best route has this step, which has this grade.

// The reason for a field that isn't there, if its type doesn't allow that.
pub fn for_missing(field_type: Type) -> Reason {
  if field_type.default() is none { :missing_field } else { :wrong_default }
}

// Its place is in the value as it was given. It never holds the value, so it's safe to log.
pub data Refusal { place: List<Segment> = [], reason: Reason }

pub Refusal is Shown {
  fn text(self) -> Text {
    message = match @reason {
      :no_route(kind, target) => "this {kind.name} can't be converted to {target.value}"
      :missing_field => "this field is missing"
      :wrong_default => "this field is missing, and its default doesn't have its type"
      :over_tolerance(conversion, grade) => "{conversion.name} would be {grade.name}"
    }

    places.locate(@place, message)
  }
}
