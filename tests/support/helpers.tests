// Helpers that tests on several subjects share.

import coerce { Value }
import decimal { Unbounded }

pub fn exactly(text: Str) -> Value { :decimal(Unbounded.read(text) else panic("not a number")) }
