// Converts loosely typed values to the types that you ask for, and grades each conversion as exact,
// respelled or lossy.

pub module

import ./src/values

pub type Value = values.Value
pub type Kind = values.Kind
