# coerce

Converts loosely typed values to the types that you ask for, and grades each conversion as exact,
respelled or lossy.
