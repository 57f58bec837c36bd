// Reads the fields of a status line, for the tests to share.

// Returns the value of `name=value` in a line, or "" if there's none.
pub fn field(line: Str, name: Str) -> Text {
  line.words().filter_map(word => word.strip_prefix("{name}=")).first() else ""
}

pub fn number(line: Str, name: Str) -> Int {
  field(line, name).to_int() else panic("no {name} in {line}")
}

// Returns the list in a field, which is empty if the field is `-` or missing.
pub fn numbers(line: Str, name: Str) -> List<Int> {
  field(line, name).split(',').filter_map(word => word.to_int())
}
