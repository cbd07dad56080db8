// Parsers for the test runners that print failures in a way of their own.
import /src/byte_sets { digits }
import ./parsing { Found, found, nested_end }
import ./traces

fn without_quotes(value: Str) -> Str {
  for quote in ["'", "\"", "`"] {
    if value.strip_prefix(quote)?.strip_suffix(quote) is some(inside) { return inside }
  }

  value
}

// Returns the lines of a field's value, in YAML that begins with `---`, or none of them if it has
// no such field.
fn yaml_field(yaml: [Str], name: Str) -> List<Str> {
  label = "{yaml[0].trim_suffix("---")}{name}: "
  at = yaml.find_where(line => line.starts_with(label)) else return []
  value = yaml[at][label.size..]
  if value == "|-" {
    copy yaml[at + 1..at + nested_end(yaml[at..])]
  } else {
    [without_quotes(value)]
  }
}

// A `not ok 1 - name`, and its details in YAML.
pub type TapFailure { name: Str, yaml: [Str] }

pub fn tap_failure(lines: [Str]) -> TapFailure? {
  number_and_name = try (try lines.first()).trim().strip_prefix("not ok ")
  nested = lines[1..nested_end(lines)]
  if (try nested.first()).trim() != "---" { return none }
  TapFailure {
    name: number_and_name.trim_start_chars(digits).trim_start(),
    yaml: nested[..nested.find(nested[0].replace("---", "...")) else nested.size],
  }
}

pub fn TapFailure.size(self) -> Size { 1 + @yaml.size }

// Node runs each test file as a process, and only gives an exit code if that's what failed.
pub fn TapFailure.is_whole_file(self) -> Bool {
  not yaml_field(@yaml, "exitCode").is_empty() and yaml_field(@yaml, "error") == ["test failed"]
}

// A failure of `node --test`. Other runners that print `not ok` give their files in other ways, so
// they're left alone, or their failures would merge.
pub fn node_test_failure(lines: [Str]) -> Found? {
  failure = try tap_failure(lines)
  TapFailure { name, yaml } = failure
  location = yaml_field(yaml, "location")
  message = yaml_field(yaml, "error")
  if location.is_empty() and message.is_empty() { return none }

  // A `#` in the name itself is printed as `\#`.
  size = failure.size()
  if name.contains(" # TODO") or yaml_field(yaml, "failureType") == ["subtestsFailed"] {
    return Found { blocks: [], size }
  }

  // Older versions of Node give only a stack.
  files = location.filter_map(place => traces.script_at(place))
    + yaml_field(yaml, "stack").filter_map(call => traces.own_call_file(call))
  heading = "not ok {name}"
  found(files.first(), [heading[..]] + message, size)
}
