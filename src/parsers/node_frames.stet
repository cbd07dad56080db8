// Finds the file in a location as Node prints it.
import /src/locations { file_at }
import ./libraries { is_node_library }

// Returns the file of a location, which may be a `file://` address.
pub fn script_at(location: Str) -> Text? {
  address = location.strip_prefix("file://") else return Text(try file_at(location))
  path = try file_at(address)
  path.percent_decode() else Text(path)
}

pub fn own_script(location: Str) -> Text? {
  file = try script_at(location)
  if is_node_library(file) { none } else { file }
}

// Returns the location in `/a.js:3:1)`, or in `eval at f (/a.js:3:1), <anonymous>:1:6)`.
pub fn outside_eval(bracketed: Str) -> Str {
  var location = bracketed
  while location.strip_prefix("eval at ")?.cut_text(" (").1 is some(inner) { location = inner }
  location.cut_text("), <anonymous>:").0.trim_end_chars(")")
}
