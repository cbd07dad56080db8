// How tools point at a place in the source. Parsers read a location to find an error's file, and
// normalizing reads it to drop its numbers.
import ./byte_sets { digits, digits_and_colons }
import ./source_paths

const digits_and_commas = ascii_set("0123456789,")

// What a linker prints after the place of a symbol's error.
pub const symbol_markers: List<Text> = [": undefined reference to ", ": multiple definition of "]

// Returns the text after a margin such as `12 |`, with which compilers quote the source.
pub fn after_margin(line: Str) -> Str? {
  claim if result is some(source) { line.ends_with("|" + source) }
  claim if line.starts_with("| ") { result == line[1..] }

  line.trim_start().trim_start_chars(digits).trim_start().strip_prefix("|")
}

pub fn has_margin(line: Str) -> Bool { after_margin(line) is not none }

// Whether this begins as `12 |` does. Some build systems put a bare `|` before all their output.
pub fn is_quoted_source(line: Str) -> Bool {
  line.trim_start().bytes is ['0'..='9', ..] and has_margin(line)
}

// Whether the first `size` bytes begin and end as a position does.
spec fn is_position(text: [u8], size: Int) -> Bool {
  2 <= size <= text.size and text[0] is ':' | '(' and text[size - 1] is '0'..='9' | ']' | ')'
}

// Returns the size of a position at the start of `text`: `:12:5`, `:[12,5]`, `(12,5)` before a
// colon, or the `: 12:9` that ends a closure's span in Rust.
fn position_size(text: [u8]) -> Size {
  claim result == 0 or is_position(text, result)

  if text.starts_with(":[") {
    end = text.skip(2, digits_and_commas)
    return if end > 2 and text.get(end) == ']' { end + 1 } else { 0 }
  }

  if text.starts_with("(") {
    end = text.skip(1, digits_and_commas)
    return if end > 1 and text[end..].starts_with("):") { end + 1 } else { 0 }
  }

  if text is [':', ' ', '0'..='9', ..] {
    end = text.skip(2, digits_and_colons)
    return if text[end - 1..] is ['0'..='9', '}' | ']', ..] and text[2..end].has(':') {
      end
    } else {
      0
    }
  }

  var end = 0
  while text[end..] is [':', '0'..='9', ..] { end = text.skip(end + 1, digits) }
  end
}

// Takes a row of positions at once, or else a long one would need a pass for each.
pub fn positions_size(text: [u8]) -> Size {
  claim result == 0 or is_position(text, result)

  var end = 0
  loop {
    size = position_size(text[end..])
    if size == 0 { return end }
    end += size
  }
}

// Returns what comes before a final `:12`.
pub fn before_number(text: Str) -> Str? {
  rest = text.trim_end_chars(digits)
  if rest.size < text.size { rest.strip_suffix(":") } else { none }
}

// Returns what comes before a final `:12`, `:12:5` or `(12,5)`.
fn before_position(location: Str) -> Str? {
  if before_number(location) is some(rest) { return before_number(rest) else rest }
  numbers = try location.strip_suffix(")")
  rest = numbers.trim_end_chars(digits_and_commas)
  if rest.size < numbers.size { rest.strip_suffix("(") } else { none }
}

// Returns the file of a location that has a line number. A file's name may have spaces, so what
// comes before it is only dropped if it plainly ends, as `vet: ` or `[3/80] ` does.
pub fn file_at(location: Str) -> Str? {
  var file = try before_position(location.trim())
  for prefix_end in [": ", "] ", "> "] {
    if not source_paths.is_absolute(file) and file.cut_text(prefix_end) is (_, some(rest)) {
      file = rest.trim_start()
    }
  }

  if file.is_empty() { none } else { file }
}
