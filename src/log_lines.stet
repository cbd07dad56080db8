// Takes off what terminals and build systems add to a tool's output.
import ./byte_sets { digits }
import ./docker { Docker }

const time_suffix_bytes = ascii_set("0123456789.,:+-Z")
const escape_parameters = ascii_set("0123456789:;?")
const escape_byte: u8 = 27
const bell_byte: u8 = 7

// Returns what follows an escape sequence, given the text from its ESC to the next one.
fn after_escape(piece: Str) -> Str {
  if piece.strip_prefix("[") is some(sequence) {
    rest = sequence.trim_start_chars(escape_parameters)
    return if rest.get(0) is some(command) and command.is_letter() { rest[1..] } else { rest }
  }

  // A link's address ends at a bell, or at the next escape, which is then a backslash.
  if piece.starts_with("]8;") { return piece.cut(bell_byte).1 else "" }
  piece.strip_prefix("\\") else piece.trim_prefix("(B")  // `tput sgr0` ends a color with `(B`.
}

// Removes escapes such as those that set a color.
fn without_colors(line: Str) -> Text {
  var plain = ""
  for index, piece in line.split(escape_byte) {
    plain.add(if index == 0 { piece } else { after_escape(piece) })
  }

  plain
}

// Returns what follows `shape` at the start of `text`, where a 0 in it stands for any digit.
fn after_shape(text: Str, shape: Str) -> Str? {
  if text.size < shape.size { return none }
  for at, wanted in shape.bytes {
    if not (text[at] == wanted or (wanted == '0' and text[at].is_digit())) { return none }
  }

  text[shape.size..]
}

// Returns what follows a timestamp such as `09:00:01`, or `[2027-01-04T09:00:01.250Z]`.
fn after_timestamp(line: Str) -> Str? {
  if after_shape(line, "00:00:00  ") is some(rest) { return rest }  // Jenkins adds two spaces.

  stamp = line.trim_prefix("[")
  time = after_shape(stamp, "0000-00-00T") else after_shape(stamp, "0000-00-00 ") else stamp
  rest = (try after_shape(time, "00:00:00")).trim_start_chars(time_suffix_bytes).trim_prefix("]")
  if rest.is_empty() { rest } else { rest.strip_prefix(" ") }
}

// Returns what follows MSBuild's `3>` or Ant's `[javac] `.
fn after_step(line: Str) -> Str? {
  text = line.trim_start()
  if after_shape(text, "0") is some(project) {
    return project.trim_start_chars(digits).strip_prefix(">")
  }

  if text == "[javac]" { "" } else { text.strip_prefix("[javac] ") }
}

// GitHub Actions and Azure Pipelines mark the lines that they take for errors and warnings.
fn without_mark(line: Str) -> Str { line.trim_prefix("##[error]").trim_prefix("##[warning]") }

// Returns the log as its tools printed it, with LF after each line.
pub fn clean(log: Str) -> Text {
  var cleaned = "", docker = Docker.new(log)
  for raw_line in log.split('\n') {
    // A progress line that was overwritten after a CR is a line of its own here.
    for line in without_colors(raw_line).trim_end().split('\r') {
      unstamped = without_mark(after_timestamp(line) else line)
      match docker.read(unstamped) {
        :printed(text) => cleaned.add(text)
        :repeated => continue
        :other => cleaned.add(after_step(unstamped) else unstamped)
      }

      cleaned.push('\n')
    }
  }

  cleaned
}

pub fn indent(line: Str) -> Size { line.size - line.trim_start().size }

pub fn is_indented(line: Str) -> Bool { indent(line) > 0 }
