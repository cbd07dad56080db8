// Finds where an exception's message begins, in Java and Node. It ends at its frames, but nothing
// marks its start, so that's taken to be the nearest line above them that begins with an
// exception's name.
import /src/locations { file_at }
import /src/log_lines { indent, is_indented }
import ./parsing { run_end }

const name_bytes = ascii_set_where(c => c is 'a'..='z' | 'A'..='Z' | '0'..='9' | '_' | '$' | '.')
const name_endings: List<Text> = ["Error", "Exception", "Failure", "Throwable"]

// What may come before an exception's name, and what always does.
const name_prefixes: List<Text> = ["[ERROR] ", "Uncaught "]

const cause_labels: List<Text> = ["Caused by: ", "Suppressed: ", "[cause]: "]

// Whether this begins an exception that's attached to the one above it.
pub fn begins_cause(line: Str) -> Bool {
  cause_labels.any(label => line.trim_start().starts_with(label))
}

pub fn is_call(line: Str) -> Bool { is_indented(line) and line.trim_start().starts_with("at ") }

// Whether this ends a message. A line of prose or of Rust's backtrace may begin with `at` too.
pub fn is_frame(line: Str) -> Bool {
  if not is_indented(line) { return false }
  if line.trim_start().bytes is ['.', '.', '.', ' ', '0'..='9', ..] { return true }  // `... 3 more`
  is_call(line)
    and (line.has('(')
      or file_at(line.trim_suffix(" \{")) is some(file) and not file.ends_with(".rs"))
}

fn is_exception_name(word: Str) -> Bool {
  word.trim_chars(name_bytes).is_empty() and name_endings.any(ending => word.ends_with(ending))
}

pub fn mentions_exception(line: Str) -> Bool { name_endings.any(ending => line.contains(ending)) }

// Whether this begins as `TypeError: `, `AssertionError [ERR_ASSERTION]: ` or `Boom [Error]: `
// does.
pub fn begins_exception(line: Str) -> Bool {
  var text = line.trim_start()
  for prefix in name_prefixes { text = text.trim_prefix(prefix) }
  if text.starts_with("Exception in thread \"") or begins_cause(text) { return true }
  (name, code) = text.cut(':').0.cut_text(" [")
  is_exception_name(name) or (not name.has(' ') and code == "Error]")
}

// Whether this begins as `NotFound: ` does. So does much prose, so that alone isn't enough.
pub fn begins_with_class(line: Str) -> Bool {
  name = line.trim_start().cut_text(": ").0
  name.get(0) is some('A'..='Z') and name.trim_chars(name_bytes).is_empty()
}

// Whether this has an exception after other words, as `WARN gave up on IOException: x` does.
fn quotes_exception(line: Str) -> Bool {
  line.words().any(word => word.strip_suffix(":") is some(name) and is_exception_name(name))
}

// Returns where the message begins, among the lines above its first frame.
fn message_start(above: [Str], frame: Str) -> Size? {
  // Java indents its frames with a tab, and never prints the name `Error` without its package.
  is_java = frame.has('\t')
  start = try above.find_last_where(line => {
    indent(line) < indent(frame)
      and begins_exception(line)
      and not (is_java and line.starts_with("Error:"))
  })

  last = above[above.size - 1]
  if indent(last) <= indent(above[start]) and quotes_exception(last) {
    above.size - 1
  } else {
    start
  }
}

// The next message in a log. Its lines are counted from the log's end, and kept so that the search
// is made once for each trace.
pub type Messages { lines_from_start: Size? = none, lines_from_frames: Size? = none }

pub fn Messages.new() -> Messages { Messages {} }

// Returns the number of lines in the message that `lines` begin with, if they begin with one.
pub fn Messages.size_at(edit self, lines: [Str]) -> Size? {
  if not (@lines_from_frames is some(count) and count < lines.size) {
    end = run_end(lines, 1, line => not is_frame(line))
    start = if lines.get(end) is some(frame) { message_start(lines[..end], frame) } else { none }
    @lines_from_start = start.map(at => lines.size - at)
    @lines_from_frames = lines.size - end
  }

  if @lines_from_start == lines.size { return lines.size - (try @lines_from_frames) }
  if is_call(try lines.get(1)) { 1 } else { none }
}
