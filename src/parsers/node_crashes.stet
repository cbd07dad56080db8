// Parses an exception that ended Node. exceptions.stet reads its message and its frames.
import /src/locations { before_number }
import /src/source_paths
import ./exceptions { Messages, begins_exception, is_frame, name_bytes, read_trace }
import ./node_frames { own_script }
import ./parsing { Found, is_carets, run_end }

// Whether this is like `/app/main.js:3` or `node:assert:150`, which Node prints above an error.
pub fn is_node_place(line: Str) -> Bool {
  path = before_number(line.trim()) else return false
  before_number(path) is none
    and (source_paths.is_absolute(path)
      or path.starts_with("file://")
      or path.starts_with("node:")
      or (source_paths.is_source_file(path) and not path.has(' ')))
}

// Reads Node's place and the source below it. Returns the line that it points at, and the position
// of the error's message.
fn node_excerpt(lines: [Str]) -> (Str, Size)? {
  if not is_node_place(lines[0]) { return none }
  (source, end) = match lines {
    [_, source, carets, ..] if is_carets(carets) or carets.is_empty() => (source, 3)
    [_, _, source, carets, ..] if is_carets(carets) => (source, 4)
    else => return none
  }

  // TypeScript's parser also quotes the lines before and after.
  is_more_quoted = is_carets(lines[end - 1])
    and lines[end..] is [_, "", message, ..]
    and message.contains("_TYPESCRIPT_SYNTAX]")
  (source, run_end(lines, if is_more_quoted { end + 1 } else { end }, line => line.is_empty()))
}

// Whether this begins as `NotFound: ` does. So does much prose, so that alone isn't enough.
fn begins_with_class(line: Str) -> Bool {
  name = line.trim_start().cut_text(": ").0
  name.get(0) is some('A'..='Z') and name.trim_chars(name_bytes).is_empty()
}

// An exception that ended Node, which first names a file and quotes a line of it. That settles
// where the message begins, whatever its later lines look like.
pub fn node_crash(lines: [Str], edit messages: Messages) -> Found? {
  (source, start) = try node_excerpt(lines)
  message = try lines.get(start)
  if not (begins_exception(message) or begins_with_class(message)) { return none }

  end = run_end(lines, start + 1, line => {
    not (is_frame(line) or line.starts_with("Node.js v") or is_node_place(line))
  })

  // If its frames were cut off, the next ones may be Java's.
  frame = try lines.get(end)
  if not is_frame(frame) or frame.has('\t') { return none }
  trace = read_trace(lines, start, end, edit messages)

  // A file with a syntax error never ran, so any frames are those of the files that loaded it.
  crash = if own_script(lines[0].trim()) is some(file)
      and (trace.files.is_empty()
        or (message.trim_start().starts_with("SyntaxError") and not trace.files.has(file))) {
    trace.found_in(file, [source])
  } else {
    trace.found_in(trace.files.first(), [])
  }

  // Of two lines above the carets, either may be another job's.
  crash.sharing(lines, line => is_carets(lines[3]) and lines[1..3].has(line))
}
