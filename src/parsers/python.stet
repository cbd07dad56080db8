// Parses Python's tracebacks and syntax errors.
import /src/log_lines { indent, is_indented }
import ./libraries { is_python_library }
import ./parsing { Found, found, run_end }

pub const traceback_header = "Traceback (most recent call last):"

// Returns the file of `File "a.py", line 3, in f`.
fn python_frame_file(line: Str) -> Str? {
  (file, some(_)) =
    (try line.trim_start().strip_prefix("File \"")).cut_text("\", line ") else return none
  file
}

fn continues_chain(lines: [Str]) -> Bool {
  ["", link_line, "", header, ..] = lines else return false
  link = link_line.trim()
  header.trim() == traceback_header
    and (link.starts_with("During handling of the above")
      or link.starts_with("The above exception"))
}

// Whether this begins as `ValueError: ` or `app.Boom: ` does.
fn names_python_exception(line: Str) -> Bool {
  name = line.cut_text(": ").0
  (name.cut_last('.').1 else name).get(0) is some('A'..='Z' | '_') and not name.has(':')
}

// A Python traceback, as unittest prints too, with the exceptions that are chained to it.
pub fn python_traceback(lines: [Str]) -> Found? {
  if not lines[0].ends_with(traceback_header) { return none }

  var kept = List<Str>(), own_file: Str? = none, last_file: Str? = none, at = 0
  loop {
    frames_end = run_end(lines, at + 1, line => indent(line) > indent(lines[0]))
    var is_own_frame = true
    for line in lines[at + 1..frames_end] {
      if python_frame_file(line) is some(file) {
        is_own_frame = not is_python_library(file)
        last_file = file
        if is_own_frame { own_file = file }
      }

      if is_own_frame { kept.push(line) }
    }

    // The exception is on the next line, unless the log was cut off.
    at = min(frames_end + 1, lines.size)
    kept.extend(lines[frames_end..at])
    if not continues_chain(lines[at..]) { break }
    kept.push(lines[at + 1])
    at += 3
  }

  found(try (own_file else last_file), [traceback_header] + kept, at)
    .sharing(lines, line => line != traceback_header and not names_python_exception(line))
}

// Python prints no traceback for a syntax error in the file that it was asked to run.
pub fn python_syntax_error(lines: [Str]) -> Found? {
  file = try python_frame_file(lines[0])
  end = run_end(lines, 1, line => is_indented(line) and python_frame_file(line) is none)
  name = (try lines.get(end)).cut(':').0
  if name is not "SyntaxError" | "IndentationError" | "TabError" { return none }
  found(file, lines[..end + 1], end + 1)
}
