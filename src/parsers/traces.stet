// Parsers for stack traces. An error's file is that of the innermost frame in the project's own
// code. Libraries' frames are left out, since they vary with what's installed on the bot.
import /src/locations { after_margin, before_number, file_at }
import /src/log_lines { indent }
import /src/source_paths
import ./exception_messages { Messages, begins_cause, begins_exception, is_call, is_frame }
import ./libraries { is_java_library, is_node_library }
import ./parsing { Found, found, is_carets, run_end }

// Returns the file of Java's `at app.Main.run(Main.java:3)`, which is app/Main.java, or of Node's
// `at run (/app/main.js:3:1)`. Returns none for a frame in a library.
pub fn own_call_file(line: Str) -> Text? {
  call = line.trim().trim_prefix("at ").trim_prefix("async ")

  // Node's frame for a function with no name is only a location, whose folders may have brackets.
  if before_number(call) is not none and call.count("(") == call.count(")") {
    return own_script(call)
  }

  if call.cut_text(" (") is (_, some(location)) { return own_script(outside_eval(location)) }
  (qualified, some(rest)) = call.cut('(') else return own_script(call)
  own_java_file(qualified, rest.cut(')').0)
}

// Returns the location in `/a.js:3:1)`, or in `eval at f (/a.js:3:1), <anonymous>:1:6)`.
fn outside_eval(bracketed: Str) -> Str {
  var location = bracketed
  while location.strip_prefix("eval at ")?.cut_text(" (").1 is some(inner) { location = inner }
  location.cut_text("), <anonymous>:").0.trim_end_chars(")")
}

// Node puts a space before a frame's bracket, if it has one.
fn is_java_call(line: Str) -> Bool {
  (method, some(_)) = line.trim().trim_prefix("at ").cut('(') else return false
  not method.has(' ') and before_number(line) is none
}

// Without debugging information, `place` has no line number, or no file.
fn own_java_file(qualified: Str, place: Str) -> Text? {
  method = qualified.cut_last('/').1 else qualified  // A module or a class loader may come first.
  if is_java_library(method) { return none }

  owner = method.cut_last('.').0
  (package, class) = owner.cut_last('.')
  file = if place == "Unknown Source" and not libraries.is_generated_class(qualified) {
    "{(class else owner).cut('$').0}.java"
  } else if source_paths.is_source_file(place) {
    Text(place)
  } else {
    Text(try file_at(place))
  }

  if class is none { file } else { "{package.replace(".", "/")}/{file}" }
}

// Returns the file of a location as Node prints it, which may be a `file://` address.
pub fn script_at(location: Str) -> Text? {
  address = location.strip_prefix("file://") else return Text(try file_at(location))
  path = try file_at(address)
  path.percent_decode() else Text(path)
}

fn own_script(location: Str) -> Text? {
  file = try script_at(location)
  if is_node_library(file) { none } else { file }
}

// Jest and Babel quote the source in a message, and put a `>` before one line's number.
fn without_pointer(line: Str) -> Str {
  rest = line.trim_start().trim_prefix(">")
  if after_margin(rest) is none { line } else { rest }
}

// `kept` is an exception's messages and the project's own frames, and `files` has those frames'
// files, innermost first. `continued_at` is the first line on which a message goes on.
data Trace { kept: List<Str>, files: List<Text>, size: Size, continued_at: Size? }

// Node prints a cause after an error's other properties, which follow its last frame. Returns how
// many lines those take up, or 0 if there's no cause.
fn properties_before_cause(lines: [Str]) -> Size {
  end = run_end(lines, 1, line => {
    indent(line) + 2 >= indent(lines[0]) and not begins_cause(line) and not is_call(line)
  })

  if lines.get(end) is some(line) and line.trim_start().starts_with("[cause]: ") {
    end - 1
  } else {
    0
  }
}

// Reads the exception whose message is `lines[start..end]`, with its frames and its causes.
fn read_trace(lines: [Str], start: Size, end: Size, edit messages: Messages) -> Trace {
  // A thread's name often has a number that varies.
  first = lines[start].strip_prefix("Exception in thread \"")?.cut_text("\" ").1 else lines[start]
  var kept = [first] + lines[start + 1..end].map(line => without_pointer(line))
  var files = List<Text>(), at = end
  var continued_at: Size? = if end > start + 1 { start + 1 } else { none }
  while lines.get(at) is some(line) {
    if begins_cause(line) {
      size = messages.size_at(lines[at..]) else 1
      kept.extend(lines[at..at + size])
      if size > 1 and continued_at is none { continued_at = at + 1 }
      at += size
      continue
    }

    if is_call(line) {
      // Node goes on to the error's properties, or to the next error of a list, on the last frame.
      call = line.trim_suffix(" \{").trim_suffix(",")
      if own_call_file(call) is some(file) {
        kept.push(call)
        files.push(file)
      }

      if line.ends_with(" \{") { at += properties_before_cause(lines[at..]) }
    } else if not line.trim_start().starts_with("... ") {
      break
    }

    at += 1
  }

  Trace { kept, files, size: at, continued_at }
}

fn Trace.found_in(self, file: Str?, excerpt: [Str]) -> Found {
  size = @continued_at else @size
  Found { ..found(file, excerpt + @kept, size), shared_size: @size - size }
}

// An exception in Java or Node, as JUnit and most JavaScript test runners print too.
pub fn exception_trace(lines: [Str], edit messages: Messages) -> Found? {
  if is_call(lines[0]) { return none }
  end = try messages.size_at(lines)
  trace = read_trace(lines, 0, end, edit messages)
  Found { ..trace.found_in(trace.files.first(), []), goes_by_package: is_java_call(lines[end]) }
}

// Whether this is like `/app/main.js:3` or `node:assert:150`, which Node prints above an error.
pub fn is_node_place(line: Str) -> Bool {
  path = before_number(line.trim()) else return false
  before_number(path) is none
    and (source_paths.is_absolute(path)
      or path.starts_with("file://")
      or path.starts_with("node:")
      or (source_paths.is_source_file(path) and not path.has(' ')))
}

// Reads Node's place and the source below it. Returns the line that it points at, and the position
// of the error's message.
fn node_excerpt(lines: [Str]) -> (Str, Size)? {
  if not is_node_place(lines[0]) { return none }
  (source, end) = match lines {
    [_, source, carets, ..] if is_carets(carets) or carets.is_empty() => (source, 3)
    [_, _, source, carets, ..] if is_carets(carets) => (source, 4)
    else => return none
  }

  // TypeScript's parser also quotes the lines before and after.
  is_more_quoted = is_carets(lines[end - 1])
    and lines[end..] is [_, "", message, ..]
    and message.contains("_TYPESCRIPT_SYNTAX]")
  (source, run_end(lines, if is_more_quoted { end + 1 } else { end }, line => line.is_empty()))
}

// An exception that ended Node, which first names a file and quotes a line of it. That settles
// where the message begins, whatever its later lines look like.
pub fn node_crash(lines: [Str], edit messages: Messages) -> Found? {
  (source, start) = try node_excerpt(lines)
  message = try lines.get(start)
  if not (begins_exception(message) or exception_messages.begins_with_class(message)) {
    return none
  }

  end = run_end(lines, start + 1, line => {
    not (is_frame(line) or line.starts_with("Node.js v") or is_node_place(line))
  })

  // If its frames were cut off, the next ones may be Java's.
  frame = try lines.get(end)
  if not is_frame(frame) or frame.has('\t') { return none }
  trace = read_trace(lines, start, end, edit messages)

  // A file with a syntax error never ran, so any frames are those of the files that loaded it.
  crash = if own_script(lines[0].trim()) is some(file)
      and (trace.files.is_empty()
        or (message.trim_start().starts_with("SyntaxError") and not trace.files.has(file))) {
    trace.found_in(file, [source])
  } else {
    trace.found_in(trace.files.first(), [])
  }

  // Of two lines above the carets, either may be another job's.
  crash.sharing(lines, line => is_carets(lines[3]) and lines[1..3].has(line))
}
