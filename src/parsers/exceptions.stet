// Parses exceptions in Java and Node, which print them alike: a message, its frames and its causes.
//
// A message ends at its frames, but nothing marks its start. So that's taken to be the nearest line
// above them that begins with an exception's name.
import /src/locations { after_margin, before_number, file_at }
import /src/log_lines { indent, is_indented }
import ./bookmarks { Bookmark }
import ./java { is_java_call, own_java_file }
import ./node_frames { outside_eval, own_script }
import ./parsing { Found, found, run_end }

pub const name_bytes =
  ascii_set_where(c => c is 'a'..='z' | 'A'..='Z' | '0'..='9' | '_' | '$' | '.')

const name_endings: List<Text> = ["Error", "Exception", "Failure", "Throwable"]

// What may come before an exception's name, and what always does.
const name_prefixes: List<Text> = ["[ERROR] ", "Uncaught "]

const cause_labels: List<Text> = ["Caused by: ", "Suppressed: ", "[cause]: "]

// Whether this begins an exception that's attached to the one above it.
fn begins_cause(line: Str) -> Bool {
  cause_labels.any(label => line.trim_start().starts_with(label))
}

fn is_call(line: Str) -> Bool { is_indented(line) and line.trim_start().starts_with("at ") }

// Whether this ends a message. A line of prose or of Rust's backtrace may begin with `at` too.
pub fn is_frame(line: Str) -> Bool {
  if not is_indented(line) { return false }
  if line.trim_start().bytes is ['.', '.', '.', ' ', '0'..='9', ..] { return true }  // `... 3 more`
  is_call(line)
    and (line.has('(')
      or file_at(line.trim_suffix(" \{")) is some(file) and not file.ends_with(".rs"))
}

fn is_exception_name(word: Str) -> Bool {
  word.trim_chars(name_bytes).is_empty() and name_endings.any(ending => word.ends_with(ending))
}

pub fn mentions_exception(line: Str) -> Bool { name_endings.any(ending => line.contains(ending)) }

// Whether this begins as `TypeError: `, `AssertionError [ERR_ASSERTION]: ` or `Boom [Error]: `
// does.
pub fn begins_exception(line: Str) -> Bool {
  var text = line.trim_start()
  for prefix in name_prefixes { text = text.trim_prefix(prefix) }
  if text.starts_with("Exception in thread \"") or begins_cause(text) { return true }
  (name, code) = text.cut(':').0.cut_text(" [")
  is_exception_name(name) or (not name.has(' ') and code == "Error]")
}

// Whether this has an exception after other words, as `WARN gave up on IOException: x` does.
fn quotes_exception(line: Str) -> Bool {
  line.words().any(word => word.strip_suffix(":") is some(name) and is_exception_name(name))
}

// Returns where the message begins, among the lines above its first frame.
fn message_start(above: [Str], frame: Str) -> Size? {
  // Java indents its frames with a tab, and never prints the name `Error` without its package.
  is_java = frame.has('\t')
  start = try above.find_last_where(line => {
    indent(line) < indent(frame)
      and begins_exception(line)
      and not (is_java and line.starts_with("Error:"))
  })

  last = above[above.size - 1]
  if indent(last) <= indent(above[start]) and quotes_exception(last) {
    above.size - 1
  } else {
    start
  }
}

// The next message in a log, which is kept so that the search is made once for each trace.
pub type Messages { start: Bookmark? = none, frames: Bookmark? = none }

pub fn Messages.new() -> Messages { Messages {} }

// Returns the number of lines in the message that `lines` begin with, if they begin with one.
fn Messages.size_at(edit self, lines: [Str]) -> Size? {
  if not (@frames is some(frames) and frames.is_ahead(lines)) {
    end = run_end(lines, 1, line => not is_frame(line))
    start = if lines.get(end) is some(frame) { message_start(lines[..end], frame) } else { none }
    @start = start.map(at => Bookmark(lines, at))
    @frames = Bookmark(lines, end)
  }

  if @start?.index_in(lines) == 0 { return (try @frames).index_in(lines) }
  if is_call(try lines.get(1)) { 1 } else { none }
}

// Returns the file of Java's `at app.Main.run(Main.java:3)`, which is app/Main.java, or of Node's
// `at run (/app/main.js:3:1)`. Returns none for a frame in a library.
pub fn own_call_file(line: Str) -> Text? {
  call = line.trim().trim_prefix("at ").trim_prefix("async ")

  // Node's frame for a function with no name is only a location, whose folders may have brackets.
  if before_number(call) is not none and call.count("(") == call.count(")") {
    return own_script(call)
  }

  if call.cut_text(" (") is (_, some(location)) { return own_script(outside_eval(location)) }
  (qualified, some(rest)) = call.cut('(') else return own_script(call)
  own_java_file(qualified, rest.cut(')').0)
}

// Jest and Babel quote the source in a message, and put a `>` before one line's number.
fn without_pointer(line: Str) -> Str {
  rest = line.trim_start().trim_prefix(">")
  if after_margin(rest) is none { line } else { rest }
}

// `kept` is an exception's messages and the project's own frames, and `files` has those frames'
// files, innermost first. `continued_at` is the first line on which a message goes on.
pub data Trace { kept: List<Str>, files: List<Text>, size: Size, continued_at: Size? }

// Node prints a cause after an error's other properties, which follow its last frame. Returns how
// many lines those take up, or 0 if there's no cause.
fn properties_before_cause(lines: [Str]) -> Size {
  end = run_end(lines, 1, line => {
    indent(line) + 2 >= indent(lines[0]) and not begins_cause(line) and not is_call(line)
  })

  if lines.get(end) is some(line) and line.trim_start().starts_with("[cause]: ") {
    end - 1
  } else {
    0
  }
}

// Reads the exception whose message is `lines[start..end]`, with its frames and its causes.
pub fn read_trace(lines: [Str], start: Size, end: Size, edit messages: Messages) -> Trace {
  // A thread's name often has a number that varies.
  first = lines[start].strip_prefix("Exception in thread \"")?.cut_text("\" ").1 else lines[start]
  var kept = [first] + lines[start + 1..end].map(line => without_pointer(line))
  var files = List<Text>(), at = end
  var continued_at: Size? = if end > start + 1 { start + 1 } else { none }
  while lines.get(at) is some(line) {
    if begins_cause(line) {
      size = messages.size_at(lines[at..]) else 1
      kept.extend(lines[at..at + size])
      if size > 1 and continued_at is none { continued_at = at + 1 }
      at += size
      continue
    }

    if is_call(line) {
      // Node goes on to the error's properties, or to the next error of a list, on the last frame.
      call = line.trim_suffix(" \{").trim_suffix(",")
      if own_call_file(call) is some(file) {
        kept.push(call)
        files.push(file)
      }

      if line.ends_with(" \{") { at += properties_before_cause(lines[at..]) }
    } else if not line.trim_start().starts_with("... ") {
      break
    }

    at += 1
  }

  Trace { kept, files, size: at, continued_at }
}

pub fn Trace.found_in(self, file: Str?, excerpt: [Str]) -> Found {
  var trace = found(file, excerpt + @kept, @continued_at else @size)
  trace.holds.grow_to(@size, :quoted)
  trace
}

// An exception in Java or Node, as JUnit and most JavaScript test runners print too.
pub fn exception_trace(lines: [Str], edit messages: Messages) -> Found? {
  if is_call(lines[0]) { return none }
  end = try messages.size_at(lines)
  trace = read_trace(lines, 0, end, edit messages)
  Found { ..trace.found_in(trace.files.first(), []), goes_by_package: is_java_call(lines[end]) }
}
