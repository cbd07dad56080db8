// Parses the failures of `node --test`, and recovers the trace of a test file that crashed. That
// file's `not ok` only says "test failed", and what it printed is above that, as TAP's comments:
//
//     # TypeError: x
//     #     at f (/app/a.js:1:1)
//     # Subtest: a.test.js
//     not ok 1 - a.test.js
import /src/byte_sets { digits }
import /src/log_lines { is_indented }
import ./exceptions {
  Messages, begins_exception, exception_trace, mentions_exception, own_call_file,
}
import ./node_crashes { is_node_place, node_crash }
import ./node_frames { script_at }
import ./parsing { Found, found, is_carets, nested_end, run_end, taking }

fn without_quotes(value: Str) -> Str {
  for quote in ["'", "\"", "`"] {
    if value.strip_prefix(quote)?.strip_suffix(quote) is some(inside) { return inside }
  }

  value
}

// Returns the lines of a field's value, in YAML that begins with `---`, or none of them if it has
// no such field.
fn yaml_field(yaml: [Str], name: Str) -> List<Str> {
  label = "{yaml[0].trim_suffix("---")}{name}: "
  at = yaml.find_where(line => line.starts_with(label)) else return []
  value = yaml[at][label.size..]
  if value == "|-" {
    copy yaml[at + 1..at + nested_end(yaml[at..])]
  } else {
    [without_quotes(value)]
  }
}

// A `not ok 1 - name`, and its details in YAML.
type TapFailure { name: Str, yaml: [Str] }

fn tap_failure(lines: [Str]) -> TapFailure? {
  number_and_name = try (try lines.first()).trim().strip_prefix("not ok ")
  nested = lines[1..nested_end(lines)]
  if (try nested.first()).trim() != "---" { return none }
  TapFailure {
    name: number_and_name.trim_start_chars(digits).trim_start(),
    yaml: nested[..nested.find(nested[0].replace("---", "...")) else nested.size],
  }
}

fn TapFailure.size(self) -> Size { 1 + @yaml.size }

// Node runs each test file as a process, and only gives an exit code if that's what failed.
fn TapFailure.is_whole_file(self) -> Bool {
  not yaml_field(@yaml, "exitCode").is_empty() and yaml_field(@yaml, "error") == ["test failed"]
}

// A failure of `node --test`. Other runners that print `not ok` give their files in other ways, so
// they're left alone, or their failures would merge.
pub fn node_test_failure(lines: [Str]) -> Found? {
  failure = try tap_failure(lines)
  TapFailure { name, yaml } = failure
  location = yaml_field(yaml, "location")
  message = yaml_field(yaml, "error")
  if location.is_empty() and message.is_empty() { return none }

  // A `#` in the name itself is printed as `\#`.
  size = failure.size()
  if name.contains(" # TODO") or yaml_field(yaml, "failureType") == ["subtestsFailed"] {
    return Found { blocks: [], holds: taking(size) }
  }

  // Older versions of Node give only a stack.
  files = location.filter_map(place => script_at(place))
    + yaml_field(yaml, "stack").filter_map(call => own_call_file(call))
  heading = "not ok {name}"
  found(files.first(), [heading[..]] + message, size)
}

fn is_comment(line: Str) -> Bool { line.trim() == "#" or line.trim_start().starts_with("# ") }

// Returns the line that a comment stands for. A tab is printed just as a backslash and a `t` are,
// so it's only known in the indentation.
fn printed_line(comment: Str) -> Text {
  escaped = comment.trim_start().trim_prefix("#").trim_prefix(" ")
  line = escaped.split_text(`\\`).map(piece => piece.replace(`\#`, "#")).join(`\`)
  var text = line.trim_start()
  while text.strip_prefix(`\t`) is some(rest) { text = rest.trim_start() }
  line[..line.size - text.size].replace(`\t`, "\t") + text
}

// TAP leaves out empty lines. They only matter above an error's message, where they may be all that
// ends the source that Node quotes.
fn empty_lines_above(printed: [Text], at: Size) -> Size {
  if not begins_exception(printed[at]) or is_carets(printed.get(at + 1) else "") { return 0 }
  match printed[..at] {
    [.., place] if is_node_place(place) => 2
    [.., place, _] if is_node_place(place) => 1
    else => if printed[at].contains("_TYPESCRIPT_SYNTAX]") { 1 } else { 0 }
  }
}

// An exception with no source above it. A line that only looks like the start of one may be printed
// before a crash, and is no part of that.
fn caught_trace(lines: [Str], edit messages: Messages) -> Found? {
  if not mentions_exception(lines[0]) { return none }
  trace = try exception_trace(lines, edit messages)
  for at in 1..trace.holds.size {
    if node_crash(lines[at..], edit messages) is not none { return none }
  }

  trace
}

// Whether this heads the frames that Node adds to an error's own: those that emitted it as an
// event, or with --trace-uncaught, those that threw it.
fn heads_more_frames(line: Str) -> Bool {
  (line.starts_with("Emitted 'error' event ") and line.ends_with(" at:")) or line == "Thrown at:"
}

// Returns the size of the trace that `lines` begin with, along with any more frames and the error's
// properties.
fn trace_size(lines: [Str], edit messages: Messages) -> Size? {
  if is_indented(lines[0]) { return none }
  trace = try (node_crash(lines, edit messages) else caught_trace(lines, edit messages))
  run_end(lines, trace.holds.size, line => {
    line is "" | "}" or is_indented(line) or heads_more_frames(line)
  })
}

fn is_node_version(line: Str) -> Bool { line.starts_with("Node.js v") }

// Returns the start and the end of the trace that a file's output ends with. Its standard output
// comes through another pipe, so that may still follow the line with which Node ends a crash.
fn final_trace(output: [Str]) -> (Size, Size)? {
  var messages = Messages.new(), last: (Size, Size)? = none, at = 0
  while at < output.size {
    size = trace_size(output[at..], edit messages)
    if size is some(count) { last = (at, at + count) }
    at += size else 1
  }

  (start, end) = try last
  if end == output.size or is_node_version(output[end]) { return (start, end) }

  // A program may add any lines to an error's stack. So a crash runs from the source that Node
  // quotes down to its version, unless it quotes another crash's source first.
  if not is_node_place(output[start]) { return none }
  crash_end = run_end(output, end, line => {
    not (is_node_version(line) or is_node_place(line) or is_carets(line))
  })

  if is_node_version(try output.get(crash_end)) { (start, crash_end) } else { none }
}

// Returns the comments with their final trace as plain `node` prints it, or none if there's none.
fn with_plain_trace(comments: [Str]) -> Text? {
  printed = comments.map(comment => printed_line(comment))
  var output = List<Str>(), positions = List<Size>()  // of each line's comment
  for at, line in printed {
    output.grow_by(empty_lines_above(printed, at), "")
    output.push(line)
    positions.grow_to(output.size, at)
  }

  (start, end) = try final_trace(output)
  trace = log_lines.clean(output[start..end].join("\n"))
  (comments[..positions[start]] + [trace[..]] + comments[positions[end - 1] + 1..]).join("\n")
}

// Returns the log with each crashed file's trace as plain `node` prints it, in place of its
// `not ok`. The parsers then read that trace as they do any other.
pub fn with_traces_of_crashed_files(take log: Text) -> Text {
  if not log.contains(" exitCode: ") { return log }

  lines = log.split('\n').list()
  var pieces = List<Text>(), done = 0, at = 0
  while at < lines.size {
    comments = lines[at..run_end(lines, at, is_comment)]
    next = at + comments.size
    failure = tap_failure(lines[next..])
    end = next + (failure?.size() else 1)
    is_named = comments.last() is some(last) and last.trim_start().starts_with("# Subtest: ")
    if failure is some(test)
        and test.is_whole_file()
        and with_plain_trace(comments[..comments.size - Int(is_named)]) is some(plain) {
      pieces.push((lines[done..at] + [plain[..]]).join("\n"))
      done = end
    }

    at = end
  }

  pieces.push(lines[done..].join("\n"))
  pieces.join("\n")
}
