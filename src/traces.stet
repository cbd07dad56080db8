// Parsers for stack traces. An error's file is that of the innermost frame in the project's own
// code. Libraries' frames are left out, since they vary with what's installed on the bot.
import ./log_lines { indent, is_indented }
import ./parsing { Found, before_number, file_at, found, is_carets, run_end }
import ./source_paths

const library_paths: List<Text> = [
  "/site-packages/",
  "/dist-packages/",
  "/lib/python",
  `\Lib\`,
  "<frozen ",
  "node_modules",
  "node:",
  "/src/runtime/",
  "/src/testing/",
  "/usr/local/go/",
  "/pkg/mod/",
]

const library_packages: List<Text> = [
  "java.", "javax.", "jdk.", "sun.", "junit.", "org.junit.", "org.testng.", "org.assertj.",
  "org.hamcrest.", "org.mockito.", "org.gradle.", "org.apache.maven.",
]

const traceback_header = "Traceback (most recent call last):"

pub fn is_library_file(path: Str) -> Bool { library_paths.any(part => path.contains(part)) }

// Returns the file of `File "a.py", line 3, in f`.
fn python_frame_file(line: Str) -> Str? {
  (file, some(_)) =
    (try line.trim_start().strip_prefix("File \"")).cut_text("\", line ") else return none
  file
}

fn continues_chain(lines: [Str]) -> Bool {
  ["", link_line, "", header, ..] = lines else return false
  link = link_line.trim()
  header.trim() == traceback_header
    and (link.starts_with("During handling of the above")
      or link.starts_with("The above exception"))
}

// A Python traceback, as unittest prints too, with the exceptions that are chained to it.
pub fn python_traceback(lines: [Str]) -> Found? {
  if not lines[0].ends_with(traceback_header) { return none }

  var kept = List<Str>(), own_file: Str? = none, last_file: Str? = none, at = 0
  loop {
    frames_end = run_end(lines, at + 1, line => indent(line) > indent(lines[0]))
    var is_own_frame = true
    for line in lines[at + 1..frames_end] {
      if python_frame_file(line) is some(file) {
        is_own_frame = not is_library_file(file)
        last_file = file
        if is_own_frame { own_file = file }
      }

      if is_own_frame { kept.push(line) }
    }

    // The exception is on the next line, unless the log was cut off.
    at = min(frames_end + 1, lines.size)
    kept.extend(lines[frames_end..at])
    if not continues_chain(lines[at..]) { break }
    kept.push(lines[at + 1])
    at += 3
  }

  found(try (own_file else last_file), [traceback_header] + kept, at)
}

// Python prints no traceback for a syntax error in the file that it was asked to run.
pub fn python_syntax_error(lines: [Str]) -> Found? {
  file = try python_frame_file(lines[0])
  end = run_end(lines, 1, line => is_indented(line) and python_frame_file(line) is none)
  name = (try lines.get(end)).cut(':').0
  if name is not "SyntaxError" | "IndentationError" | "TabError" { return none }
  found(file, lines[..end + 1], end + 1)
}

fn is_call(line: Str) -> Bool { is_indented(line) and line.trim_start().starts_with("at ") }

// Returns the file of Java's `at app.Main.run(Main.java:3)`, which is app/Main.java, or of Node's
// `at run (/app/main.js:3:1)`. Returns none for a frame in a library.
pub fn own_call_file(line: Str) -> Text? {
  call = line.trim().trim_prefix("at ").trim_prefix("async ")
  if call.cut_text(" (") is (_, some(location)) { return own_script(location.trim_suffix(")")) }
  (qualified, some(rest)) = call.cut('(') else return own_script(call)

  method = qualified.cut_last('/').1 else qualified  // A module or a class loader may come first.
  if library_packages.any(package => method.starts_with(package)) { return none }
  file = try file_at(rest.cut(')').0)
  (package, class) = method.cut_last('.').0.cut_last('.')
  if class is none { Text(file) } else { "{package.replace(".", "/")}/{file}" }
}

// Returns the file of a location as Node prints it, which may be a `file://` address.
pub fn script_at(location: Str) -> Text? {
  address = location.strip_prefix("file://") else return Text(try file_at(location))
  path = try file_at(address)
  path.percent_decode() else Text(path)
}

fn own_script(location: Str) -> Text? {
  file = try script_at(location)
  if is_library_file(file) { none } else { file }
}

// What follows an exception's message. `kept` is its causes and the project's own frames, and
// `files` has those frames' files, innermost first.
data Frames { kept: List<Str> = [], files: List<Text> = [], size: Size = 0 }

fn read_frames(lines: [Str]) -> Frames {
  var frames = Frames {}
  for line in lines {
    if line.starts_with("Caused by: ") {
      frames.kept.push(line)
    } else if is_call(line) {
      // Node goes on to the error's properties, or to the next error of a list, on the last frame.
      call = line.trim_suffix(" \{").trim_suffix(",")
      if own_call_file(call) is some(file) {
        frames.kept.push(call)
        frames.files.push(file)
      }
    } else if not line.trim_start().starts_with("... ") {
      break
    }

    frames.size += 1
  }

  frames
}

// An exception in Java or Node, as JUnit and most JavaScript test runners print too.
pub fn exception_trace(lines: [Str]) -> Found? {
  if is_call(lines[0]) or not is_call(try lines.get(1)) { return none }

  // A thread's name often has a number that varies.
  message = lines[0].strip_prefix("Exception in thread \"")?.cut_text("\" ").1 else lines[0]
  frames = read_frames(lines[1..])
  found(frames.files.first(), [message] + frames.kept, 1 + frames.size)
}

// Whether this is like `/app/main.js:3` or `node:assert:150`, which Node prints above an error.
fn is_node_place(line: Str) -> Bool {
  path = before_number(line.trim()) else return false
  before_number(path) is none
    and (source_paths.is_absolute(path)
      or path.starts_with("file://")
      or path.starts_with("node:")
      or (source_paths.is_source_file(path) and not path.has(' ')))
}

// Reads Node's place and the source below it. Returns the line that it points at, and the position
// of the error's message.
fn node_excerpt(lines: [Str]) -> (Str, Size)? {
  if not is_node_place(lines[0]) { return none }
  (source, end) = match lines {
    [_, source, carets, ..] if is_carets(carets) or carets.is_empty() => (source, 3)
    [_, _, source, carets, ..] if is_carets(carets) => (source, 4)
    else => return none
  }

  // TypeScript's parser also quotes the lines before and after.
  is_more_quoted = is_carets(lines[end - 1])
    and lines[end..] is [_, "", message, ..]
    and message.contains("_TYPESCRIPT_SYNTAX]")
  (source, run_end(lines, if is_more_quoted { end + 1 } else { end }, line => line.is_empty()))
}

// An exception that ended Node, which first names a file and quotes a line of it.
pub fn node_crash(lines: [Str]) -> Found? {
  (source, start) = try node_excerpt(lines)
  [message, call, ..] = lines[start..] else return none
  if not message.contains("Error") or not is_call(call) { return none }
  frames = read_frames(lines[start + 1..])
  size = start + 1 + frames.size

  // A file with a syntax error never ran, so any frames are those of the files that loaded it.
  if own_script(lines[0].trim()) is some(file)
      and (frames.files.is_empty()
        or (message.trim_start().starts_with("SyntaxError") and not frames.files.has(file))) {
    return found(file, [source, message] + frames.kept, size)
  }

  found(frames.files.first(), [message] + frames.kept, size)
}

// A Go panic. Its frames are a line for the call, whose arguments vary, and one for the file.
pub fn go_panic(lines: [Str]) -> Found? {
  if not lines[0].starts_with("panic: ") { return none }

  var kept: List<Str> = [lines[0]], file: Str? = none
  var at = run_end(lines, 1, line => {
    line.is_empty() or ["\t", "[signal ", "goroutine "].any(start => line.starts_with(start))
  })

  while lines[at..] is [call, location, ..] and location.starts_with("\t") {
    frame_file = file_at(location.cut_text(" +0x").0) else break
    if not is_library_file(frame_file) {
      kept.extend([call.cut_text(" in goroutine ").0.cut_last('(').0, frame_file])
      if file is none { file = frame_file }
    }

    at += 2
  }

  found(file, kept, at)
}

// A Rust panic, which is also how a test fails: `thread 'name' (2250) panicked at src/a.rs:1:18:`.
pub fn rust_panic(lines: [Str]) -> Found? {
  (thread, some(rest)) = (try lines[0].trim().strip_prefix("thread '")).cut('\'') else return none
  (_, some(details)) = rest.cut_text(" panicked at ") else return none
  heading = "thread '{thread}' panicked:"

  // Before Rust 1.73, the message came first, on the same line.
  if details.strip_prefix("'") is some(quoted) {
    (message, location) = quoted.cut_last_text("', ")
    if location is some(place) { return found(file_at(place), [heading, message], 1) }
    end = run_end(lines, 1, is_indented)
    file = lines[end - 1].cut_last_text("', ").1.map(place => file_at(place) else place)
    return found(file, [heading[..], message] + lines[1..end], end)
  }

  end = run_end(lines, min(2, lines.size), is_indented)
  found(file_at(details.trim_suffix(":")), [heading[..]] + lines[1..end], end)
}
