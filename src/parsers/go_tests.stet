// Parses the failures of `go test`.
import /src/locations { before_number }
import /src/log_lines { indent }
import ./bookmarks { Bookmark }
import ./parsing { Found, found, nested_end, run_end }

// `go test` prints a failure in up to three places, so this keeps track of them.
pub type GoTests {
  // With -v, a test's messages come while it runs, before it's known to have failed.
  messages: Map<Text, List<Text>> = Map(),

  // A package is named in a summary after all its failures. This is kept so that the search is made
  // once for each package.
  summary: Bookmark? = none,
}

pub fn GoTests.new() -> GoTests { GoTests {} }

const go_headings: List<Text> = [
  "=== RUN ", "=== CONT ", "=== NAME ", "=== PAUSE ", "--- FAIL: ", "--- PASS: ", "--- SKIP: ",
]

fn is_go_heading(line: Str) -> Bool {
  go_headings.any(heading => line.trim_start().starts_with(heading))
}

// Returns the file of `a_test.go:12: message`.
fn go_message_file(line: Str) -> Str? {
  file = try before_number(line.trim().cut_text(": ").0.trim_suffix(":"))
  if file.ends_with(".go") { file } else { none }
}

// Returns the messages of the test that the first line names. Between them may be its subtests, or
// what it printed itself. Go indents a message by four spaces, and its later lines by more.
fn go_messages(lines: [Str]) -> List<Text> {
  depth = indent(lines[0])
  var messages = List<Text>(), is_message = true
  for line in lines[1..] {
    if line.is_empty() { continue }
    if indent(line) <= depth or is_go_heading(line) {
      is_message = false
    } else if indent(line) <= depth + 4 and go_message_file(line) is not none {
      is_message = true
    }

    if is_message { messages.push(line) }
  }

  messages
}

// Reads `=== RUN   TestName` or `=== NAME  TestName`, and the messages below it.
pub fn GoTests.follow(edit self, lines: [Str]) {
  ["===", action, name] = lines[0].words().list()[..] else return
  edit messages = @messages.get_or_insert(name, [])
  if action == "RUN" { messages.clear() }
  messages.append(go_messages(lines[..run_end(lines, 1, line => not is_go_heading(line))]))
}

// Returns the package in the next `FAIL	example.com/net	0.002s`.
fn GoTests.package(edit self, lines: [Str]) -> Text? {
  if not (@summary is some(known) and known.is_ahead(lines)) {
    @summary = Bookmark(lines, run_end(lines, 0, line => not line.starts_with("FAIL\t")))
  }

  summary = try lines.get((try @summary).index_in(lines))
  Text(try summary.words().get(1))
}

// Reads `--- FAIL: TestName (0.00s)`. Go gives a file's name alone, so its package is added.
pub fn GoTests.failure(edit self, lines: [Str]) -> Found? {
  name = (try lines[0].trim().strip_prefix("--- FAIL: ")).cut(' ').0
  nested = lines[..nested_end(lines)]
  messages = (@messages.swap_remove(name) else []) + go_messages(nested)
  end = run_end(nested, 1, line => not is_go_heading(line))  // Its subtests are read next.

  // If it failed through a subtest or a panic, that's the error.
  next = (lines.get(end) else "").trim()
  if messages.is_empty() and (next.contains(": {name}/") or next.starts_with("panic: ")) {
    return none
  }

  files = messages.filter_map(line => go_message_file(line))
  location = match (@package(lines), files.last()) {
    (some(package), some(path)) => some("{package}/{path}")
    (some(package), none) => some(package)
    (none, some(path)) => some(Text(path))
    (none, none) => none
  }

  heading = "FAIL: {name}"
  kept = [heading[..]] + messages.map(line => line[..])
  Found { ..found(location, kept, end), goes_by_package: true }
}
