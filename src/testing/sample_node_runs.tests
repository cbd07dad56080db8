// Prints what `node --test` does for a file, given what plain `node` would print for it.
import ./sample_logs { Build, Mistake, Tool, first_build }

// Crashes whose blank lines, tabs, `#` and backslashes matter, since TAP changes those.
const fragile_crashes: List<Text> = [
  "/builds/1/a.js:2\n\n\n\nSyntaxError: Unexpected end of input\n    at f (/builds/1/b.js:1:1)",
  "/builds/1/a.js:1\n/* abc\n\n\nSyntaxError: x\n    at wrapSafe (node:vm:1:1)",
  "/builds/1/a.js:1\nf() \{\n     \n\nSyntaxError: x\n    at wrapSafe (node:vm:1:1)",
  "/builds/1/a.js:1\nTypeError\n^\n\nSyntaxError: x\n    at wrapSafe (node:vm:1:1)",
  "/builds/1/a.js:1\n\t\tf(\"\\t\";\n\t\t      ^\n\nSyntaxError: x\n    at wrapSafe (node:vm:1:1)",
  "/builds/1/a.ts:3\na()\nf(;\n  ^\nb()\n\nSyntaxError [ERR_INVALID_TYPESCRIPT_SYNTAX]: x\n"
    + "    at f (node:vm:1:1) \{\n  code: 'X'\n}",
  "/builds/1/a.js:2\nthrow e\n^\n\nNotFound: #1 \\# \\\\\n    at #f (/builds/1/a.js:2:7)",
  "TypeError: x\n    at f (D:\\builds\\1\\test\\a.js:1:1)",
  "Error: x\n    at f (/builds/1/a.js:1:1) \{\n  [cause]: Error: y\n      at g (b.js:1:1)\n}",
  "AggregateError: x\n    at f (/builds/1/a.js:1:1) \{\n  [errors]: [\n    Error: y\n"
    + "        at g (/builds/1/b.js:1:1)\n  ]\n}",
]

pub fn crashes() -> List<Text> {
  tools = Tool.all.filter(tool => tool.name.starts_with("node") and not tool.name.ends_with("test"))
  build = Build { ..first_build, address: 1 }
  fragile_crashes
    + tools.map(tool => Mistake { tool, folder: :net, word: :alpha }.sample(build).log.join("\n"))
}

// What Node quotes above a crash. A script that it can't name counts as none.
pub table Excerpt | text: Str {
  events          | "node:events:497\n      throw er; // Unhandled 'error' event\n      ^\n\n"
  harness         | "node:internal/test_runner/harness:99\n      throw err;\n      ^\n\n"
  unnamed         | "<anonymous_script>:1\nf()\n^\n\n"
}

// Where an error was made, emitted or thrown.
pub table Caller | frame: Str {
  node           | "    at listenInCluster (node:net:1998:12)"
  net            | "    at open (/builds/1/net.js:2:24)"
  db             | "    at open (/builds/1/db.js:2:24)"
}

pub table Emitter | heading: Str {
  plain           | "Emitted 'error' event at:"
  server          | "Emitted 'error' event on Server instance at:"
  anonymous       | "Emitted 'error' event on  instance at:"
  error_bus       | "Emitted 'error' event on ErrorBus instance at:"
}

pub table Properties | text: Str {
  bare               | ""
  code               | " \{\n  code: 'EADDRINUSE'\n}"
  cause              | " \{\n  [cause]: Error: y\n      at g (/builds/1/b.js:1:1)\n}"
  errors             | " \{\n  [errors]: [\n    Error: y\n        at g (node:net:1:1)\n  ]\n}"
}

// Every part that Node prints of a crash. It says where it was `thrown` under --trace-uncaught.
pub data Crash {
  excerpt: Excerpt,
  made: Caller,
  emitted: (Emitter, Caller)?,
  properties: Properties,
  thrown: Caller?,
}

pub fn Crash.trace(self) -> Text {
  var trace = "{@excerpt.text}Error: no pool\n{@made.frame}"
  if @emitted is some((emitter, caller)) { trace.add("\n{emitter.heading}\n{caller.frame}") }
  trace.add(@properties.text)
  if @thrown is some(caller) { trace.add("\nThrown at:\n{caller.frame}") }
  trace
}

// A line that a program or a library may add below an error's frames.
pub table Addition | text: Str {
  words            | "See the docs"
  heading          | "From previous event:"
  rule             | "--------------------"
  frame            | "    at start (/builds/1/app.js:5:3)"
  blank            | ""
  compiler         | "a.c:1:1: error: x"
}

// Node drops empty lines, and escapes a tab before it escapes backslashes.
fn as_comments(output: Str) -> Text {
  escaped = output.replace("\t", `\t`).replace(`\`, `\\`).replace("#", `\#`)
  escaped.split('\n').filter(line => not line.is_empty()).map(line => "# {line}\n").join("")
}

// What a file may print before it ends. None of it is why it fails.
pub table Output | text: Str {
  nothing        | ""
  words          | "Error: retrying"
  caught         | "Error: caught\n    at f (/builds/1/c.js:1:1)\ngoing on"
}

// `@` stands for the trace.
pub table End    | text: Str                     | is_file_failed: Bool {
  crashes        | "@\n\nNode.js v22.23.2"       | true
  prints_late    | "@\n\nNode.js v22.23.2\ndone" | true
  logs_and_quits | "@"                           | true
  throws_string  | "@\n/builds/1/a.js:1\nthrow 'x'\n^\nx\n\nNode.js v22.23.2" | true
  quits          | ""                            | true
  passes         | "@"                           | false
  fails_a_test   | "@"                           | false
}

pub data TestFile { output: Output, trace: Text, end: End }

pub fn TestFile.tap(self) -> Text {
  printed = as_comments("{@output.text}\n{@end.text.replace("@", @trace)}")
  if @end is :passes {
    return "{printed}# Subtest: adds\nok 1 - adds\n  ---\n  type: 'test'\n  ..."
  }

  name = if @end.is_file_failed { "a.test.js" } else { "adds" }
  exit = if @end.is_file_failed { "  exitCode: 1\n  signal: ~\n" } else { "" }
  """
    {printed}# Subtest: {name}
    not ok 1 - {name}
      ---
      location: '/builds/1/a.test.js:1:1'
      failureType: 'testCodeFailure'
    {exit}  error: 'test failed'
      ...
    """
}
