import /src/testing/helpers { errors_in }

test "exceptions in Java and Node" {
  expect errors_in([
    `Exception in thread "pool-3" java.lang.RuntimeException: bad`,
    "\tat org.junit.Assert.fail(Assert.java:89)",
    "\tat app//com.net.Util.f(Util.java:1)",
    "Caused by: java.io.IOException",
    "\tat java.base/java.io.File.f(File.java:67)",
    "\t... 1 more",
    "TypeError: x is not a function",
    "    at run (/ci/build-1/web/a.js:3:9)",
    "    at node:internal/main/run_main_module:28:49",
  ])
    == [
      "com/net/Util.java => java.lang.RuntimeException: bad / at app//com.net.Util.f(Util.java)"
        + " / Caused by: java.io.IOException",
      "web/a.js => TypeError: x is not a function / at run (web/a.js)",
    ]
}

test "a message begins at the nearest exception's name that's indented less than its frames" {
  frame = "\tat app.A.f(A.java:1)"
  first = each(
    "org.junit.ComparisonFailure: a",
    "java.lang.AssertionError:",
    "[ERROR] app.Outer$BadException: a",
    "Suppressed: app.Boom: an Error",
  )
  rest: List<Str> = [
    "Expected: an instance of java.lang.IllegalStateException",
    "Error: b",
    "  at least one",
    "\torg.opentest4j.AssertionFailedError: c",
  ]
  expect errors_in(["java.io.IOException: retrying", "Error: slow", first] + rest + [frame])
    == ["app/A.java => {first} / {rest.map(line => line.trim()).join(" / ")} / at app.A.f(A.java)"]
  expect errors_in([`Exception in thread "t-3" app.Boom: a`, "b", frame])
    == ["app/A.java => app.Boom: a / b / at app.A.f(A.java)"]
  expect errors_in(["Error: slow", "app.Boom: a", frame]).is_empty()
}

test "an exception's name needn't end in Error if the log shows where it begins" {
  expect errors_in([
    "/ci/build-1/a.js:2",
    `throw new Boom("x")`,
    "^",
    "",
    "NotFound: x",
    "    at f (/ci/build-1/a.js:2:7)",
    "java.lang.Throwable: y",
    "\tat net.A.f(A.java:2)",
  ])
    == [
      "a.js => NotFound: x / at f (a.js)",
      "net/A.java => java.lang.Throwable: y / at net.A.f(A.java)",
    ]
}

test "an uncaught exception is found whatever its name" (letters: List<u8>, has_message: Bool) {
  name = "N" + letters.map(letter => "{"aZ9_$".char_list()[Int(letter) % 5]}").join("")
  message = if has_message { "{name}: x" } else { name }
  expect errors_in(["/ci/build-1/a.js:2\nthrow e\n^\n", message, "    at f (/ci/build-1/a.js:2:7)"])
    == ["a.js => {message} / at f (a.js)"]
  expect errors_in(["Exception in thread \"main\" {message}", "\tat net.A.f(A.java:2)"])
    == ["net/A.java => {message} / at net.A.f(A.java)"]
}

test "an error that a message quotes is also a block of its own" {
  expect errors_in([
    "Error: Command failed: make",
    "make: Entering directory '/ci/build-1/net'",
    "a.c:1:1: error: x",
    "/usr/bin/ld: cannot find -lz",
    "make: *** [all] Error 1",
    "    at f (/ci/build-1/a.js:1:1)",
  ])
    == [
      "a.js => Error: Command failed: make / make: Entering directory '<build>/net' / a.c: error: x"
        + " / /usr/bin/ld: cannot find -lz / make: *** [all] Error 1 / at f (a.js)",
      "net/a.c => error: x",
      "- => ld: cannot find -lz",
    ]
}

test "the source that a message quotes loses its line numbers" {
  expect errors_in(["    TypeError: x", "      3 | a()", "    > 4 | b()", "      at f (a.js:4:1)"])
    == ["a.js => TypeError: x / | a() / | b() / at f (a.js)"]
}

test "a cause's message may have no frames of its own, and may quote another error" {
  expect errors_in([
    "app.BadException: a",
    "\tat app.A.f(A.java:1)",
    "Caused by: java.io.IOException: make failed",
    "b.c:1:1: error: x",
    "... 2 files were skipped",
    "\t... 1 more",
  ])
    == [
      "app/A.java => app.BadException: a / at app.A.f(A.java) / Caused by: java.io.IOException: make failed / b.c: error: x / ... 2 files were skipped",
      "b.c => error: x",
    ]
}

test "a cause belongs to its exception, after a suppressed one or among Node's properties" {
  expect errors_in([
    "java.util.concurrent.ExecutionException: x",
    "\tat java.base/java.util.concurrent.FutureTask.get(FutureTask.java:191)",
    "\tSuppressed: java.io.IOException: close",
    "\t\t... 1 more",
    "Caused by: java.io.IOException: y",
    "\tat net.A.f(A.java:2)",
    "TypeError: fetch failed",
    "    at node:internal/deps/undici/undici:1:1 \{",
    "  code: 'X',",
    "  [cause]: Error: inner",
    "      at f (/ci/build-1/net/a.js:1:20)",
    "}",
  ])
    == [
      "net/A.java => java.util.concurrent.ExecutionException: x"
        + " / Suppressed: java.io.IOException: close / Caused by: java.io.IOException: y"
        + " / at net.A.f(A.java)",
      "net/a.js => TypeError: fetch failed / [cause]: Error: inner / at f (net/a.js)",
    ]
}

// How one exception is attached to the one before it. Only a library's frames are between them.
table Link     | text: Str {
  java_cause   | "\tat java.io.A.f(A.java:1)\nCaused by: app.Boom: "
  suppressed   | "\tat java.io.A.f(A.java:1)\n\tSuppressed: app.Boom: "
  nested_cause | "\t\t... 2 more\n\tCaused by: app.Boom: "
  node_cause   | "    at f (node:fs:1:1) \{\n  [cause]: Boom: "
  after_fields | "    at f (node:fs:1:1) \{\n  code: \{\n    error: 1\n  },\n  [cause]: Boom: "
}

test "an exception and all that's attached to it are one error" (
  links: List<Link>,
  is_indented: Bool,
) {
  var log = "app.BadException: x\n\tat java.io.A.f(A.java:1)"
  for at, link in links { log.add("\n{link.text}<{at}>") }
  log.add("\n\t\tat net.A.f(A.java:1)")

  found = errors_in([if is_indented { "  " + log.replace("\n", "\n  ") } else { log }])
  expect found.size == 1 and found[0].starts_with("net/A.java => app.BadException: x")
  for at in 0..links.size { expect found[0].contains("Boom: <{at}>") }
}
