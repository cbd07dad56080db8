import /src/testing/helpers { errors_in }

test "Node's quoted line settles where a message begins" {
  above: List<Str> = ["/ci/build-1/a.js:1", "throw e", "^", ""]
  message: List<Str> = ["Boom [Error]: a", "TypeError: b", "c"]
  own: List<Str> = ["    at f (/ci/build-1/a.js:1:1)"]
  expect errors_in(above + message + own)
    == ["a.js => Boom [Error]: a / TypeError: b / c / at f (a.js)"]
  expect errors_in(message + own) == ["a.js => TypeError: b / c / at f (a.js)"]
  expect errors_in(above + message + ["    at f (node:fs:1:1)"])
    == ["a.js => throw e / Boom [Error]: a / TypeError: b / c"]

  // Without its frames, it has nothing to do with the next trace.
  expect errors_in(above + ["Error: a", "Node.js v22.1.0", "Error: b", "    at f (node:fs:1:1)"])
    == ["- => Error: b"]
  expect errors_in(above + ["Error: a", "app.BadException: b", "\tat app.A.f(A.java:1)"])
    == ["app/A.java => app.BadException: b / at app.A.f(A.java)"]
}

test "the file that Node names is used if the frames don't have the broken one" {
  loader = "    at wrapSafe (node:internal/modules/cjs/loader:1713:18)"
  own = "    at f (/ci/build-1/main.js:1:1)"
  expect errors_in(["/ci/build-1/bin/cli:2", "", "", "", "SyntaxError: early end", loader])
    == ["bin/cli => SyntaxError: early end"]
  expect errors_in(["/ci/build-1/a.cjs:1", "/* abc", "", "SyntaxError: x", loader])
    == ["a.cjs => /* abc / SyntaxError: x"]
  expect errors_in(["/ci/build-1/a.js:1", "f(;", "  ^", "", "SyntaxError: x", loader, own])
    == ["a.js => f(; / SyntaxError: x / at f (main.js)"]
  expect errors_in(["/ci/build-1/a.js:1", "throw e", "^", "", "TypeError: x", own])
    == ["main.js => TypeError: x / at f (main.js)"]
  expect errors_in(["/ci/build-1/main.js:1", "throw e", "^", "", "SyntaxError: x", own])
    == ["main.js => SyntaxError: x / at f (main.js)"]

  typescript = "SyntaxError [ERR_INVALID_TYPESCRIPT_SYNTAX]: x"
  expect errors_in(["/ci/build-1/a.ts:3", "a()", "f(;", "  ^", "b()", "", typescript, loader])
    == ["a.ts => f(; / {typescript}"]

  place = each("node:fs:3", "/ci/build-1/node_modules/a.js:1", "[eval]:1", "Loading a.js:1")
  expect errors_in([place, "f(;", "  ^", "", "SyntaxError: x", loader]) == ["- => SyntaxError: x"]
}
