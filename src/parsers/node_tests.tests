import /src/testing/helpers { errors_in }
import /src/testing/sample_node_runs {
  Addition, Caller, Crash, Emitter, End, Excerpt, Output, Properties, TestFile, crashes,
}

test "the failures of node --test" {
  expect errors_in([
    `not ok 1 - it's \# TODO`,
    "  ---",
    "  location: 'file:///ci/build-1/a%20b.test.mjs:3:1'",
    `  error: "can't read 'x'"`,
    "  ...",
    "not ok 2 - yaml",
    "  ---",
    `  location: 'C:\\ci\\build-1\\b.test.js:9:1'`,
    "  error: |-",
    "    ...",
    "    not ok 3 - y",
    "    failureType: 'subtestsFailed'",
    "  actual:",
    "    error: 1",
    "  ...",
    `  File "s.py", line 1`,
    "SyntaxError: right after it",
    "not ok 3 - suite",
    "  ---",
    "  type: 'suite'",
    "  failureType: 'hookFailed'",
    "  error: `a'b\"c`",
    "  stack: |-",
    "    Test.run (node:internal/test_runner/test:1047:25)",
    "    SuiteContext.<anonymous> (/ci/build-1/c.test.js:13:37)",
    "  ...",
    "not ok 4 - cut off",
    "  ---",
    "  location: '/ci/build-1/d.test.js:1:1'",
    "a.c:1:1: error: x",
  ])
    == [
      `a b.test.mjs => not ok - it's \# TODO / can't read 'x'`,
      "b.test.js => not ok - yaml / ... / not ok 3 - y / failureType: 'subtestsFailed'",
      `s.py => File "s.py", line N / SyntaxError: right after it`,
      "c.test.js => not ok - suite / a'b\"c",
      "d.test.js => not ok - cut off",
      "a.c => error: x",
    ]
}

test "another runner's `not ok` isn't taken for Node's" {
  expect errors_in([
    "not ok 1 adds",
    "# (in test file a.bats, line 3)",
    "not ok 2 should be equal",
    "  ---",
    "    operator: equal",
    "    stack: |-",
    "      Error: should be equal",
    "          at Test.<anonymous> (/ci/build-1/a.js:4:5)",
    "  ...",
  ]) == ["a.js => Error: should be equal / at Test.<anonymous> (a.js)"]
}

fn expect_test_files(files: [TestFile]) {
  expected = files.flat_map(file => match file.end {
    :crashes | :prints_late | :logs_and_quits => errors_in([file.trace])
    :throws_string | :quits => ["a.test.js => not ok - a.test.js / test failed"]
    :fails_a_test => ["a.test.js => not ok - adds / test failed"]
    :passes => []
  })

  expect errors_in([files.map(file => file.tap()).join("\n")]) == expected
}

test "an error that a test file's crash quotes is a block of its own, as under plain node" {
  trace = "Error: make\n[09:00:01] a.c:1:1: error: x\n\n    at f (/builds/1/a.js:1:1)"
  expect errors_in([trace]).size == 2
  expect_test_files([TestFile { output: each(Output.all), trace, end: :crashes }])
}

test "a test file that crashes has the errors that it has under plain node" {
  (output, end) = (each(Output.all), each(End.all))
  for trace in crashes() {
    expect not errors_in([trace]).is_empty()
    expect_test_files([TestFile { output, trace, end }])
  }
}

test "each file's failure is its own, in any run of node --test" (files: List<(Output, u8, End)>) {
  traces = crashes()
  expect_test_files(files.map(((output, pick, end)) => {
    TestFile { output, trace: traces[Int(pick) % traces.size], end }
  }))
}

test "a crash has the errors that it has under plain node, whichever parts Node prints" (
  files: List<(Output, Crash, End)>,
) {
  expect_test_files(files.map(((output, crash, end)) => {
    TestFile { output, trace: crash.trace(), end }
  }))
}

test "a crash is listed once, where its error was made, wherever that was emitted or thrown" {
  (emitter, caller) = (each(Emitter.plain, Emitter.server, Emitter.anonymous), each(Caller.all))
  (excerpt, properties) = (each(Excerpt.all), each(Properties.bare, Properties.code))
  (emitted, thrown) = (each(none, some((emitter, caller))), each(none, some(caller)))
  log = Caller.all.map(made => {
    crash = Crash { excerpt, made, emitted, properties, thrown }
    TestFile { output: :caught, trace: crash.trace(), end: :crashes }.tap()
  })

  expect errors_in([log.join("\n")]) == [
    "- => Error: no pool",
    "net.js => Error: no pool / at open (net.js)",
    "db.js => Error: no pool / at open (db.js)",
  ]
}

test "a crash has the errors that it has under plain node, whatever was added to its stack" (
  output: Output,
  crash: Crash,
  additions: List<Addition>,
) {
  quoted = Crash { ..crash, excerpt: each(Excerpt.events, Excerpt.harness) }
  end = each(End.crashes, End.prints_late, End.throws_string, End.passes, End.fails_a_test)

  // A compiler's error is listed from any comment, even one that's no part of a crash.
  added = additions.filter(addition => addition is not :compiler or end is :crashes | :prints_late)
  trace = ([quoted.trace()] + added.map(addition => Text(addition.text))).join("\n")
  expect_test_files([TestFile { output, trace, end }])
}

test "a trace that a test file only logged doesn't take the place of a later failure" {
  version = "\n\nNode.js v22.23.2"
  logged = "/builds/1/a.js:1\nf(;\n  ^\n\nSyntaxError: x\n    at f (node:vm:1:1)\ngoing on"
  rest = each(
    "",
    "\n/builds/1/b.js:1\nthrow 'x'\n\nx{version}",
    "\nevalmachine.<anonymous>:1\nthrow 'x'\n^\nx{version}",
  )
  expect errors_in([
    TestFile { output: :nothing, trace: logged + rest, end: :logs_and_quits }.tap(),
  ]) == ["a.test.js => not ok - a.test.js / test failed"]
}
