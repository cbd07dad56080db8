import /src/testing/helpers { errors_in }

test "GoogleTest's failures" {
  expect errors_in([
    "[ RUN      ] Sums.Add",
    "/ci/build-1/a_test.cc:12: Failure",
    "Expected equality of these values:",
    "  add(1, 1)",
    "/ci/build-1/a_test.cc:13: Failure",
    "Failed",
    "[  FAILED  ] Sums.Add (0 ms)",
  ])
    == [
      "a_test.cc => Failure / Expected equality of these values: / add(1, 1)",
      "a_test.cc => Failure / Failed",
    ]
}

// What GoogleTest prints. `@` stands for a test's name.
table GoogleStep | text: Str {
  starts         | "[ RUN      ] @"
  passes         | "[       OK ] @ (0 ms)"
  fails_at_end   | "printed[  FAILED  ] @ (0 ms)"
  skips          | "[  SKIPPED ] @ (0 ms)"
  starts_again   | "[==========] Running 2 tests from 1 test suite."
  prints         | "[ INFO     ] connecting"
  asserts        | "a_test.cc:1: Failure\nFailed"
  throws         | "unknown file: Failure\nC++ exception with description \"b.c:1: error: x\" thrown."
}

test "a failure in an unknown file is one error, named for the test that's running" (
  steps: List<GoogleStep>,
) {
  var log = List<Text>(), expected = List<Text>(), heading = "Failure"
  for at, step in steps {
    log.push(step.text.replace("@", "A/B.C/{at}"))
    if step is :asserts | :throws { log.push("") }
    match step {
      :starts => heading = "FAIL: A/B.C/{at}"
      :passes | :fails_at_end | :skips | :starts_again => heading = "Failure"
      :prints => {}
      :asserts => expected.push("a_test.cc => Failure / Failed")
      :throws =>
        expected.push("- => {heading} / C++ exception with description \"b.c: error: x\" thrown.")
    }
  }

  expect errors_in([log.join("\n")]) == expected
}
