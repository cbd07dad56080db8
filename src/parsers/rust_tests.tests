import /src/testing/helpers { errors_in }

// What a Rust test may print before it ends, and the error that this is, if any.
table RustOutput | text: Str             | error: Str {
  retries        | "Error: retrying"     | ""
  blank          | ""                    | ""
  compiles       | "a.c:1:1: error: x"   | "a.c => error: x"
  links          | "ld: cannot find -lz" | "- => ld: cannot find -lz"
  loses_thread   | "thread '<unnamed>' panicked at b.rs:1:1:\nError: w" | "b.rs => thread '<unnamed>' panicked: / Error: w"
}

// How it ends. `@` stands for its name.
table RustEnd | text: Str                              | error: Str {
  passes      | ""                                     | ""
  returns_err | "Error: error: x"                      | "- => FAIL: @ / Error: error: x"
  stays_calm  | "note: test did not panic as expected at a.rs:5:4" | "a.rs => FAIL: @ / note: test did not panic as expected at a.rs"
  old_calm    | "note: test did not panic as expected" | "- => FAIL: @ / note: test did not panic as expected"
  panics      | "thread '@' (7) panicked at a.rs:1:1:\nx\nError: y" | "a.rs => thread '@' panicked: / x"
}

data RustTest { outputs: List<RustOutput>, end: RustEnd }

test "each Rust test that fails is one error, beside those that it prints" (tests: List<RustTest>) {
  var log = List<Text>(), expected = List<Text>()
  for heading in ["successes:", "failures:"] {
    log.push("{heading}\n")
    for at, case in tests {
      if (case.end is :passes) != (heading == "successes:") { continue }
      log.push("---- t{at} stdout ----")
      for output in case.outputs { log.push(output.text) }
      log.push(case.end.text.replace("@", "t{at}"))

      own = case.end.error.replace("@", "t{at}")
      if case.end is not :panics { expected.push(own) }
      for output in case.outputs { expected.push(output.error) }
      if case.end is :panics { expected.push(own) }
    }

    log.push("\n{heading}\n    t0\n")
  }

  expect errors_in([log.join("\n"), "Error: Process completed with exit code 101."])
    == expected.filter(error => not error.is_empty())
}

test "an `Error: ` that's part of another error isn't a Rust test's" {
  other = each(
    "thread 'main' panicked at a.rs:1:1:\nx\nError: y",
    "Error: retrying\nthread 'worker' panicked at a.rs:1:1:\nError: y",
    "Error: y\n    at f (a.js:1:1)",
  )
  expect errors_in(["---- t stdout ----", other]) == errors_in([other])
}

test "doctests of the 2024 edition are in their own files" {
  panic_lines =
    "thread 'main' (7) panicked at /tmp/rustdoctest2GcTQe/doctest_bundle_2024.rs:6:1:\nx"
  expect errors_in([
    "---- src/a.rs - a::f (line 1) stdout ----",
    panic_lines,
    "---- src/b.rs - b::f (line 1) stdout ----",
    panic_lines,
  ]) == ["src/a.rs => thread 'main' panicked: / x", "src/b.rs => thread 'main' panicked: / x"]
}

// How a doctest fails. `@` stands for the file that its own code is said to be in.
table DoctestEnd | text: Str {
  asserts        | "thread 'main' (7) panicked at @:6:1:\nx"
  loses_thread   | "thread '<unnamed>' panicked at @:6:1:\nx\n\nthread 'main' panicked at @:7:1:\ny"
  calls_project  | "thread 'main' panicked at src/doctest_util.rs:6:1:\nx"
  calls_library  | "thread 'main' panicked at /rustc/1/a.rs:1:1:\nx\nstack backtrace:\n  at @:6:1"
  returns_err    | "Error: x"
}

// The file into which rustdoc merges a crate's doctests.
table Bundle | path: Str {
  unix       | "/tmp/rustdoctest2GcTQe/doctest_bundle_2024.rs"
  windows    | `C:\Users\bot\AppData\Local\Temp\rustdoctestx\doctest_bundle_2024.rs`
  persisted  | "target/doctests/doctest_bundle_2024.rs"
  older      | "/tmp/rustdoctest2GcTQe/doctest_2024.rs"
}

table Documented | file: Str        | item: Str {
  function       | "src/a.rs"       | "a::f "
  method         | "src/b.rs"       | "b::Job<T>::f "
  whole_crate    | "src/lib.rs"     | ""
  dashed         | "a - b/src/a.rs" | "a::f "
}

// With no bundle, it's the 2021 edition.
fn doctest_log(doctests: [(Documented, DoctestEnd)], bundle: Bundle?) -> Text {
  outputs = doctests.map(((place, end)) => {
    "---- {place.file} - {place.item}(line 3) stdout ----\n"
      + "Test executable failed (exit status: 101).\n\nstderr:\n\n"
      + "{end.text.replace("@", bundle?.path else place.file)}\n\n"
  })

  "failures:\n\n{outputs.join("")}failures:\n"
}

fn expect_same_in_both_editions(doctests: [(Documented, DoctestEnd)], bundle: Bundle) {
  for above in ["", "make: Entering directory '/builds/1/net'"] {
    expected = errors_in([above, doctest_log(doctests, none)])
    expect expected.size >= doctests.size
    expect errors_in([above, doctest_log(doctests, bundle)]) == expected
  }
}

test "drawn doctests have the same errors in both editions" (
  doctests: List<(Documented, DoctestEnd)>,
  bundle: Bundle,
) {
  expect_same_in_both_editions(doctests, bundle)
}

test "every doctest has the same errors in both editions" {
  doctest = (each(Documented.all), each(DoctestEnd.all))
  expect_same_in_both_editions([(:function, :asserts), doctest], each(Bundle.all))
}

test "a panic after a doctest's output isn't in that doctest's file" {
  between = each("failures:", "---- t stdout ----")
  expect errors_in([
    "---- src/a.rs - f (line 1) stdout ----",
    between,
    "thread 'main' panicked at {Bundle.unix.path}:6:1:\nx",
  ]) == ["doctest_bundle_2024.rs => thread 'main' panicked: / x"]
}
