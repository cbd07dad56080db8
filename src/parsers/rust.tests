import /src/testing/helpers { errors_in }

test "rustc's errors, without its summary" {
  expect errors_in([
    "error[E0308]: mismatched types",
    " --> src/m.rs:2:26",
    "  |",
    `2 |     let x: i32 = "a";`,
    "  |                  ^^^ expected i32",
    "help: try a number",
    "",
    "warning: unused variable",
    " --> src/m.rs:1:6",
    "error: no matching package named serd found",
    "error: aborting due to 2 previous errors; 1 warning emitted",
  ])
    == [
      `src/m.rs => error[E0308]: mismatched types / | let x: i32 = "a"; / | ^^^ expected i32`,
      "- => error: no matching package named serd found",
    ]
}

test "none of Cargo's summaries of failed tests is an error" (count: u16) {
  for summary in [
    "test failed, to rerun pass `--lib`",
    "doctest failed, to rerun pass `-p net --doc`",
    "bench failed, to rerun pass `--bench a`",
    "1 target failed:\n    `--lib`",
    "{count} targets failed:\n    `--lib`\n    `--doc`",
  ] {
    expect errors_in(["error: {summary}", "a.c:1:1: error: x"]) == ["a.c => error: x"]
  }
}

test "an error that's only worded like one of Cargo's summaries is kept" {
  message = each("doctest failed", "2 targets failed: a and b", "all targets failed:")
  expect errors_in(["error: {message}"]) == ["- => error: {message}"]
  expect errors_in(["a.c:1:1: error: 2 targets failed:"]) == ["a.c => error: 2 targets failed:"]
}

test "a Rust panic in a library is in the file that its backtrace gives" {
  expect errors_in([
    "thread 'main' (8582) panicked at /rustc/5980761/library/alloc/src/raw_vec/mod.rs:28:5:",
    "capacity overflow",
    "stack backtrace:",
    "   0: __rustc::rust_begin_unwind",
    "             at /rustc/5980761/library/std/src/panicking.rs:689:5",
    "   1: a::main",
    "             at ./net/a.rs:1:18",
  ]) == ["net/a.rs => thread 'main' panicked: / capacity overflow"]
}
