From bot@ci.example Mon Jan  4 09:00:00 2027
From: bot@ci.example
Subject: core #11 failed
Date: Mon, 04 Jan 2027 09:00:00 +0000

running 3 tests
test parses ... FAILED
test refuses - should panic ... FAILED
test adds ... FAILED

failures:

---- parses stdout ----
reading the port
Error: ParseIntError { kind: InvalidDigit }

---- refuses stdout ----
note: test did not panic as expected at src/net.rs:5:4
---- adds stdout ----
Error: retrying

thread 'adds' (6345) panicked at src/lib.rs:7:13:
sum is wrong
note: run with `RUST_BACKTRACE=1` environment variable to display a backtrace


failures:
    adds
    parses
    refuses

test result: FAILED. 0 passed; 3 failed; 0 ignored; 0 measured; 0 filtered out; finished in 0.11s

error: test failed, to rerun pass `--lib`

From bot@ci.example Mon Jan  4 10:00:00 2027
From: bot@ci.example
Subject: core #12 failed
Date: Mon, 04 Jan 2027 10:00:00 +0000

running 3 tests
test parses ... FAILED
test refuses - should panic ... FAILED
test adds ... FAILED

failures:

---- parses stdout ----
reading the port
Error: ParseIntError { kind: InvalidDigit }

---- refuses stdout ----
note: test did not panic as expected at src/net.rs:8:4
---- adds stdout ----
Error: retrying

thread 'adds' (6348) panicked at src/lib.rs:10:13:
sum is wrong
note: run with `RUST_BACKTRACE=1` environment variable to display a backtrace


failures:
    adds
    parses
    refuses

test result: FAILED. 0 passed; 3 failed; 0 ignored; 0 measured; 0 filtered out; finished in 0.11s

error: test failed, to rerun pass `--lib`

