From bot@ci.example Mon Jan  4 09:00:00 2027
From: bot@ci.example
Subject: core #1 failed
Date: Mon, 04 Jan 2027 09:00:00 +0000
Message-ID: <1@ci.example>

failures:

---- src/a.rs - f (line 1) stdout ----
Test executable failed (exit status: 101).

stderr:

thread 'main' (6501) panicked at src/a.rs:6:1:
assertion failed: 1 > 2
note: run with `RUST_BACKTRACE=1` environment variable to display a backtrace


failures:
    src/a.rs - f (line 1)

test result: FAILED. 0 passed; 1 failed

error: doctest failed, to rerun pass `--doc`

From bot@ci.example Tue Jan  5 09:00:00 2027
From: bot@ci.example
Subject: core #2 failed
Date: Tue, 05 Jan 2027 09:00:00 +0000
Message-ID: <2@ci.example>

failures:

---- src/a.rs - f (line 3) stdout ----
Test executable failed (exit status: 101).

stderr:

thread 'main' (6503) panicked at /tmp/rustdoctest2GcTQe/doctest_bundle_2024.rs:8:1:
assertion failed: 1 > 2
note: run with `RUST_BACKTRACE=1` environment variable to display a backtrace


---- src/b.rs - f (line 1) stdout ----
Test executable failed (exit status: 101).

stderr:

thread 'main' (6501) panicked at /tmp/rustdoctest2GcTQe/doctest_bundle_2024.rs:6:1:
assertion failed: 1 > 2
note: run with `RUST_BACKTRACE=1` environment variable to display a backtrace


---- src/c.rs - f (line 7) stdout ----
Test executable failed (exit status: 101).

stderr:

thread 'main' (6507) panicked at src/util.rs:12:1:
assertion failed: n > 0
note: run with `RUST_BACKTRACE=1` environment variable to display a backtrace


failures:
    src/a.rs - f (line 3)
    src/b.rs - f (line 1)
    src/c.rs - f (line 7)

test result: FAILED. 0 passed; 3 failed

error: doctest failed, to rerun pass `--doc`
error: 2 targets failed:
    `--lib`
    `--doc`

