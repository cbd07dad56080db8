# Reviews

Fixed since: bugs 1, 4 and 9 of the review at d85990d, and 2, 3, 5 and 6 of the one at db1725d, except
for 5's `acme/core#12`. The rest are open.

## 2027-01-07, at d85990d
I ran the built program on real output of GCC, GNU ld, make, rustc, Cargo, Go, javac, Python and Node,
each from two checkouts and with the lines moved, and on logs written by hand. I also tried relative
and mixed `--build-dir`s and their refusals, the edges of `--since`, odd dates and subjects, nested and
cut-off mail, an archive read twice, and the digest piped back in. 200,000 random logs gave no panic.
200,000 plain reports took under 2 s, and 40,000 lines of any one or two of 57 kinds at most 4 s.

### Bugs, worst first
Each log is the body of one report, with subjects `core #1 failed` and `core #2 failed` on 4 and
5 January. "The check" is `--since 2027-01-05 --fail-on-new`. Rules are those of NOTES.md.

1. **A Rust error that names a closure is new whenever its line or its checkout changes.** Compile
   this `src/a.rs` with rustc 1.95, and then again with two blank lines above it:

       fn takes<T: std::fmt::Display>(_: T) {}
       fn main() { takes(|| 1); }

   It should be one error in 2 builds (SPEC.md: line numbers are rewritten). The digest has two, whose
   labels end `{closure@src/a.rs:2:19: 2:21}` and `{closure@src/a.rs:4:19: 4:21}`, and the check exits
   with 4. The everyday "`Rc<i32>` cannot be sent between threads safely", from `thread::spawn`, is
   split too. So is the unchanged file when it's compiled as `/builds/811/src/a.rs` and
   `/builds/812/src/a.rs`, or as `job-811/src/a.rs` and `job-812/src/a.rs` under `--build-dir 'job-*'`,
   against the ticket's "must hold". There the first line keeps `{closure@job-811/src/a.rs}` as well.

2. **Doctests' exceptions in two files merge.** Give both `net/util.py` and `db/util.py` a docstring
   with `>>> x`, and run `python3 -m doctest` on each. The log heads the two tracebacks with
   `File "/builds/1/net/util.py", line 2, in util` and `File "/builds/1/db/util.py", line 2, in util`,
   so they should be two errors (rule 1). The digest has one, under `<doctest util[0]>`, and names
   neither file.

3. **Under `go test -fullpath`, a failure is listed once for each build.** One log is this, and the
   other has `/builds/2`. The last line's gaps are tabs.

       --- FAIL: TestA (0.00s)
           /builds/1/a/x_test.go:3: bad
       FAIL
       FAIL	example.com/m/a	0.002s

   It should be one error in 2 builds (rule 2). The digest has two, in files that don't exist:
   `example.com/m/a/builds/1/a/x_test.go` and `example.com/m/a/builds/2/a/x_test.go`. The check exits
   with 4, and `--build-dir '/builds/*'` doesn't help.

4. **A message loses its words, and two failures merge.** With no option, one log is this, and the
   other says `has a stale` for `is missing`:

       t_test.cc:3: Failure
       /tmp/tmpab12 is missing src/a.c

   They should be two errors that keep their words, since only directories are dropped. The digest has
   one, whose whole message is `a.c`. A real Node assertion with such a line does the same, and so does
   `/builds/12 is missing src/a.c` under `--build-dir '/builds/*'`.

5. **In a log with `| ` before each line, as BitBake prints, one error swallows the next.**

       | a.c:1:1: error: x
       | b.c:1:1: error: y

   These should be two errors, in `a.c` and `b.c` (rule 7). The digest has one, in the file `| a.c`,
   with the other as its quoted source. `| /builds/1/a.c` and `| /builds/2/a.c` also stay two files.

6. **A reply that quotes a report makes a new error.** The bot mails this. The next day, someone's
   `Re: core #1 failed` quotes it with `> ` before each line.

       /builds/1/a.c:1:7: error: 'y' undeclared
           1 | int x=y;
             |       ^

   The error should be listed once (SPEC.md). It's listed again, as new and without its source line,
   and the check exits with 4. A reply to that reply adds a third, in the file `> /builds/1/a.c`.

7. **A second issue in a subject is taken for a build number.** Two reports have the subject
   `Build failed: Fix #12, #13`, and different Message-IDs. The first has an error in `a.c`, and the
   second has that and one in `b.c`. They should be two builds, as they are with `Fix #12` alone
   (NOTES.md: a link to an issue isn't a build number). They're one, so `b.c`'s new error is under
   `Errors not seen since`, and the check exits with 0.

8. **Files below a folder with `] ` in its name merge.** GCC reports the same error in
   `net/[old] io/a.c` and `db/[old] io/a.c`. They should be two errors (rule 1). The digest has one, in
   `io/a.c`.

9. **Two of Cargo's summaries count as errors.** Beside the tests' own failures, the digest lists
   ``error: doctest failed, to rerun pass `--doc` `` for a failed doctest, and `error: 2 targets failed:`
   under `cargo test --no-fail-fast`. NOTES.md says that summaries aren't error blocks.

### Gaps for the owner to decide
I saw each of these. They follow a rule or a gap that README.md or NOTES.md gives, but could hurt.

A new error can pass `--fail-on-new`:
- A failure that isn't recognized leaves no trace if its report has another error. Besides those that
  README.md names, that goes for GNU ld's `relocation … recompile with -fPIC` and a Python doctest's
  wrong answer. A Rust test's stack overflow isn't recognized either.
- A subject such as `Build failed on agent #2` or `Build failed: Revert #12` is taken to have a build
  number. All the reports that share it are one build, with the date of the first.
- One report dated 2037 makes every other build earlier under `--since 24h`.
- A UTF-16 log with no mark or charset gives no errors. Its report is listed, but the exit code is 0.

Two files' errors merge, with no warning:
- Under `make -j`, the top make compiles `util.c` while `make[1]` is in `net`. Its error is listed under
  `net/util.c`, with no `?/`, and merges with that file's. README.md doesn't warn of this one.
- Python's frames in a project's own `Lib` folder on Windows are dropped, so `Lib\a.py` and `Lib\b.py`
  merge under their caller.
- `job-runner/a.c` and `job-1/a.c` under `job-*`; `/srv/co/net/run-1/a.c` and `/srv/co/db/run-1/a.c`;
  `/tmp/Net/b.c` and `/tmp/Db/b.c`; and two `util.c` under `ninja -C`, behind `?/`, or from a linker
  with no debugging information.
- Two files' wrong uses of one macro are one error in its header.

Two mistakes in one file merge if they differ only below a Python message's first line, or in a value
of ten to twelve hex digits.

One mistake is listed once for each build:
- Under `make -j`, `--build-dir 'job-*'` leaves `?/job-1/util.c` and `?/job-2/util.c` apart.
- A message has an unquoted path with a space, as in `cannot open /srv/my bots/builds/1/x.h now`.

A log in an HTML table with line numbers gives files such as `12a.c`.

## 2027-01-07, at db1725d
This looks where the review above didn't. The code is the same, so its nine bugs are still open. I ran
the built program on real output of Go (cgo, `-trimpath`, `-race`, `-json`, fuzzing), Cargo (doctests,
build scripts, link errors with LLD), gold, GCC's `-flto`, javac, the JVM, unittest and `node --test`,
mostly from two checkouts and with the lines moved. By hand I wrote logs of Docker, MSBuild, Maven's
compiler and CI services, and tried MIME layouts, charsets, HTML and mbox separators. I saw no panic
and no slowness. Lines of up to 6 MB took half a second, and one report of 200 MB took 1.5 s and 1 GB.
pytest isn't installed here, and I tried nothing of its but one long log.

### Bugs, worst first
The reports and "the check" are as above. A log is a real tool's unless it's marked "by hand".

1. **A failed Go test vanishes if its own output doesn't end in a newline.** Both builds have a failing
   `TestA` in package `a`. The second also has this in package `b`, and runs `go test ./...`:

       func TestB(t *testing.T) { fmt.Print("working..."); t.Error("bad") }

   Its log has `working...--- FAIL: TestB (0.00s)` and then `    b_test.go:3: bad`. That should be a
   new error (rule 4, and README.md recognizes `go test`). The digest has only `TestA`, and the check
   exits with 0. With `-v` such a test is listed, but without its file or message. `working...panic: boom`
   isn't found either.

2. **Rust doctests in two files merge, in the 2024 edition.** Put this in `src/a.rs`, and in the second
   build in `src/b.rs` too. Run `cargo test --doc`, with Rust 1.95.

       /// ```
       /// assert!(1 > 2);
       /// ```
       pub fn f() {}

   The log heads the failures `---- src/a.rs - a::f (line 1) stdout ----` and `---- src/b.rs - …`, so
   they should be two errors (rule 1), as they are in the 2021 edition. The digest has one, under
   `doctest_bundle_2024.rs`. It names neither file nor test, and the check exits with 0.

3. **Under `node --test`, all the ways in which a test file can fail to load are one error.** In the
   first build, `a.test.js` requires `net.js`, which is `let x = ;`. In the second it requires `db.js`,
   which is the same. The logs have `# /builds/1/net.js:1` and `# /builds/2/db.js:1`, each with its
   `# SyntaxError`. They should be two errors, in those files (rule 1, and README.md on syntax errors
   met through `require`). The digest has one, `not ok - a.test.js` and `test failed`, and the check
   exits with 0. A missing module merges with them too, and no message is shown for any.

4. **Two Go packages' C files merge.** `net/util.c` and `db/util.c` are both `int f(){return y;}`, and
   each has a Go file beside it with `import "C"`. `go build ./...` prints `# example.com/m/net` or
   `# example.com/m/db`, and below each `util.c:1:16: error: ‘y’ undeclared …`. They should be two errors
   (rule 1). The digest has one, in `util.c`. With one of them in each build, the check exits with 0.

5. **A count in a subject is taken for a build number** (by hand). Two reports have the subject
   `Nightly build: 2 tests failed`, and different Message-IDs. The first has an error in `a.c`, and the
   second has that and one in `b.c`. They should be two builds, since that's no build number (rule 5).
   They're one, so `b.c`'s new error is under `Errors not seen since`, and the check exits with 0. The
   same goes for `Nightly build (64 bit) failed`, and for the issue link in `Build failed: acme/core#12`.

6. **A failed Docker build has a new error every time** (by hand). BuildKit repeats the failed step's
   last lines without their `#8`. One log is this, and the other has `0.422`:

       #8 0.412 a.c:1:1: error: x
       ------
        > [4/4] RUN make:
       0.412 a.c:1:1: error: x
       ------

   It should be one error in 2 builds (rules 2 and 7). The digest has three, in `a.c`, `0.412 a.c` and
   `0.422 a.c`, and the check exits with 4.

7. **Other text before a location becomes part of the file's name** (by hand). Each of these is one
   mistake, and is listed once for each build as its date or its build's number changes (rule 2, and
   NOTES.md says that timestamps are dropped). The check exits with 4, and `--build-dir '/builds/*'`
   doesn't help. The first has the stamp that `ts` adds, and I also saw the last with real make and GCC.

       Jan 04 09:00:00 a.c:1:1: error: x
       2027/01/04 09:00:00 a.c:1:1: error: x
       2027-01-04 09:00:00 +0000 /builds/1/a.c:1:1: error: x
       checking... /builds/1/a.c:1:1: error: x

8. **One stray byte in a log makes GCC's errors new.** Both builds compile an `a.c` that's `int x=y;`,
   in a UTF-8 locale. The second also warns about `static int z; /* café */` in a Latin-1 `b.c`, and
   so quotes the byte 0xE9. The mail has no charset, or `us-ascii`, or is `application/octet-stream`.
   It should be one error in 2 builds (rule 2), as it is with `charset=utf-8`. The digest has two, with
   `'y' undeclared` and `â€˜yâ€™ undeclared`, and the check exits with 4.

9. **GCC's error is lost if its message has `: fatal error` in it.** Both builds have an error in `a.c`.
   The second also compiles a `b.c` that's `#error "config: fatal error: no threads"`. That should be a
   new error (rule 4). The digest has no trace of it, and the check exits with 0.

10. **In HTML, one error swallows the next** (by hand). The body is
    `a.c:1:1: error: x<hr>b.c:1:1: error: y`, or has each in a `<dd>`. A mail reader shows two lines, so
    they should be two errors (rule 7). The digest has one, in `a.c`, that reads `error: xb.c: error: y`.

11. **Some traces are listed under the language's own library.** NOTES.md says that a trace is in its
    innermost file outside those, and that their frames are left out.
    - Under `go test -trimpath`, a test in `a/x_test.go` that calls `panic("boom")` is listed under
      `testing/testing.go`, with Go's frames. Without the flag it's under `a/x_test.go`, and the two
      don't merge.
    - If `app/A.java` parses `<a>` with the JDK's `DocumentBuilder`, its exception is listed under
      `com/sun/org/apache/xerces/internal/parsers/DOMParser.java`.

12. **A note counts as an error.** For an undeclared name in a cgo comment, `go build` prints an error
    and `a/m.go:2:17: note: each undeclared identifier is reported only once …`. NOTES.md says that notes
    aren't error blocks. The digest lists both.

### Gaps for the owner to decide
I saw each of these. They follow a rule in NOTES.md, or are forms that README.md doesn't promise.

A new error can pass `--fail-on-new`:
- Under `javac -Werror`, every warning in every file is the one error `warnings found and -Werror
  specified`, with no file.
- GoogleTest's form for MSVC, `a_test.cc(12): error: Expected equality of these values:`, keeps only
  that line, so a file's failed comparisons all merge (by hand).
- These aren't recognized: Cargo's `--message-format short`, a failed test under `go test -json`, and
  the syntax errors of Python's `compileall`.

One checkout's file is listed under two paths, though README.md names these services (by hand):
- A Jenkins job in a folder gives `core/a.c`, and `core@2/a.c` when two of its builds run at once.
- Azure's hosted `/home/vsts/work/1/s/a.c` gives `s/a.c`, and a self-hosted `_work/2/s/a.c` gives `a.c`.
  GitHub's `D:\a\r\r` on Windows and `/__w/r/r` in a container aren't cut.

An error is under a file that won't help its reader:
- Python's library in `/usr/lib64/python3.11`, as on Fedora, is taken for the project's own (by hand).
  So is a dataclass's `<string>`.
- A Go test is under the file of its last message, even if that's a helper's `t.Log`. A data race is
  under `PACKAGE/testing.go`.
- An attached JUnit XML report lists a failure a second time, with its tag and `&lt;` (by hand).
