# Reviews

## 2027-01-07, at d85990d
I ran the built program on real output of GCC, GNU ld, make, rustc, Cargo, Go, javac, Python and Node,
each from two checkouts and with the lines moved, and on logs written by hand. I also tried relative
and mixed `--build-dir`s and their refusals, the edges of `--since`, odd dates and subjects, nested and
cut-off mail, an archive read twice, and the digest piped back in. 200,000 random logs gave no panic.
200,000 plain reports took under 2 s, and 40,000 lines of any one or two of 57 kinds at most 4 s.

### Bugs, worst first
Each log is the body of one report, with subjects `core #1 failed` and `core #2 failed` on 4 and
5 January. "The check" is `--since 2027-01-05 --fail-on-new`. Rules are those of NOTES.md.

1. **A Rust error that names a closure is new whenever its line or its checkout changes.** Compile
   this `src/a.rs` with rustc 1.95, and then again with two blank lines above it:

       fn takes<T: std::fmt::Display>(_: T) {}
       fn main() { takes(|| 1); }

   It should be one error in 2 builds (SPEC.md: line numbers are rewritten). The digest has two, whose
   labels end `{closure@src/a.rs:2:19: 2:21}` and `{closure@src/a.rs:4:19: 4:21}`, and the check exits
   with 4. The everyday "`Rc<i32>` cannot be sent between threads safely", from `thread::spawn`, is
   split too. So is the unchanged file when it's compiled as `/builds/811/src/a.rs` and
   `/builds/812/src/a.rs`, or as `job-811/src/a.rs` and `job-812/src/a.rs` under `--build-dir 'job-*'`,
   against the ticket's "must hold". There the first line keeps `{closure@job-811/src/a.rs}` as well.

2. **Doctests' exceptions in two files merge.** Give both `net/util.py` and `db/util.py` a docstring
   with `>>> x`, and run `python3 -m doctest` on each. The log heads the two tracebacks with
   `File "/builds/1/net/util.py", line 2, in util` and `File "/builds/1/db/util.py", line 2, in util`,
   so they should be two errors (rule 1). The digest has one, under `<doctest util[0]>`, and names
   neither file.

3. **Under `go test -fullpath`, a failure is listed once for each build.** One log is this, and the
   other has `/builds/2`. The last line's gaps are tabs.

       --- FAIL: TestA (0.00s)
           /builds/1/a/x_test.go:3: bad
       FAIL
       FAIL	example.com/m/a	0.002s

   It should be one error in 2 builds (rule 2). The digest has two, in files that don't exist:
   `example.com/m/a/builds/1/a/x_test.go` and `example.com/m/a/builds/2/a/x_test.go`. The check exits
   with 4, and `--build-dir '/builds/*'` doesn't help.

4. **A message loses its words, and two failures merge.** With no option, one log is this, and the
   other says `has a stale` for `is missing`:

       t_test.cc:3: Failure
       /tmp/tmpab12 is missing src/a.c

   They should be two errors that keep their words, since only directories are dropped. The digest has
   one, whose whole message is `a.c`. A real Node assertion with such a line does the same, and so does
   `/builds/12 is missing src/a.c` under `--build-dir '/builds/*'`.

5. **In a log with `| ` before each line, as BitBake prints, one error swallows the next.**

       | a.c:1:1: error: x
       | b.c:1:1: error: y

   These should be two errors, in `a.c` and `b.c` (rule 7). The digest has one, in the file `| a.c`,
   with the other as its quoted source. `| /builds/1/a.c` and `| /builds/2/a.c` also stay two files.

6. **A reply that quotes a report makes a new error.** The bot mails this. The next day, someone's
   `Re: core #1 failed` quotes it with `> ` before each line.

       /builds/1/a.c:1:7: error: 'y' undeclared
           1 | int x=y;
             |       ^

   The error should be listed once (SPEC.md). It's listed again, as new and without its source line,
   and the check exits with 4. A reply to that reply adds a third, in the file `> /builds/1/a.c`.

7. **A second issue in a subject is taken for a build number.** Two reports have the subject
   `Build failed: Fix #12, #13`, and different Message-IDs. The first has an error in `a.c`, and the
   second has that and one in `b.c`. They should be two builds, as they are with `Fix #12` alone
   (NOTES.md: a link to an issue isn't a build number). They're one, so `b.c`'s new error is under
   `Errors not seen since`, and the check exits with 0.

8. **Files below a folder with `] ` in its name merge.** GCC reports the same error in
   `net/[old] io/a.c` and `db/[old] io/a.c`. They should be two errors (rule 1). The digest has one, in
   `io/a.c`.

9. **Two of Cargo's summaries count as errors.** Beside the tests' own failures, the digest lists
   ``error: doctest failed, to rerun pass `--doc` `` for a failed doctest, and `error: 2 targets failed:`
   under `cargo test --no-fail-fast`. NOTES.md says that summaries aren't error blocks.

### Gaps for the owner to decide
I saw each of these. They follow a rule or a gap that README.md or NOTES.md gives, but could hurt.

A new error can pass `--fail-on-new`:
- A failure that isn't recognized leaves no trace if its report has another error. Besides those that
  README.md names, that goes for GNU ld's `relocation … recompile with -fPIC` and a Python doctest's
  wrong answer. A Rust test's stack overflow isn't recognized either.
- A subject such as `Build failed on agent #2` or `Build failed: Revert #12` is taken to have a build
  number. All the reports that share it are one build, with the date of the first.
- One report dated 2037 makes every other build earlier under `--since 24h`.
- A UTF-16 log with no mark or charset gives no errors. Its report is listed, but the exit code is 0.

Two files' errors merge, with no warning:
- Under `make -j`, the top make compiles `util.c` while `make[1]` is in `net`. Its error is listed under
  `net/util.c`, with no `?/`, and merges with that file's. README.md doesn't warn of this one.
- Python's frames in a project's own `Lib` folder on Windows are dropped, so `Lib\a.py` and `Lib\b.py`
  merge under their caller.
- `job-runner/a.c` and `job-1/a.c` under `job-*`; `/srv/co/net/run-1/a.c` and `/srv/co/db/run-1/a.c`;
  `/tmp/Net/b.c` and `/tmp/Db/b.c`; and two `util.c` under `ninja -C`, behind `?/`, or from a linker
  with no debugging information.
- Two files' wrong uses of one macro are one error in its header.

Two mistakes in one file merge if they differ only below a Python message's first line, or in a value
of ten to twelve hex digits.

One mistake is listed once for each build:
- Under `make -j`, `--build-dir 'job-*'` leaves `?/job-1/util.c` and `?/job-2/util.c` apart.
- A message has an unquoted path with a space, as in `cannot open /srv/my bots/builds/1/x.h now`.

A log in an HTML table with line numbers gives files such as `12a.c`.
