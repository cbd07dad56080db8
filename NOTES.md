# Notes

## Open questions about the spec
- Should the frames below Node's `Emitted 'error' event … at:` place an error whose own frames name none
  of the project's files? Under plain `node` they don't, and so they don't under `node --test`. Such an
  error has no source file, and is one error whichever of the project's files emitted it.
- Should that heading be a second block when the emitter's class is named like `ErrorBus`? It is under
  plain `node`, whose digests have to stay as they are, and so it is under `node --test` too.

## Rules that must always hold
1. Errors that the log places in different source files never merge, whichever tool printed them.
2. The same mistake looks the same in every build, whatever its build directory, temporary paths,
   line numbers and objects' addresses.
3. Normalizing an already normalized error changes nothing.
4. Every error block belongs to exactly one group.
5. A group's count is the number of distinct builds that it appeared in, and its first and last
   builds are the earliest and the latest of those.
6. A report with no recognizable error block is listed, and never dropped.
7. Finding one error never swallows another, or lists one twice.
8. `--since` only sorts. Every error is in exactly one section, with the same count, first build and
   last build as without it, and no report goes missing from the lists.
9. An error is new exactly when no build that hit it is earlier than the cut-off.
10. Reading the reports in another order never changes an error's section or its count of recent
    builds.

## Other rules that a user would notice
- Reports are one build if they have the same `X-Build-Id` header, or else the same sender and the
  same subject with a build number. One run is about one source tree. README.md explains both.
- Two errors merge only if their whole normalized blocks match, including the source line that they
  quote. So two mistakes in one file stay apart even if their messages are the same, and one mistake
  appears twice if two compilers word it differently.
- A forward of several reports, or a mailing list's digest, is one report, known by its outer headers.
- A report that has an `X-Build-Id` header is never one build with a report that has none.
- Without an `X-Build-Id` header or a build number in the subject, only reports with the same
  Message-ID are one build. `Re:` and `Fwd:` don't count as part of a subject. `PR #12`, `(#12)` and
  a link to an issue such as `Resolves #12` aren't build numbers.
- A build's date is that of its earliest report: the Date header if it has a time zone, or else the
  archive's separator line. Builds with no date come last, and the archive's order breaks ties.
- `report N` is a message's position among all those that were read, counting from 1.
- Errors that hit as many builds are in the order in which they were first read.
- Under `--since`, errors that tie in a section are in the order that they have without it. Builds'
  dates are compared to the second, though the digest only shows minutes.
- WHEN is written just as README.md shows it: single spaces, no seconds, `UTC` in capitals, and `h` or
  `d` in lower case. A date alone takes no zone. An offset is a sign and four digits, up to `2359`. A
  span's number may have leading zeros, and a day is 24 hours. If `--since` is repeated, the last counts.
- A cut-off that falls outside the years 0 to 9999 is used as it is, but shown as the nearest time
  inside them, as a build's date is.
- The counts of recent and earlier builds have commas, as in `1,200 recent`, like the other counts of
  builds. The count after a section's title has none.
- Exit code 4 has no message of its own. Standard error still says if reports were only partly read.
- Warnings, notes, and summaries such as `ld returned 1 exit status`, or Cargo's `doctest failed, to
  rerun` and `2 targets failed:`, aren't error blocks.
- Docker's summary runs from a `------` and a ` > [STEP] …:` to the next `------`. A line in it is
  skipped if the log has it above that summary with the same seconds, whatever the step's number,
  which older versions repeat too. Any other is read without its seconds.
- Normalizing also drops indentation, underlines, colors, terminal links, timestamps and objects'
  addresses.
- After a capitalized class name, or an array's `[Lapp.Job;`, `@` and up to eight hex digits that end
  the word become `@<address>`. A word goes on past a `.`, `-` or `/` that a letter or a digit follows.
- In a message, a whole word of `0x` and ten to twelve hex digits becomes `<address>`. So
  `&0xc000012345` does, and `0xc000012345.bin` and `obj/0xc000012345` don't.
- The other addresses that are dropped are `at 0x` with eight hex digits or more, a Python mock's
  `id`, and the numbers after Java's `$$Lambda`.
- A Rust type that's named by its place, as a closure, an async block or a coroutine is, keeps only
  its normalized file: `{closure@src/a.rs}`, or an older rustc's `[closure@src/a.rs]`. That also holds
  behind a margin, where nothing else is rewritten.
- A stack trace's source file is that of its innermost frame outside a library, and libraries' frames
  are left out. Java's files and Go's test files are shown under their packages. A Java frame that
  says `Unknown Source` is in its outermost class's file, unless it's a proxy, a lambda or a mock.
- A library's frame is one below `site-packages`, `dist-packages` or `node_modules`, or in its own
  language's library. For Python that's `lib/python2…`, `lib/python3…` or Windows' `Lib`. For Go
  it's `/usr/local/go`, a versioned module in `pkg/mod`, or Go's own packages in `src/runtime` and
  `src/testing`. For Rust it's the standard library, or a crate that Cargo fetched. For Java it's the
  JDK's packages and the test and build tools', and no others.
- The message of a Python exception is its first line, and a chain of tracebacks is split at a longer
  one. A Rust panic's is its first line and the indented ones below it.
- A Go panic's frames are those of the first goroutine that has any of the project's own. A Rust
  panic in a library stays there unless a backtrace follows it.
- Go's `fatal error:` is read as a panic if there are goroutines below it. Its `runtime stack:` is
  left out, and of several such lines in a row only the last counts.
- A Rust test that fails without a panic is `FAIL: NAME` and its `note: test did not panic`, in the
  file that the note names. With no note it has no file, and the last line of its output that begins
  `Error: `, unless its own thread panicked or another did later. A test that passed is no error.
- A panic in the file into which rustdoc merges doctests, such as `doctest_bundle_2024.rs`, is in the
  file that its doctest's `---- FILE - NAME (line 1) stdout ----` names. Any other keeps its own.
- GoogleTest's `unknown file: Failure` has no source file. It's `FAIL: NAME` and its message, or
  `Failure` and its message if no test is running.
- In a Python exception group, each inner traceback is a block, as if it had no margin. The group's
  own is one only if there's no inner one, and is then headed as any traceback is. The same goes for
  a group inside a group. A member with no traceback isn't a block.
- A linker's error is in the first source file that it names, or else in its object file or library.
- GCC's error in a system header has the source file of the first `required from`, `inlined from` or
  `in 'constexpr' expansion of` line right above it that's outside system headers, or else that of
  its instantiation. With no such line, it stays in the header.
- A `constexpr` expansion places one error. An inlined call also places those that follow in the same
  header, up to GCC's next heading or chain of includes, since GCC doesn't repeat its lines.
- An instantiation ends at GCC's next `In …` or `At …` heading, at make's `***`, or at an error or a
  warning that's about other code, such as one whose chain of includes leads to another file.
- An exception's block in Java or Node is its whole message, its causes' messages and the project's
  own frames. README.md says where a message begins. Another tool's error on a message's later
  lines is also a block of its own, unless it's indented and has no source file.
- Another tool's error that's printed, unindented, inside a test's failure, a panic or a traceback is
  a block of its own too, if it has a file.
- Java's messages never begin at a bare `Error:`. If the line right above the frames has an
  exception after other words, as in `WARN gave up on IOException: x`, it's the whole message, unless
  it's indented below an earlier exception's name.
- If a trace has no frame of the project's own, its source file is the project file that Node names
  above it, also as a `file://` address. The block is the quoted source line and then the message.
- A `SyntaxError` with no frame in the file that Node names, as one met through `require` is, belongs
  to that file too, and its block keeps its own frames.
- Each `not ok` test of `node --test` is one block, in the file of its `location`, or else of its
  stack. Its text is `not ok - NAME` and the lines of its `error`. A test marked `# TODO`, a suite
  that fails only through its subtests, and a `not ok` with no `location` or `error` aren't errors.
- A whole test file failed if its `not ok` has an `exitCode` and the error `test failed`. The last
  trace in the `# ` lines above it takes its place, if nothing follows it, or `Node.js v…` does. A
  trace includes the error's properties, and any frames below Node's `Emitted 'error' event … at:` or
  `Thrown at:`. One that begins with the source that Node quotes includes every line down to
  `Node.js v…`, unless more source is quoted first. Any earlier trace is no error.
- A relative path is taken from the directory that make last said it entered, and is then absolute.
  Any other only loses a relative `--build-dir`, and only at its start. The first `--build-dir` that
  matches comes before the usual layouts.
- A path's `.` and `..` are resolved before it's matched. A relative `--build-dir` never matches a
  path that then begins with `..`, `?/` or a name that ends in `>`, as `<build>` and `<tmp>` do.
- In any `--build-dir`, a `?` matches one character.
- A file that's shown under its Java or Go package is matched as any relative path is.
- With a relative `--build-dir`, a source file keeps a `<build>/` if what's left of it would be cut
  again, or begins with a folder that's really named `<build>`. So under `job-*`, both
  `job-812/job-runner/a.c` and `/builds/12/job-runner/a.c` are `<build>/job-runner/a.c`.
- In a message, outside quotes and a trace's frames, neither a `*` nor a made-up temporary name takes
  in a space. Unless another `--build-dir` spells that space, the path ends at it, and no usual layout
  further on counts. A name with a `*` can't spell it as `?`. The place before a linker's
  `undefined reference` or `multiple definition` counts as if it were in quotes.
- A `*` in a relative `--build-dir`'s first name matches no space in quotes either, and only does in
  a Python or Node frame. So `job-*` leaves `'job-812 has no src/a.c'` alone.
- Only make changes the directory. `ninja -C` and `cd` aren't followed.
- While two different directories are open at one make level, a relative file is `?/` and its path,
  even if a deeper make was entered last. The path loses a `./` as any does, and keeps a `../`.
- Below Go's `# PACKAGE` line, a Go file with no folder is under that package, unless make is in a
  directory. `command-line-arguments` isn't a package, and an external test's is `PACKAGE_test`.
- A package's line holds up to the next `# ` line, a blank one, Go's `FAIL` or `ok`, a line of make's,
  or an echoed command, which begins `+ ` or `$ ` or has the word `go`. A name with no `/` only counts
  right above Go's own output, since a comment looks the same.
- A folder such as `run-1`, `build-64`, `jobs/1`, `workspace` or `_work` is cut as a build directory,
  even if it's the project's, in a checkout that's unrecognized, temporary or a bare `workspace`. One
  below `src`, `test`, `tests`, `testdata` or `examples` isn't. The folder below Jenkins' `workspace`
  is taken for a job's name.
- A name in the temporary directory is made up if it looks so: it has a digit or a capital, or begins
  `tmp`, `.tmp` or `pip-`. For a source file, only those beginnings count.
- A source file's own name is never part of a build directory, even if it's `run1` or `build-1`.
- In a message, `<build>` and `<tmp>` stand for the directories that were dropped, and `*` for a
  temporary file's made-up name.
- In a message, a file that isn't source code loses its line number if it has a folder or a column.
  A bare `a.yaml:12` keeps it, since `example.com:80` looks the same.
- An email's HTML version is read only if its plain one has no error. Attached images and signatures
  are ignored.
- The cells in a row of an HTML table are joined. A log is only read as UTF-16 if it has a byte order
  mark or that charset.
- Plain text that's sent as `format=flowed` has its wrapped lines joined, unless they're quoted.
- A report whose attached messages nest more than 100 deep is listed as partly read.
- The message in which a mail server keeps a folder's own data isn't a report.
- If any archive can't be read, no digest is printed.
