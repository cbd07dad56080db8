# Notes

## Rules that must always hold
README.md's limits name the logs on which the program is known to fall short of these.

1. Errors that the log places in different source files never merge, whichever tool printed them.
2. The same mistake looks the same in every build, whatever its build directory, temporary paths,
   line numbers and objects' addresses.
3. Normalizing an already normalized error changes nothing.
4. Every error block belongs to exactly one group.
5. A group's count is the number of distinct builds that it appeared in, and its first and last
   builds are the earliest and the latest of those.
6. A report with no recognizable error block is listed, and never dropped.
7. Finding one error never swallows another, or lists one twice.
8. `--since` only sorts. Every error is in exactly one section, with the same count, first build and
   last build as without it, and no report goes missing from the lists.
9. An error is new exactly when no build that hit it is earlier than the cut-off.
10. Reading the reports in another order never changes an error's section or its count of recent
    builds.

## Other rules that a user would notice

### Mail and builds
- A report that has an `X-Build-Id` header is never one build with a report that has none.
- `Re:` and `Fwd:` don't count as part of a subject. `PR #12`, `(#12)` and a link to an issue such as
  `Resolves #12` aren't build numbers.
- A report's date is its Date header if that has a time zone, or else the archive's separator line.
  Builds with no date come last, and the archive's order breaks ties.
- An email's HTML version is read only if its plain one has no error. Attached images and signatures
  are ignored, and the message in which a mail server keeps a folder's own data isn't a report.
- Plain text that's sent as `format=flowed` has its wrapped lines joined, unless they're quoted.
- A report whose attached messages nest more than 100 deep is listed as partly read.

### The digest
- `report N` is a message's position among all those that were read, counting from 1.
- Errors that hit as many builds are in the order in which they were first read. Those that tie in a
  section of `--since` are in the order that they have without it.
- WHEN is written just as README.md shows it: single spaces, no seconds, `UTC` in capitals, and `h` or
  `d` in lower case. A date alone takes no zone. An offset is a sign and four digits, up to `2359`. A
  span's number may have leading zeros, and a day is 24 hours. If `--since` is repeated, the last counts.
- Dates are compared to the second, though the digest only shows minutes. A cut-off or a build's date
  that falls outside the years 0 to 9999 is used as it is, but shown as the nearest time inside them.
- Counts of builds have commas, as in `1,200 recent`. The count after a section's title has none.
- Exit code 4 has no message of its own. Standard error still says if reports were only partly read.

### Finding errors
- Warnings, notes, and summaries such as `ld returned 1 exit status`, or Cargo's `doctest failed, to
  rerun` and `2 targets failed:`, aren't error blocks.
- Another tool's error that's printed inside an error is also a block of its own. In a test's failure,
  a panic or a traceback, it has to be unindented and have a source file. On the later lines of a
  Java or Node exception's message, either is enough.
- Docker's summary runs from a `------` and a ` > [STEP] …:` to the next `------`. A line in it is
  skipped if the log has it above that summary with the same seconds, whatever the step's number,
  which older versions repeat too. Any other is read without its seconds.
- A stack trace's source file is that of its innermost frame outside a library, and libraries' frames
  are left out. A library's frame is one below `site-packages`, `dist-packages` or `node_modules`, or
  in its own language's library:
  - For Python that's `lib/python2…`, `lib/python3…` or Windows' `Lib`.
  - For Go it's `/usr/local/go`, a versioned module in `pkg/mod`, or Go's own packages in
    `src/runtime` and `src/testing`.
  - For Rust it's the standard library, or a crate that Cargo fetched.
  - For Java it's the JDK's packages and the test and build tools', and no others.

### make, GCC, linkers and GoogleTest
- A relative path is taken from the directory that make last said it entered, and is then absolute.
  But while two different directories are open at one make level, it's `?/` and its path, even if a
  deeper make was entered last. That path loses a `./` as any does, and keeps a `../`.
- System headers are those below `/usr/include`, `/usr/local/include` or `/usr/lib`. GCC's error in one
  has the source file of the first `required from`, `inlined from` or `in 'constexpr' expansion of`
  line right above it that's outside them, or else that of its instantiation.
- A `constexpr` expansion places one error. An inlined call also places those that follow in the same
  header, up to GCC's next heading or chain of includes, since GCC doesn't repeat its lines.
- An instantiation ends at GCC's next `In …` or `At …` heading, at make's `***`, or at an error or a
  warning that's about other code, such as one whose chain of includes leads to another file.
- A linker's error is in the first source file that it names, or else in its object file or library.
- GoogleTest's `unknown file: Failure` has no source file. It's `FAIL: NAME` and its message, or
  `Failure` and its message if no test is running.

### Go
- A Go test's file is shown under its package. So is a Go file with no folder below a `# PACKAGE` line,
  unless make is in a directory. `command-line-arguments` isn't a package, and an external test's is
  `PACKAGE_test`.
- A package's line holds up to the next `# ` line, a blank one, Go's `FAIL` or `ok`, a line of make's,
  or an echoed command, which begins `+ ` or `$ ` or has the word `go`. A name with no `/` only counts
  right above Go's own output, since a comment looks the same.
- A panic's frames are those of the first goroutine that has any of the project's own. A
  `fatal error:` is read as a panic if there are goroutines below it. Its `runtime stack:` is left
  out, and of several such lines in a row only the last counts.

### Java and Node
- An exception's block is its whole message, its causes' messages and the project's own frames.
- A message begins below the source line that Node quotes, if there is one. Otherwise it begins at the
  nearest line above its frames that's indented less than they are, and starts with a name ending in
  `Error`, `Exception`, `Failure` or `Throwable`. Java's never begins at a bare `Error:`.
- If the line right above the frames has an exception after other words, as in `WARN gave up on
  IOException: x`, it's the whole message, unless it's indented below an earlier exception's name.
- Java's files are shown under their packages. A frame that says `Unknown Source` is in its outermost
  class's file, unless it's a proxy, a lambda or a mock.
- A crash is in the project file that Node names above it, also as a `file://` address, if it has no
  frame of the project's own. So is a `SyntaxError` with no frame in that file, as one met through
  `require` is. The block is then the quoted source line, the message and any frames of its own.
- Each `not ok` test of `node --test` is one block, in the file of its `location`, or else of its
  stack. Its text is `not ok - NAME` and the lines of its `error`. A test marked `# TODO`, a suite
  that fails only through its subtests, and a `not ok` with no `location` or `error` aren't errors.
- A whole test file failed if its `not ok` has an `exitCode` and the error `test failed`. The last
  trace in the `# ` lines above it takes its place, as if plain `node` had printed it, if nothing
  follows it, or `Node.js v…` does. Any earlier trace is no error.
- Such a trace includes the error's properties, and any frames below `Emitted 'error' event … at:` or
  `Thrown at:`. One that begins with the source that Node quotes includes every line down to
  `Node.js v…`, unless more source is quoted first.
- The frames below `Emitted 'error' event … at:` don't count toward an error's file or lines, unless it
  has no frames of its own.

### Python
- A chain of tracebacks is one block, but is split at a message that has more than one line.
- In an exception group, each inner traceback is a block, as if it had no margin. The group's own is
  one only if there's no inner one, and is then headed as any traceback is. The same goes for a group
  inside a group. A member with no traceback isn't a block.

### Rust
- A panic in a library stays there unless a backtrace follows it. One in the file into which rustdoc
  merges doctests, such as `doctest_bundle_2024.rs`, is in the file that its doctest's
  `---- FILE - NAME (line 1) stdout ----` names.
- A test that fails without a panic is `FAIL: NAME` and the `note: test did not panic` below its
  `---- NAME stdout ----`, in the file that the note names. With no note it has no file, and the last
  line of its output that begins `Error: `, unless its own thread panicked or another did later. A
  test that passed is no error.

### Build directories
- A path's `.` and `..` are resolved before it's matched, and a `--build-dir` comes before the usual
  layouts. A source file's own name is never part of a build directory, even if it's `run1`.
- In a `--build-dir`, a `?` matches one character. A leading `./`, a final slash and backslashes make
  no difference. A relative one is refused if it's empty or `.`, has a `..`, or has a first name
  that's only stars.
- A relative `--build-dir` also matches a file that's shown under its Java or Go package. It never
  matches a path that's taken from make's directory, or one that begins with `..`, `?/` or a name that
  ends in `>`, as `<build>` and `<tmp>` do.
- With a relative `--build-dir`, a source file keeps a `<build>/` if what's left of it would be cut
  again, or begins with a folder that's really named `<build>`. So under `job-*`, both
  `job-812/job-runner/a.c` and `/builds/12/job-runner/a.c` are `<build>/job-runner/a.c`.
- A folder such as `run-1`, `build-64`, `jobs/1`, `workspace` or `_work` is cut as a build directory,
  even if it's the project's, in a checkout that's unrecognized, temporary or a bare `workspace`. One
  below `src`, `test`, `tests`, `testdata` or `examples` isn't. The folder below Jenkins' `workspace`
  is taken for a job's name.
- A name in the temporary directory is made up if it looks so: it has a digit or a capital, or begins
  `tmp`, `.tmp` or `pip-`. For a source file, only those beginnings count.

### Normalizing a message
- Normalizing drops indentation, underlines, colors, terminal links and timestamps.
- A file that isn't source code loses its line number if it has a folder or a column. A bare
  `a.yaml:12` keeps it, since `example.com:80` looks the same.
- A source file's path loses its build directory, and any other shows `<build>` in its place, as in
  `<build>/obj/a.o`. A bare `job-812` isn't a path, and stays.
- A path with spaces is taken whole if it's a source file's in quotes, a frame's, or the place before
  a linker's `undefined reference` or `multiple definition`. Even there, a `*` in a relative
  `--build-dir`'s first name matches a space only in a Python or Node frame. So `job-*` leaves
  `'job-812 has no src/a.c'` alone.
- Any other path may have spaces only at the start of a line, or after its `- ` or `at `. There the
  usual layouts may have them, as `/ci/My Job/build-1` does, but neither a `*` nor a made-up temporary
  name takes one in. Unless a `--build-dir` spells that space, the path ends at it, and no usual
  layout further on counts. A name with a `*` can't spell it as `?`. So `/tmp/tmpab12 is missing
  src/a.c` reads `<tmp>/* is missing src/a.c`.
- A Rust type that's named by its place, as a closure, an async block or a coroutine is, keeps only
  its normalized file: `{closure@src/a.rs}`, or an older rustc's `[closure@src/a.rs]`. That also holds
  behind a margin, where nothing else is rewritten.
- These addresses are dropped. A word goes on past a `.`, `-` or `/` that a letter or a digit follows.
  - `@` and up to eight hex digits that end a word, after a capitalized class name or an array's
    `[Lapp.Job;`.
  - A whole word of `0x` and ten to twelve hex digits. So `&0xc000012345` becomes `&<address>`, and
    `0xc000012345.bin` and `obj/0xc000012345` stay.
  - `at 0x` with eight hex digits or more, a Python mock's `id`, and the numbers after Java's
    `$$Lambda`.
