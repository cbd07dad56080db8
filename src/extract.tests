// These tests are about several tools at once. Each tool's own are beside its parser.
import ./source_paths { BuildDir }
import ./testing/helpers { errors_in }
import ./testing/sample_logs { Build, Chatter, Mistake, Tool, first_build }

// One error after another

// Expects that each mistake in a log is one error, in its own file and with its message, and is the
// same error as it would be alone in another build.
fn expect_each_is_found(steps: [(Chatter, Mistake, Build)]) {
  var log = List<Text>(), expected = List<Text>()
  for (chatter, mistake, build) in steps {
    elsewhere = mistake.sample(Build { number: 7, line: 7, address: 0x251a69d7 })
    alone = errors_in([elsewhere.log.join("\n")])
    expect alone.map(error => Text(error.cut_text(" => ").0)) == [elsewhere.file]
    expect alone[0].contains(mistake.word.name)

    for line in chatter.log.lines() { log.push(line) }
    log.append(mistake.sample(build).log)
    expected.append(alone)
  }

  expect errors_in([log.join("\n")]) == expected
}

test "each mistake in a log is one error, in its own file" (
  steps: List<(Chatter, Mistake, Build)>,
) {
  expect_each_is_found(steps)
}

test "any tool's error can follow any other's" {
  first = Mistake { tool: each(Tool.all), folder: :net, word: :alpha }
  var steps = List<(Chatter, Mistake, Build)>()
  for tool in Tool.all {
    for chatter in Chatter.all {
      steps.push((:retry, first, first_build))
      steps.push((chatter, Mistake { tool, folder: :db, word: :beta }, first_build))
    }
  }

  expect_each_is_found(steps)
}

test "panics in Go and Rust" {
  expect errors_in([
    "panic: runtime error: index out of range [3] with length 0",
    "",
    "goroutine 17 [running]:",
    "testing.tRunner.func1()",
    "\t/usr/local/go/src/testing/testing.go:1977 +0x349",
    "example.com/g/r.TestP(0x3b9a5c6b4248?)",
    "\t/ci/build-1/r/r_test.go:3 +0x9",
    "thread 't' (2250) panicked at src/n.rs:1:18:",
    "assertion failed",
    "  left: 1",
    "stack backtrace:",
    "thread 'u' panicked at 'no', src/o.rs:4:5",
    "thread 'v' panicked at 'assertion failed",
    " right: 2', src/p.rs:4:5",
  ])
    == [
      "r/r_test.go => panic: runtime error: index out of range [3] with length 0"
        + " / example.com/g/r.TestP / r/r_test.go",
      "src/n.rs => thread 't' panicked: / assertion failed / left: 1",
      "src/o.rs => thread 'u' panicked: / no",
      "src/p.rs => thread 'v' panicked: / assertion failed / right: 2', src/p.rs",
    ]
}

test "what only looks like the start of a block doesn't swallow or move the next error" {
  lookalike = each(
    "___ build ___",
    "It said Traceback (most recent call last): twice\n  File \"b.py\", line 1",
    `  File "b.py", line 1, in f`,
    "no panic: all is well",
    "/ci/build-1/b.js:1\nf()\n^\n\nok\nsee\n    at f (b.js:1:1)",
    "echo: Entering directory '/elsewhere'",
  )
  expect errors_in([lookalike, "a.c:1:1: error: x"]) == ["a.c => error: x"]
}

// One error inside another

test "a failure's message doesn't swallow the error that another job prints next" {
  failure = each(
    "a_test.cc:1: Failure\n  Which is: \"c.c:1: error: x\"",
    "___ test_a ___\nlog = 'c.c:1: error: x'\nE   c.c:1: error: x",
    "thread 't' panicked at a.rs:1:1:",
    "Traceback (most recent call last):\n  File \"a.py\", line 1, in f",
  )
  expect errors_in([failure, "b.c:1:1: error: x"])[1..] == ["b.c => error: x"]
}

test "a message that begins as an error does, and names no file, is no second error" {
  above = each("thread 't' panicked at a.rs:1:1:", "a_test.cc:1: Failure")
  expect errors_in([above, each("error: no port", "config: error: no port")]).size == 1
}

test "a compiler's error is found after any line of any other error, cut off or not" {
  log = Mistake { tool: each(Tool.all), folder: :net, word: :alpha }.sample(first_build).log
  for tool in [Tool.gcc, :msvc, :javac, :rustc, :go_build, :gnu_ld] {
    intruder = Mistake { tool, folder: :db, word: :beta }.sample(first_build)
    for at in 1..=log.size {
      for rest in [log[at..], log[..0]] {
        found = errors_in([(log[..at] + intruder.log + rest).join("\n")])
        expect found.any(
          error => error.starts_with("{intruder.file} => ") and error.contains("beta")
        )
      }
    }
  }
}

test "no line of any tool's error counts if a compiler only quotes it" (
  mistake: Mistake,
  build: Build,
) {
  quoted = mistake.sample(build).log.map(line => "  {build.line} |   puts(\"{line}\");")
  expect errors_in(["a.c:1:1: warning: x", quoted.join("\n")]).is_empty()
}

// Messages of several lines

test "a message of several lines doesn't hide the file below it" {
  log = each(
    "error: first\n       second\n --> net/a.rs:1:1",
    "thread 't' panicked at 'first\nsecond', net/a.rs:1:1",
    "panic: first\nsecond\n\ngoroutine 1 [running]:\nmain.f()\n\t/ci/build-1/net/a.go:3 +0x9",
  )
  [error] = errors_in([log])[..] else panic("it's one error")
  expect error.starts_with("net/a.") and error.contains("first / second")
}

// How a tool goes on to the next line of a message, if it prints its file after the message.
table message_breaks(tool: Tool) -> List<Text> {
  :rustc                                 => ["\n       ", "\n\n       "]
  :go_panic or :go_panic_fatal           => ["\n\t", "\n"]
  :rust_old_panic or :rust_panic_library => ["\n", "\n  "]
  :java or :java_cause or :node or :node_assert => ["\n", "\n\n", "\n  "]
  :pytest                                => ["\nE   "]
  else                                   => []
}

test "an error's file doesn't depend on how many lines its message has" (tool: Tool, count: u8) {
  sample = Mistake { tool, folder: :net, word: :alpha }.sample(Build { ..first_build, address: 1 })
  for line_break in message_breaks(tool) {
    message = "alpha" + "{line_break}more".repeat(Int(count) % 8)
    found = errors_in([sample.log.join("\n").replace("alpha", message)])
    expect found.map(error => Text(error.cut_text(" => ").0)) == [sample.file]
  }
}

// Folders and checkouts

// Folders whose names could be taken for a library's, or for a part of a tool's own syntax.
const odd_folders: List<Text> = [
  "src/runtime", "src/testing", "lib/python", "lib/python_tools", "pkg/mod", "my_node_modules",
  "my net", "(net)", "net (old)", "[id]", "@net", "café", "run-1", "workspace",
]

test "a folder's name doesn't hide which file an error is in" {
  tool = each(Tool.all.filter(tool => not tool.goes_by_package()))
  mistake = Mistake { tool, folder: :net, word: :alpha }
  for folder in odd_folders {
    sample = mistake.sample_in(folder, first_build)
    found = errors_in([sample.log.join("\n")])
    expect found.map(error => Text(error.cut_text(" => ").0)) == [sample.file]

    again = mistake.sample_in(folder, Build { number: 22, line: 7, address: 0x251a69d7 })
    expect errors_in([again.log.join("\n")]) == found
  }
}

test "every tool's error is the same in a checkout that has spaces" {
  checkout = each("/ci/My Job/build-1/", "/var/lib/jenkins/workspace/My Big Job@2/")
  mistake = Mistake { tool: each(Tool.all), folder: :net, word: :alpha }
  log = mistake.sample(first_build).log.join("\n")
  moved = log
    .replace("file:///builds/1/", "file://{checkout.replace(" ", "%20")}")
    .replace("/builds/1/", checkout)
  expect errors_in([moved]) == errors_in([log])
}

test "a star or a made-up name may have spaces in any tool's frames and locations" {
  checkout = each("/srv/my job/", "/tmp/My Job/")

  // This one has a bare path in its message.
  tool = each(Tool.all.filter(tool => tool is not :node_lines))
  mistake = Mistake { tool, folder: :net, word: :alpha }
  log = mistake.sample(first_build).log.join("\n")
  moved = log
    .replace("file:///builds/1/", "file://{checkout.replace(" ", "%20")}")
    .replace("D:/builds/1/", checkout)
    .replace("/builds/1/", checkout)
  expect errors_in([moved], ["/srv/*"]) == errors_in([log])
}

test "every tool's error is the same in a relative checkout" {
  build_dirs: List<BuildDir> = ["job-*", "My Job/*"]
  mistake = Mistake { tool: each(Tool.all), folder: :net, word: :alpha }
  for folder in ["net", "my net", "job-runner"] {
    log = mistake.sample_in(folder, first_build).log
    for checkout in ["job-812/", "./job-812/", "My Job/b2/"] {
      // A file:// address is always absolute, and so is the file that Node names above an error.
      moved = log.map(line => {
        is_absolute = line.contains("file://")
          or (mistake.tool.name.starts_with("node") and line.starts_with("/"))
        if is_absolute {
          line
        } else {
          line.replace("D:/builds/1/", checkout).replace("/builds/1/", checkout)
        }
      })

      expect errors_in([moved.join("\n")], build_dirs) == errors_in([log.join("\n")], build_dirs)
    }
  }
}

// Damaged logs

// A line or two of every format, to be cut and shuffled as a truncated or parallel build's log is.
const sample_lines: List<Text> = [
  "/ci/build-1/é.c:5:3: error: ‘f’",
  "/usr/lib/t.h: In instantiation of 'f':",
  "In file included from a.cc:1:",
  "a.cc:5:8:   required from here",
  "  5 | f(1);",
  "   ^",
  "  symbol: x",
  "a.ts(3,7): error TS2: x",
  "error[E0308]: x",
  " --> m.rs:2:26",
  "./p.go:3:16: x",
  "[ERROR] B.java:[12,5] x",
  "",
  "/usr/bin/ld: a.o: in function `main':",
  "a.c:(.text+0x5): undefined reference to `g'",
  "make[1]: Entering directory '/a'",
  "make[1]: Leaving directory '/a'",
  "Traceback (most recent call last):",
  `  File "a.py", line 5, in f`,
  "  + Exception Group Traceback (most recent call last):",
  "  +-+---------------- 1 ----------------",
  "  | Traceback (most recent call last):",
  `  |   File "a.py", line 5, in f`,
  "SyntaxError: x",
  "During handling of the above exception",
  "\tat a.B.f(B.java:1)",
  "Caused by: a.BException: x",
  "/ci/build-1/a.js:1",
  "panic: x",
  "fatal error: x",
  "runtime stack:",
  "goroutine 1 [running]:",
  "\t/a.go:3 +0x9",
  "thread 't' panicked at n.rs:1:18:",
  "thread 'u' panicked at 'no', o.rs:4:5",
  "---- t stdout ----",
  "Error: x",
  "note: test did not panic as expected at a.rs:1:1",
  "__ test_a __",
  "E   x",
  "a.cc:12: Failure",
  "[ RUN      ] A.B",
  "unknown file: Failure",
  "not ok 1 - a",
  "  ---",
  "  error: |-",
  "=== RUN   TestA",
  "--- FAIL: TestA (0.00s)",
  "FAIL\tg\t0s",
]

test "an error is still found before any mix of whole and cut lines" (picks: List<(u8, u8?)>) {
  noise = picks.map(((pick, cut)) => {
    line = sample_lines[Int(pick) % sample_lines.size]
    if cut is some(size) { line.first_bytes(Int(size) % 48) } else { line[..] }
  })

  log: List<Str> = ["first.c:1:1: error: x", "", ""]
  expect errors_in(log + noise).first() == "first.c => error: x"
}

test "any two lines can end a log" {
  for first in sample_lines {
    for second in sample_lines { expect errors_in([first, second]).size <= 2 }
  }
}
