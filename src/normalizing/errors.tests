import /src/testing/helpers { normalized }

test "a block loses its build directory, line numbers and underlines" {
  block = Block {
    file: "/ci/builds/12/src/a.c",
    lines: ["error: ‘x’ undeclared", "    6 |   return x", "      |          ^", ""],
  }

  expect normalize(block, [])
    == Block { file: "src/a.c", lines: ["error: 'x' undeclared", "| return x"] }
}

expect normalized("first defined at /ci/build-1/src/a.c:12:5, here")
  == "first defined at src/a.c, here"

expect normalized(`see C:\ci\build-1\src\a.cs(12,5): here`) == "see src/a.cs: here"
expect normalized("see ./A.java:[12,5] too") == "see A.java too"
expect normalized("see a.c:[1](2):3:[4] too") == "see a.c too"
expect normalized("\tat app.Main.run(Main.java:31)") == "at app.Main.run(Main.java)"
expect normalized(`File "/ci/My Job/build-3/a b.py", line 7, in f`) == `File "a b.py", line N, in f`
expect normalized("can't open '/tmp/tmpk2j4.json'") == "can't open '<tmp>/*.json'"
expect normalized("ran '/ci/build-1/cc /ci/build-1/a.o'") == "ran '<build>/cc <build>/a.o'"
expect normalized("cc -L/ci/build-3/lib /ci/build-3/a.o") == "cc -L<build>/lib <build>/a.o"
expect normalized("no file:///ci/build-3/a.json") == "no file:<build>/a.json"

test "what tells two mistakes apart is kept" {
  line = each(
    "expected 12, got 13",
    "dial example.com:8080 failed",
    "GET https://example.com/jobs/12/log",
    "counter.inc(2)",
    `print("a\n") // a / b`,
    "bad opcode at 0x1f",
    "pipeline 12 failed",
    "react@18 myJob@18 App.job@18 React@18.2.0",
    "ann@decade.example Ann@decade.example Ann@dead-beef.example",
    "Job@123456789 Job@12g Job@12_a Job@ @12",
    "/// a comment",
    `| open("/tmp/x1")`,
  )
  expect normalized(line) == line
}

// Pieces of paths and positions, which random text would seldom have.
table Piece | text: Str {
  slash     | "/"
  backslash | `\`
  drive     | "C:"
  temp      | "/tmp/"
  build     | "build-1"
  parent    | ".."
  source    | "a.c"
  made_up   | "tmpX1"
  colon     | ":"
  number    | "12"
  columns   | "(1,2)"
  line      | "line "
  address   | "at 0x12345678"
  pointer   | "0x1234567890"
  object    | "Job@"
  brackets  | ":[1,2]"
  closure   | `{closure@`
  span      | `a.rs:1:2: 1:3}`
  option    | "-I"
  bar       | "|"
  space     | " "
  quote     | "'"
  curly     | "‘"
}

fn joined(pieces: [Piece]) -> Text { pieces.map(piece => piece.text).join("") }

test "normalizing twice changes nothing" (file: List<Piece>, lines: List<List<Piece>>) {
  once = normalize(Block { file: joined(file), lines: lines.map(line => joined(line)) }, [])
  expect normalize(once, []) == once
}

test "normalizing twice changes nothing under relative DIRs" (
  file: List<Piece>,
  lines: List<List<Piece>>,
) {
  build_dirs: List<BuildDir> = ["*build*", "*tmp*/*", "*.*", "*1*"]
  block = Block { file: joined(file), lines: lines.map(line => joined(line)) }
  once = normalize(block, build_dirs)
  expect normalize(once, build_dirs) == once
}

test "any text can be normalized" (block: Block, build_dirs: List<Text>) {
  valid_dirs = build_dirs.flat_map(dir => ["/{dir}", dir]).filter_map(dir => BuildDir.of(dir))
  once = normalize(block, valid_dirs)
  expect normalize(once, valid_dirs) == once
}

test "a path or a line number is rewritten next to punctuation" {
  expect normalized("expected:</builds/11/x> but was:</tmp/a81459.txt>")
    == "expected:<<build>/x> but was:<<tmp>/*.txt>"
  expect normalized("no Makefile in /builds/11.") == "no Makefile in <build>/.."
  expect normalized("`\{closure@src/a.rs:3:13: 3:15}` is bad") == "`\{closure@src/a.rs}` is bad"
  expect normalized("bad key at conf/a.yaml:12:3") == "bad key at conf/a.yaml"
}

test "what varies in a message is rewritten whatever punctuation is around it" {
  varying = each(
    "/builds/#",
    "/builds/#/out/a.txt",
    "/builds/#/a.c",
    "/tmp/tmp#x.txt",
    `D:\builds\#\a.txt`,
    "a.c:#",
    "conf/a.yaml:#",
    "a.yaml:#:#",
    "[closure@a.rs:#:1: #:2]",
  )
  for before in ["", "<", "(", "[", "\{", "'", "\"", "`", "x=", "dir:", "@", "+", "-", "-I"] {
    for after in ["", ">", ">.", ")", "]", "}", "'", "\"", "`", ".", ",", ";", ": x", "!", "?"] {
      line = "saw {before}{varying}{after} here"
      expect normalized(line.replace("#", "11")) == normalized(line.replace("#", "234"))
      expect normalized(line.replace("#", "11")).ends_with("{after} here")
    }
  }
}

test "a message's path loses a relative DIR as it would an absolute one" {
  build_dirs: List<BuildDir> = ["job-*", "_out/*"]
  checkout = each("job-812", "./job-812", `.\job-812`, "_out/linux")
  for below in [
    "/",
    "/src/a.c",
    "/src/a.c:3:1",
    "/obj/a.o",
    `\obj\a.o`,
    "/a.yaml:3",
    "/job-x/a.c",
  ] {
    for around in ["#", "-I#", "<#>", "(#)", "'#'", "\"#\"", "x=#,", "@#", "+#", "#: x"] {
      line = "saw {around.replace("#", "#{below}")} here"
      expect normalized(line.replace("#", checkout), build_dirs)
        == normalized(line.replace("#", "/builds/12"), build_dirs)
    }
  }
}

expect normalized("job-812/src/a.c needs job-812/obj/a.o", ["job-*"])
  == "src/a.c needs <build>/obj/a.o"

expect normalized("no job-812/job-x/a.c or job-812/job-x/a.o in ./job-812", ["job-*"])
  == "no <build>/job-x/a.c or <build>/job-x/a.o in <build>/."

test "a word that isn't below a relative DIR stays as it is" {
  word = each(
    "job-812",
    "'job-812.c'",
    "out/a.c",
    "lib/job-812/a.o",
    "../job-812/a.o",
    "/srv/job-x/a.o",
    "https://job-812/a.c",
    "<build>/a.o",
    "<<tmp>/a.o>",
  )
  expect normalized("saw {word}", ["job-*", "out/*", "build*", "*tmp*", ".*"]) == "saw {word}"
}

test "a relative DIR's star doesn't swallow the words before a path" {
  line = each(
    "job-runner can't read src/a.c",
    "- job-812 has no src/a.c",
    "Error: 'job-812 has no src/a.c'",
    "at job-runner (src/a.js)",
    "at job-812 there was no src/a.c",
  )
  expect normalized(line, ["job-*"]) == line
}

expect normalized("./job-1 has no src/a.c", ["job-*"]) == "<build>/. has no src/a.c"
expect normalized("at buildAll (src/a.js:1:1)", ["build*"]) == "at buildAll (src/a.js)"
expect normalized("at buildAll (src/a.js:1:1), x", ["build*"]) == "at buildAll (src/a.js), x"
expect normalized("job-1/bin/cc job-1/src/a.c", ["job-*"]) == "<build>/bin/cc src/a.c"
expect normalized("no 'job-1/my net/a.c'", ["job-*"]) == "no 'my net/a.c'"
expect normalized("no 'My Job 1/a.c'", ["My Job *"]) == "no 'a.c'"
expect normalized("My Job/1/a.c:3: here", ["My Job/*"]) == "a.c: here"
expect normalized("no 'My Job 1/job-x/a.c'", ["My Job *", "job-*"]) == "no '<build>/job-x/a.c'"

test "in a frame, a relative DIR's star matches spaces too" {
  frame =
    each(`File "#a.py", line 3, in f`, "at f (#a.js:3:1)", "at #a.js:3:1", "at f (#a.vue:3:1)")
  expect normalized(frame.replace("#", "job-12 (old)/my net/"), ["job-*"])
    == normalized(frame.replace("#", "/builds/12/my net/"))
}

// How rustc names a type by where it's written. `#` stands for the file, and `%` for a line.
table Unnamed   | text: Str                         | shown: Str {
  closure       | `{closure@#:%:19: %:21}`          | `{closure@#}`
  short         | `{closure@#:%:19}`                | `{closure@#}`
  async_block   | `{async block@#:%:15: %:20}`      | `{async block@#}`
  async_closure | `{async closure@#:%:15: %:20}`    | `{async closure@#}`
  closure_body  | `{async closure body@#:%:1: %:2}` | `{async closure body@#}`
  coroutine     | `{static coroutine@#:%:1: %:2}`   | `{static coroutine@#}`
  old_closure   | "[closure@#:%:19: %:21]"          | "[closure@#]"
  old_generator | "[static generator@#:%:1: %:2]"   | "[static generator@#]"
}

table Checkout | dir: Str {
  inside       | ""
  dotted       | "./"
  usual        | "/builds/%/"
  windows      | `D:\builds\%\`
  jenkins      | "/var/lib/jenkins/workspace/My Job@%/"
  temporary    | "/tmp/tmp.Xk%/"
  named        | "/srv/my job %/"
  relative     | "job-%/"
}

table RustFile | path: Str {
  net          | "src/net/a.rs"
  db           | "src/db/a.rs"
  spaced       | "my job-x (2)/a.rs"
}

data Mention { unnamed: Unnamed, checkout: Checkout, file: RustFile, line: u8 }

fn expect_only_files_are_left(mentions: [Mention]) {
  printed = mentions.map(mention => {
    place = mention.unnamed.text.replace("#", "{mention.checkout.dir}{mention.file.path}")
    place.replace("%", "{mention.line}")
  })

  shown = mentions.map(mention => mention.unnamed.shown.replace("#", mention.file.path))

  // The last two DIRs match `closure@src` and `block@src`, which aren't folders.
  build_dirs: List<BuildDir> = ["job-*", "/srv/*", "c*", "b*"]
  for line in ["error: `Map<'_, #>` is bad", "= note: within `#`", "| ^^ this is `#`"] {
    expect normalized(line.replace("#", printed.join(", ")), build_dirs)
      == line.replace("#", shown.join(", "))
  }
}

test "each closure in a message or a label keeps only its file" (mentions: List<Mention>) {
  expect_only_files_are_left(mentions)
}

test "every kind of closure keeps only its file, in every checkout" {
  (unnamed, checkout, file) = (each(Unnamed.all), each(Checkout.all), each(RustFile.all))
  expect_only_files_are_left([Mention { unnamed, checkout, file, line: 2 }])
}

test "quoted source that only looks like a closure's place is kept" {
  line = each(
    `| log("[main@/builds/1/a.rs:2]")`,
    `| f("{closure@host:22}")`,
    `| f("{closure@/builds/1/a.rs:2")`,
  )
  expect normalized(line) == line
}

// A path that ends in a star's match or a made-up name. `dir` is the DIR that has the star.
table Start | path: Str                              | dir: Str               | shown: Str {
  temp      | "/tmp/tmpab12"                         | "/elsewhere"           | "<tmp>/*"
  temp_file | "/var/tmp/ccX1.o"                      | "/elsewhere"           | "<tmp>/*.o"
  user_temp | `C:\Users\bot\AppData\Local\Temp\b41x` | "/elsewhere"           | "<tmp>/*"
  star      | "/srv/ann"                             | "/srv/*"               | "<build>/."
  part      | "/srv/bot7"                            | "/srv/bot*"            | "<build>/."
  middle    | "/srv/ann"                             | "/srv/*/src"           | "/srv/ann"
  usual     | "/builds/12"                           | "/builds/*"            | "<build>/."
  jenkins   | "/jenkins/workspace/core"              | "/jenkins/workspace/*" | "<build>/."
  relative  | "out/linux"                            | "out/*"                | "<build>/."
}

table Word | text: Str {
  lower    | "is"
  capital  | "Missing"
  count    | "2"
  folder   | "net/x"
}

const later_paths: List<Text> = ["src/a.c", "x/src/a.c", "obj/run-1/a.c", "../../a.c", `..\..\a.c`]

fn expect_words_are_kept(start: Start, words: [Word]) {
  for opening in ["", "- ", "at "] {
    for later in later_paths {
      // Here the DIR matches nothing, and the line looks just like `/ci/My Job/run-1/a.c`.
      if start is :middle and later.contains("run-1") { continue }

      rest = (words.map(word => word.text) + [later[..]]).join(" ")
      for ending in ["", ": no such file"] {
        expect normalized("{opening}{start.path} {rest}{ending}", [start.dir])
          == "{opening}{start.shown} {rest}{ending}"
      }
    }
  }
}

test "a message keeps any words after a star's match or a made-up name" (
  start: Start,
  words: List<Word>,
) {
  expect_words_are_kept(start, words)
}

test "a message keeps one word after a star's match or a made-up name" {
  expect_words_are_kept(each(Start.all), [each(Word.all)])
}

expect normalized("/tmp/tmpab12 is missing src/a.go:3") == "<tmp>/* is missing src/a.go"

test "a DIR that spells its spaces matches at the start of a message" {
  dir = each("/srv/my job", "/srv/my *", "/*/my job", "/srv/my?job")
  expect normalized("- /srv/my job/my net/a.js", ["/srv/*", dir]) == "- my net/a.js"
}

test "in quotes and frames, a star and a made-up name take in spaces" {
  line = each(
    "no '#a.c'",
    `File "#a.py", line 3, in f`,
    "at f (#a.js:3:1)",
    "at #a.rs:3:1",
    "\t#a.go:3",
    "    \t#a.go:3 +0x9",
  )
  expect normalized(line.replace("#", each("/srv/my job/", "/tmp/My Job/")), ["/srv/*"])
    == normalized(line.replace("#", "/builds/12/"))
}
