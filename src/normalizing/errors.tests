import /src/testing/helpers { normalized }

test "a block loses its build directory, line numbers and underlines" {
  block = Block {
    file: "/ci/builds/12/src/a.c",
    lines: ["error: ‘x’ undeclared", "    6 |   return x", "      |          ^", ""],
  }

  expect normalize(block, [])
    == Block { file: "src/a.c", lines: ["error: 'x' undeclared", "| return x"] }
}

expect normalized("first defined at /ci/build-1/src/a.c:12:5, here")
  == "first defined at src/a.c, here"

expect normalized(`see C:\ci\build-1\src\a.cs(12,5): here`) == "see src/a.cs: here"
expect normalized("see ./A.java:[12,5] too") == "see A.java too"
expect normalized("see a.c:[1](2):3:[4] too") == "see a.c too"
expect normalized("\tat app.Main.run(Main.java:31)") == "at app.Main.run(Main.java)"
expect normalized(`File "/ci/My Job/build-3/a b.py", line 7, in f`) == `File "a b.py", line N, in f`
expect normalized("can't open '/tmp/tmpk2j4.json'") == "can't open '<tmp>/*.json'"
expect normalized("ran '/ci/build-1/cc /ci/build-1/a.o'") == "ran '<build>/cc <build>/a.o'"
expect normalized("cc -L/ci/build-3/lib /ci/build-3/a.o") == "cc -L<build>/lib <build>/a.o"
expect normalized("no file:///ci/build-3/a.json") == "no file:<build>/a.json"

test "what tells two mistakes apart is kept" {
  line = each(
    "expected 12, got 13",
    "dial example.com:8080 failed",
    "GET https://example.com/jobs/12/log",
    "counter.inc(2)",
    `print("a\n") // a / b`,
    "bad opcode at 0x1f",
    "pipeline 12 failed",
    "react@18 myJob@18 App.job@18 React@18.2.0",
    "ann@decade.example Ann@decade.example Ann@dead-beef.example",
    "Job@123456789 Job@12g Job@12_a Job@ @12",
    "/// a comment",
    `| open("/tmp/x1")`,
  )
  expect normalized(line) == line
}

// Pieces of paths and positions, which random text would seldom have.
table Piece | text: Str {
  slash     | "/"
  backslash | `\`
  drive     | "C:"
  temp      | "/tmp/"
  build     | "build-1"
  parent    | ".."
  source    | "a.c"
  made_up   | "tmpX1"
  colon     | ":"
  number    | "12"
  columns   | "(1,2)"
  line      | "line "
  address   | "at 0x12345678"
  pointer   | "0x1234567890"
  object    | "Job@"
  brackets  | ":[1,2]"
  closure   | `{closure@`
  span      | `a.rs:1:2: 1:3}`
  option    | "-I"
  bar       | "|"
  space     | " "
  quote     | "'"
  curly     | "‘"
}

fn joined(pieces: [Piece]) -> Text { pieces.map(piece => piece.text).join("") }

test "normalizing twice changes nothing" (file: List<Piece>, lines: List<List<Piece>>) {
  once = normalize(Block { file: joined(file), lines: lines.map(line => joined(line)) }, [])
  expect normalize(once, []) == once
}

test "normalizing twice changes nothing under relative DIRs" (
  file: List<Piece>,
  lines: List<List<Piece>>,
) {
  build_dirs: List<BuildDir> = ["*build*", "*tmp*/*", "*.*", "*1*"]
  block = Block { file: joined(file), lines: lines.map(line => joined(line)) }
  once = normalize(block, build_dirs)
  expect normalize(once, build_dirs) == once
}

test "any text can be normalized" (block: Block, build_dirs: List<Text>) {
  valid_dirs = build_dirs.flat_map(dir => ["/{dir}", dir]).filter_map(dir => BuildDir.of(dir))
  once = normalize(block, valid_dirs)
  expect normalize(once, valid_dirs) == once
}

test "a path or a line number is rewritten next to punctuation" {
  expect normalized("expected:</builds/11/x> but was:</tmp/a81459.txt>")
    == "expected:<<build>/x> but was:<<tmp>/*.txt>"
  expect normalized("no Makefile in /builds/11.") == "no Makefile in <build>/.."
  expect normalized("`\{closure@src/a.rs:3:13: 3:15}` is bad") == "`\{closure@src/a.rs}` is bad"
  expect normalized("bad key at conf/a.yaml:12:3") == "bad key at conf/a.yaml"
}

test "what varies in a message is rewritten whatever punctuation is around it" {
  varying = each(
    "/builds/#",
    "/builds/#/out/a.txt",
    "/builds/#/a.c",
    "/tmp/tmp#x.txt",
    `D:\builds\#\a.txt`,
    "a.c:#",
    "conf/a.yaml:#",
    "a.yaml:#:#",
    "[closure@a.rs:#:1: #:2]",
  )
  for before in ["", "<", "(", "[", "\{", "'", "\"", "`", "x=", "dir:", "@", "+", "-", "-I"] {
    for after in ["", ">", ">.", ")", "]", "}", "'", "\"", "`", ".", ",", ";", ": x", "!", "?"] {
      line = "saw {before}{varying}{after} here"
      expect normalized(line.replace("#", "11")) == normalized(line.replace("#", "234"))
      expect normalized(line.replace("#", "11")).ends_with("{after} here")
    }
  }
}

test "a message's path loses a relative DIR as it would an absolute one" {
  build_dirs: List<BuildDir> = ["job-*", "_out/*"]
  checkout = each("job-812", "./job-812", `.\job-812`, "_out/linux")
  for below in [
    "/",
    "/src/a.c",
    "/src/a.c:3:1",
    "/obj/a.o",
    `\obj\a.o`,
    "/a.yaml:3",
    "/job-x/a.c",
  ] {
    for around in ["#", "-I#", "<#>", "(#)", "'#'", "\"#\"", "x=#,", "@#", "+#", "#: x"] {
      line = "saw {around.replace("#", "#{below}")} here"
      expect normalized(line.replace("#", checkout), build_dirs)
        == normalized(line.replace("#", "/builds/12"), build_dirs)
    }
  }
}

expect normalized("job-812/src/a.c needs job-812/obj/a.o", ["job-*"])
  == "src/a.c needs <build>/obj/a.o"

expect normalized("no job-812/job-x/a.c or job-812/job-x/a.o in ./job-812", ["job-*"])
  == "no <build>/job-x/a.c or <build>/job-x/a.o in <build>/."

test "a word that isn't below a relative DIR stays as it is" {
  word = each(
    "job-812",
    "'job-812.c'",
    "out/a.c",
    "lib/job-812/a.o",
    "../job-812/a.o",
    "/srv/job-x/a.o",
    "https://job-812/a.c",
    "<build>/a.o",
    "<<tmp>/a.o>",
  )
  expect normalized("saw {word}", ["job-*", "out/*", "build*", "*tmp*", ".*"]) == "saw {word}"
}

// How rustc names a type by where it's written. `#` stands for the file, and `%` for a line.
table Unnamed   | text: Str                         | shown: Str {
  closure       | `{closure@#:%:19: %:21}`          | `{closure@#}`
  short         | `{closure@#:%:19}`                | `{closure@#}`
  async_block   | `{async block@#:%:15: %:20}`      | `{async block@#}`
  async_closure | `{async closure@#:%:15: %:20}`    | `{async closure@#}`
  closure_body  | `{async closure body@#:%:1: %:2}` | `{async closure body@#}`
  coroutine     | `{static coroutine@#:%:1: %:2}`   | `{static coroutine@#}`
  old_closure   | "[closure@#:%:19: %:21]"          | "[closure@#]"
  old_generator | "[static generator@#:%:1: %:2]"   | "[static generator@#]"
}

table Checkout | dir: Str {
  inside       | ""
  dotted       | "./"
  usual        | "/builds/%/"
  windows      | `D:\builds\%\`
  jenkins      | "/var/lib/jenkins/workspace/My Job@%/"
  temporary    | "/tmp/tmp.Xk%/"
  named        | "/srv/my job %/"
  relative     | "job-%/"
}

table RustFile | path: Str {
  net          | "src/net/a.rs"
  db           | "src/db/a.rs"
  spaced       | "my job-x (2)/a.rs"
}

data Mention { unnamed: Unnamed, checkout: Checkout, file: RustFile, line: u8 }

fn expect_only_files_are_left(mentions: [Mention]) {
  printed = mentions.map(mention => {
    place = mention.unnamed.text.replace("#", "{mention.checkout.dir}{mention.file.path}")
    place.replace("%", "{mention.line}")
  })

  shown = mentions.map(mention => mention.unnamed.shown.replace("#", mention.file.path))

  // The last two DIRs match `closure@src` and `block@src`, which aren't folders.
  build_dirs: List<BuildDir> = ["job-*", "/srv/*", "c*", "b*"]
  for line in ["error: `Map<'_, #>` is bad", "= note: within `#`", "| ^^ this is `#`"] {
    expect normalized(line.replace("#", printed.join(", ")), build_dirs)
      == line.replace("#", shown.join(", "))
  }
}

test "each closure in a message or a label keeps only its file" (mentions: List<Mention>) {
  expect_only_files_are_left(mentions)
}

test "every kind of closure keeps only its file, in every checkout" {
  (unnamed, checkout, file) = (each(Unnamed.all), each(Checkout.all), each(RustFile.all))
  expect_only_files_are_left([Mention { unnamed, checkout, file, line: 2 }])
}

test "quoted source that only looks like a closure's place is kept" {
  line = each(
    `| log("[main@/builds/1/a.rs:2]")`,
    `| f("{closure@host:22}")`,
    `| f("{closure@/builds/1/a.rs:2")`,
  )
  expect normalized(line) == line
}
