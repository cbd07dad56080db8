import /src/testing/helpers { normalized }

expect normalized("first defined at /ci/build-1/src/a.c:12:5, here")
  == "first defined at src/a.c, here"

expect normalized(`see C:\ci\build-1\src\a.cs(12,5): here`) == "see src/a.cs: here"
expect normalized("see ./A.java:[12,5] too") == "see A.java too"
expect normalized("see a.c:[1](2):3:[4] too") == "see a.c too"
expect normalized("\tat app.Main.run(Main.java:31)") == "at app.Main.run(Main.java)"
expect normalized(`File "/ci/My Job/build-3/a b.py", line 7, in f`) == `File "a b.py", line N, in f`
expect normalized("can't open '/tmp/tmpk2j4.json'") == "can't open '<tmp>/*.json'"
expect normalized("ran '/ci/build-1/cc /ci/build-1/a.o'") == "ran '<build>/cc <build>/a.o'"
expect normalized("cc -L/ci/build-3/lib /ci/build-3/a.o") == "cc -L<build>/lib <build>/a.o"
expect normalized("no file:///ci/build-3/a.json") == "no file:<build>/a.json"

test "a path or a line number is rewritten next to punctuation" {
  expect normalized("expected:</builds/11/x> but was:</tmp/a81459.txt>")
    == "expected:<<build>/x> but was:<<tmp>/*.txt>"
  expect normalized("no Makefile in /builds/11.") == "no Makefile in <build>/.."
  expect normalized("`\{closure@src/a.rs:3:13: 3:15}` is bad") == "`\{closure@src/a.rs}` is bad"
  expect normalized("bad key at conf/a.yaml:12:3") == "bad key at conf/a.yaml"
}

test "what varies in a message is rewritten whatever punctuation is around it" {
  varying = each(
    "/builds/#",
    "/builds/#/out/a.txt",
    "/builds/#/a.c",
    "/tmp/tmp#x.txt",
    `D:\builds\#\a.txt`,
    "a.c:#",
    "conf/a.yaml:#",
    "a.yaml:#:#",
    "[closure@a.rs:#:1: #:2]",
  )
  for before in ["", "<", "(", "[", "\{", "'", "\"", "`", "x=", "dir:", "@", "+", "-", "-I"] {
    for after in ["", ">", ">.", ")", "]", "}", "'", "\"", "`", ".", ",", ";", ": x", "!", "?"] {
      line = "saw {before}{varying}{after} here"
      expect normalized(line.replace("#", "11")) == normalized(line.replace("#", "234"))
      expect normalized(line.replace("#", "11")).ends_with("{after} here")
    }
  }
}

test "a message's path loses a relative DIR as it would an absolute one" {
  build_dirs: List<BuildDir> = ["job-*", "_out/*"]
  checkout = each("job-812", "./job-812", `.\job-812`, "_out/linux")
  for below in [
    "/",
    "/src/a.c",
    "/src/a.c:3:1",
    "/obj/a.o",
    `\obj\a.o`,
    "/a.yaml:3",
    "/job-x/a.c",
  ] {
    for around in ["#", "-I#", "<#>", "(#)", "'#'", "\"#\"", "x=#,", "@#", "+#", "#: x"] {
      line = "saw {around.replace("#", "#{below}")} here"
      expect normalized(line.replace("#", checkout), build_dirs)
        == normalized(line.replace("#", "/builds/12"), build_dirs)
    }
  }
}

expect normalized("job-812/src/a.c needs job-812/obj/a.o", ["job-*"])
  == "src/a.c needs <build>/obj/a.o"

expect normalized("no job-812/job-x/a.c or job-812/job-x/a.o in ./job-812", ["job-*"])
  == "no <build>/job-x/a.c or <build>/job-x/a.o in <build>/."

test "a word that isn't below a relative DIR stays as it is" {
  word = each(
    "job-812",
    "'job-812.c'",
    "out/a.c",
    "lib/job-812/a.o",
    "../job-812/a.o",
    "/srv/job-x/a.o",
    "https://job-812/a.c",
    "<build>/a.o",
    "<<tmp>/a.o>",
  )
  expect normalized("saw {word}", ["job-*", "out/*", "build*", "*tmp*", ".*"]) == "saw {word}"
}

// How rustc names a type by where it's written. `#` stands for the file, and `%` for a line.
table Unnamed   | text: Str                         | shown: Str {
  closure       | `{closure@#:%:19: %:21}`          | `{closure@#}`
  short         | `{closure@#:%:19}`                | `{closure@#}`
  async_block   | `{async block@#:%:15: %:20}`      | `{async block@#}`
  async_closure | `{async closure@#:%:15: %:20}`    | `{async closure@#}`
  closure_body  | `{async closure body@#:%:1: %:2}` | `{async closure body@#}`
  coroutine     | `{static coroutine@#:%:1: %:2}`   | `{static coroutine@#}`
  old_closure   | "[closure@#:%:19: %:21]"          | "[closure@#]"
  old_generator | "[static generator@#:%:1: %:2]"   | "[static generator@#]"
}

table RustCheckout | dir: Str {
  inside           | ""
  dotted           | "./"
  usual            | "/builds/%/"
  windows          | `D:\builds\%\`
  jenkins          | "/var/lib/jenkins/workspace/My Job@%/"
  temporary        | "/tmp/tmp.Xk%/"
  named            | "/srv/my job %/"
  relative         | "job-%/"
}

table RustFile | path: Str {
  net          | "src/net/a.rs"
  db           | "src/db/a.rs"
  spaced       | "my job-x (2)/a.rs"
}

data Mention { unnamed: Unnamed, checkout: RustCheckout, file: RustFile, line: u8 }

fn expect_only_files_are_left(mentions: [Mention]) {
  printed = mentions.map(mention => {
    place = mention.unnamed.text.replace("#", "{mention.checkout.dir}{mention.file.path}")
    place.replace("%", "{mention.line}")
  })

  shown = mentions.map(mention => mention.unnamed.shown.replace("#", mention.file.path))

  // The last two DIRs match `closure@src` and `block@src`, which aren't folders.
  build_dirs: List<BuildDir> = ["job-*", "/srv/*", "c*", "b*"]
  for line in ["error: `Map<'_, #>` is bad", "= note: within `#`", "| ^^ this is `#`"] {
    expect normalized(line.replace("#", printed.join(", ")), build_dirs)
      == line.replace("#", shown.join(", "))
  }
}

test "each closure in a message or a label keeps only its file" (mentions: List<Mention>) {
  expect_only_files_are_left(mentions)
}

test "every kind of closure keeps only its file, in every checkout" {
  (unnamed, checkout, file) = (each(Unnamed.all), each(RustCheckout.all), each(RustFile.all))
  expect_only_files_are_left([Mention { unnamed, checkout, file, line: 2 }])
}

test "quoted source that only looks like a closure's place is kept" {
  line = each(
    `| log("[main@/builds/1/a.rs:2]")`,
    `| f("{closure@host:22}")`,
    `| f("{closure@/builds/1/a.rs:2")`,
  )
  expect normalized(line) == line
}
