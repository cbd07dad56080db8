import /src/testing/helpers { normalized }

test "a relative DIR's star doesn't swallow the words before a path" {
  line = each(
    "job-runner can't read src/a.c",
    "- job-812 has no src/a.c",
    "Error: 'job-812 has no src/a.c'",
    "at job-runner (src/a.js)",
    "at job-812 there was no src/a.c",
  )
  expect normalized(line, ["job-*"]) == line
}

expect normalized("./job-1 has no src/a.c", ["job-*"]) == "<build>/. has no src/a.c"
expect normalized("at buildAll (src/a.js:1:1)", ["build*"]) == "at buildAll (src/a.js)"
expect normalized("at buildAll (src/a.js:1:1), x", ["build*"]) == "at buildAll (src/a.js), x"
expect normalized("job-1/bin/cc job-1/src/a.c", ["job-*"]) == "<build>/bin/cc src/a.c"
expect normalized("no 'job-1/my net/a.c'", ["job-*"]) == "no 'my net/a.c'"
expect normalized("no 'My Job 1/a.c'", ["My Job *"]) == "no 'a.c'"
expect normalized("My Job/1/a.c:3: here", ["My Job/*"]) == "a.c: here"
expect normalized("no 'My Job 1/job-x/a.c'", ["My Job *", "job-*"]) == "no '<build>/job-x/a.c'"

test "in a frame, a relative DIR's star matches spaces too" {
  frame =
    each(`File "#a.py", line 3, in f`, "at f (#a.js:3:1)", "at #a.js:3:1", "at f (#a.vue:3:1)")
  expect normalized(frame.replace("#", "job-12 (old)/my net/"), ["job-*"])
    == normalized(frame.replace("#", "/builds/12/my net/"))
}

// A path that ends in a star's match or a made-up name. `dir` is the DIR that has the star.
table Start | path: Str                              | dir: Str               | shown: Str {
  temp      | "/tmp/tmpab12"                         | "/elsewhere"           | "<tmp>/*"
  temp_file | "/var/tmp/ccX1.o"                      | "/elsewhere"           | "<tmp>/*.o"
  user_temp | `C:\Users\bot\AppData\Local\Temp\b41x` | "/elsewhere"           | "<tmp>/*"
  star      | "/srv/ann"                             | "/srv/*"               | "<build>/."
  part      | "/srv/bot7"                            | "/srv/bot*"            | "<build>/."
  middle    | "/srv/ann"                             | "/srv/*/src"           | "/srv/ann"
  usual     | "/builds/12"                           | "/builds/*"            | "<build>/."
  jenkins   | "/jenkins/workspace/core"              | "/jenkins/workspace/*" | "<build>/."
  relative  | "out/linux"                            | "out/*"                | "<build>/."
}

table MessageWord | text: Str {
  lower           | "is"
  capital         | "Missing"
  count           | "2"
  folder          | "net/x"
}

const later_paths: List<Text> = ["src/a.c", "x/src/a.c", "obj/run-1/a.c", "../../a.c", `..\..\a.c`]

fn expect_words_are_kept(start: Start, words: [MessageWord]) {
  for opening in ["", "- ", "at "] {
    for later in later_paths {
      // Here the DIR matches nothing, and the line looks just like `/ci/My Job/run-1/a.c`.
      if start is :middle and later.contains("run-1") { continue }

      rest = (words.map(word => word.text) + [later[..]]).join(" ")
      for ending in ["", ": no such file"] {
        expect normalized("{opening}{start.path} {rest}{ending}", [start.dir])
          == "{opening}{start.shown} {rest}{ending}"
      }
    }
  }
}

test "a message keeps any words after a star's match or a made-up name" (
  start: Start,
  words: List<MessageWord>,
) {
  expect_words_are_kept(start, words)
}

test "a message keeps one word after a star's match or a made-up name" {
  expect_words_are_kept(each(Start.all), [each(MessageWord.all)])
}

expect normalized("/tmp/tmpab12 is missing src/a.go:3") == "<tmp>/* is missing src/a.go"

test "a DIR that spells its spaces matches at the start of a message" {
  dir = each("/srv/my job", "/srv/my *", "/*/my job", "/srv/my?job")
  expect normalized("- /srv/my job/my net/a.js", ["/srv/*", dir]) == "- my net/a.js"
}

test "in quotes and frames, a star and a made-up name take in spaces" {
  line = each(
    "no '#a.c'",
    `File "#a.py", line 3, in f`,
    "at f (#a.js:3:1)",
    "at #a.rs:3:1",
    "\t#a.go:3",
    "    \t#a.go:3 +0x9",
  )
  expect normalized(line.replace("#", each("/srv/my job/", "/tmp/My Job/")), ["/srv/*"])
    == normalized(line.replace("#", "/builds/12/"))
}
