import /src/testing/helpers { errors_in }
import /src/testing/sample_logs { Folder, Mistake, Tool, first_build }

test "files of one name in two of make's directories stay apart" {
  expect errors_in([
    "make: Entering directory '/ci/build-1'",
    "make[1]: Entering directory '/ci/build-1/net'",
    "util.c:1:1: error: x",
    "make[1]: Leaving directory '/ci/build-1/net'",
    "make[1]: Entering directory `/ci/build-1/db'",
    "util.c:1:1: error: x",
    "../util.h:1:1: error: x",
    "a.js:1\nf(;\n  ^\n\nSyntaxError: x\n    at wrapSafe (node:internal/vm:1:1)",
    "/usr/include/a.h:1:1: error: x",
    "make[1]: Leaving directory `/ci/build-1/db'",
    "util.c:1:1: error: x",
  ])
    == [
      "net/util.c => error: x",
      "db/util.c => error: x",
      "util.h => error: x",
      "db/a.js => f(; / SyntaxError: x",
      "/usr/include/a.h => error: x",
      "util.c => error: x",
    ]
}

test "a Node frame's relative file is in make's directory, and a package isn't" {
  expect errors_in([
    "make[1]: Entering directory '/ci/build-1/net'",
    "    TypeError: x",
    "      at f (src/a.js:1:1)",
    "java.io.IOException: x",
    "    at app.A.f(A.java:1)",
  ])
    == [
      "net/src/a.js => TypeError: x / at f (src/a.js)",
      "app/A.java => java.io.IOException: x / at app.A.f(A.java)",
    ]
}

test "every tool's relative files are in make's directory" {
  // Go's runtime never prints a path from the working directory.
  tool = each(Tool.all.filter(tool => not tool.name.starts_with("go_panic")))
  sample = Mistake { tool, folder: :net, word: :alpha }.sample(first_build)
  var log = sample.log.join("\n")
  for dir in ["D:/builds/1/net/", "/builds/1/net/", "net/"] { log = log.replace(dir, "") }

  found = errors_in(["make[1]: Entering directory '/builds/1/net'", log])
  expect found.map(error => Text(error.cut_text(" => ").0)) == [sample.file]
}

// One of the makes that run at once. With so few, two often share a level or a folder.
type MakeLevel = u8 where it <= 2

data Make { level: MakeLevel, folder: Folder }

type MakeStep = enters(Make) | leaves(u8)

fn Make.says(self, action: Str) -> Text {
  level = if @level == 0 { "" } else { "[{@level}]" }
  "make{level}: {action} directory '/builds/1/{@folder.name}/sub'"
}

test "a relative file has make's folder only while the log settles it" (steps: List<MakeStep>) {
  var log = List<Text>(), expected = List<Text>(), running = List<Make>()
  for step in steps {
    match step {
      :enters(make) => {
        running.push(make)
        log.push(make.says("Entering"))
      }
      :leaves(pick) => if not running.is_empty() {
        make = running[Int(pick) % running.size]
        _ = running.remove(running.find_last_where(open => open == make) else panic("it's there"))
        log.push(make.says("Leaving"))
      }
    }

    for path in ["a.c", "./a.c", "../a.c", "../../a.c", "/builds/1/ui/a.c"] {
      log.push("{path}:1:1: error: x")
    }

    is_unsettled = running.any(a => running.any(b => a.level == b.level and a.folder != b.folder))
    files = match running.last()?.folder {
      _ if is_unsettled => "?/a.c ?/a.c ?/../a.c ?/../../a.c"
      some(:net) => "net/sub/a.c net/sub/a.c net/a.c a.c"
      some(:db) => "db/sub/a.c db/sub/a.c db/a.c a.c"
      none => "a.c a.c ../a.c ../../a.c"
    }

    for file in "{files} ui/a.c".words() { expected.push("{file} => error: x") }
  }

  expect errors_in([log.join("\n")]) == expected
}

test "under make -j, no tool's relative file is given a folder" {
  tool = each(Tool.all.filter(tool => not tool.name.starts_with("go_panic")))
  var log = Mistake { tool, folder: :net, word: :alpha }.sample(first_build).log.join("\n")
  for dir in ["D:/builds/1/net/", "/builds/1/net/", "net/"] { log = log.replace(dir, "") }

  makes = ["net", "db"].map(folder => "make[1]: Entering directory '/builds/1/{folder}'")
  [error] = errors_in([makes.join("\n"), log])[..] else panic("it's one error")
  expect error.starts_with("?/") or [error] == errors_in([log])
}
