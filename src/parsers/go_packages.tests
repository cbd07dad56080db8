import /src/testing/helpers { errors_in }
import /src/testing/sample_logs { Folder }

// How the go command heads a package's errors. `@` stands for the package.
table GoHeading | text: Str                                | is_package: Bool {
  no_heading    | "+ go vet"                               | false
  built         | "# @"                                    | true
  tested        | "# @ [@.test]"                           | true
  vetted        | "# @\n# [@]"                             | true
  loose_files   | "# command-line-arguments"               | false
  loose_tests   | "# command-line-arguments_test [x.test]" | false
}

data GoRun { heading: GoHeading, folder: Folder, is_under_make: Bool, has_other_job: Bool }

test "a Go file with no folder is under its own package, or in make's directory" (
  runs: List<GoRun>,
) {
  var log = List<Text>(), expected = List<Text>()
  for run in runs {
    folder = run.folder.name
    if run.is_under_make { log.push("make: Entering directory '/builds/1/{folder}'") }
    log.push(run.heading.text.replace("@", "g/{folder}"))
    if run.has_other_job { log.push("cc -c x.c") }
    log.push("./a.go:1:1: x\n\thave ()\nvet: b.go:1:1: x\n.\\c.go:1:1: x")
    log.push("ui/d.go:1:1: x\ne.c:1:1: error: x")
    if run.is_under_make { log.push("make: Leaving directory '/builds/1/{folder}'") }

    dir = if run.is_under_make { "{folder}/" } else { "" }
    package = if run.heading.is_package and not run.is_under_make { "g/{folder}/" } else { dir }
    expected.append([
      "{package}a.go => x / have ()",
      "{package}b.go => x",
      "{package}c.go => x",
      "{dir}ui/d.go => x",
      "{dir}e.c => error: x",
    ])
  }

  expect errors_in([log.join("\n")]) == expected
}

test "a Go package's heading ends with its command's output" {
  between = each(
    "",
    "FAIL\tg/net [build failed]",
    "ok  \tg/db\t0.1s",
    "make: *** [all] Error 1",
    "+ golint",
    "$ ./lint.sh",
    "cd db && go vet",
    "# Lint the rest",
  )
  expect errors_in(["# g/net", "./a.go:1:1: no go", between, "a.go:1:1: x"])
    == ["g/net/a.go => no go", "a.go => x"]
}

test "a comment isn't a Go package, and one outside a module loses its build directory" {
  expect errors_in([each("# Lint\nlinting", "# see g/net", "# g/net is next"), "a.go:1:1: x"])
    == ["a.go => x"]
  expect errors_in(["# app", "./a.go:1:1: x", "# _/builds/1/net", "./a.go:1:1: x"])
    == ["app/a.go => x", "net/a.go => x"]
}
