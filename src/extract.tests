import ./errors

// Returns each normalized block on a line, as `file => first line / second line`.
fn errors_in(log: [Str]) -> List<Text> {
  Extractor.new().blocks(log.join("\n")).map(block => {
    error = errors.normalize(block, [])
    "{error.file else "-"} => {error.lines.join(" / ")}"
  })
}

test "GCC's errors, without its notes and warnings" {
  expect errors_in([
    "/ci/build-1/src/a.c: In function ‘main’:",
    "/ci/build-1/src/a.c:5:3: error: too few arguments to function ‘f’",
    "    5 |   f(1);",
    "      |   ^",
    "/ci/build-1/src/a.c:2:5: note: declared here",
    "    2 | int f(int a, int b);",
    "/ci/build-1/src/a.c:4:7: warning: unused variable ‘unused’ [-Wunused-variable]",
    "[3/80] my src/b.c:1:10: fatal error: zz.h: No such file or directory",
    "cc1: fatal error: nofile.c: No such file or directory",
    "collect2: error: ld returned 1 exit status",
  ])
    == [
      "src/a.c => error: too few arguments to function 'f' / | f(1);",
      "my src/b.c => fatal error: zz.h: No such file or directory",
      "- => cc1: fatal error: nofile.c: No such file or directory",
    ]
}

test "javac's errors, alone and under Maven" {
  expect errors_in([
    "src/A.java:1: error: cannot find symbol",
    "    foo();",
    "    ^",
    "  symbol:   method foo()",
    "1 error",
    "[WARNING] /ci/build-1/src/B.java:[3,1] deprecated",
    "[ERROR] /ci/build-1/src/B.java:[12,5] cannot find symbol",
    "  symbol: class C",
    "[ERROR] /ci/build-1/src/B.java:[12,5] cannot find symbol",
    "[ERROR]   symbol: class C",
  ])
    == [
      "src/A.java => error: cannot find symbol / foo(); / symbol:   method foo()",
      "src/B.java => cannot find symbol / symbol: class C",
      "src/B.java => cannot find symbol / symbol: class C",
    ]
}

test "the errors of MSVC and TypeScript" {
  expect errors_in([
    `2>D:\builds\7\src\a.cpp(12,5): error C2065: 'x': undeclared [D:\builds\7\a.vcxproj]`,
    "LINK : fatal error LNK1104: cannot open file 'z.lib'",
    "web/a.ts(3,7): error TS2322: Type 'string' is not assignable to type 'number'.",
    "web/a.ts:4:7 - error TS2304: Cannot find name 'y'.",
  ])
    == [
      "src/a.cpp => error C2065: 'x': undeclared [<build>/a.vcxproj]",
      "- => LINK : fatal error LNK1104: cannot open file 'z.lib'",
      "web/a.ts => error TS2322: Type 'string' is not assignable to type 'number'.",
      "web/a.ts => error TS2304: Cannot find name 'y'.",
    ]
}

test "rustc's errors, without its summary" {
  expect errors_in([
    "error[E0308]: mismatched types",
    " --> src/m.rs:2:26",
    "  |",
    `2 |     let x: i32 = "a";`,
    "  |                  ^^^ expected i32",
    "help: try a number",
    "",
    "warning: unused variable",
    " --> src/m.rs:1:6",
    "error: no matching package named serd found",
    "error: aborting due to 2 previous errors; 1 warning emitted",
  ])
    == [
      `src/m.rs => error[E0308]: mismatched types / | let x: i32 = "a"; / | ^^^ expected i32`,
      "- => error: no matching package named serd found",
    ]
}

test "Go's errors" {
  expect errors_in([
    "# example.com/g/p",
    "./p/p.go:3:16: not enough arguments in call to f",
    "\thave ()",
    "vet: p/q.go:3:28: undefined: y",
    "p/p.go:9:1: too many errors",
    "server.go:40: listening",
  ]) == ["p/p.go => not enough arguments in call to f / have ()", "p/q.go => undefined: y"]
}

test "text that only mentions an error isn't one" {
  expect errors_in([
    "The step said: error: see below",
    "status: errors found: 0",
    "cc -Werror -c error.c",
    "a.c:1:2: warning: prints: error: x",
    "a.c:1:2: note: b.c:3: error: x",
  ]).is_empty()
}

test "the linker's errors" {
  expect errors_in([
    "/usr/bin/ld: obj/net/util.c.o: in function `main':",
    "util.c:(.text+0x5): undefined reference to `g'",
    "/usr/bin/ld: util.c:(.text+0x1f): undefined reference to `h'",
    "/usr/bin/ld: /tmp/ccXwmKvJ.o: in function `main':",
    "/ci/build-1/src/l.c:1: undefined reference to `g'",
    "/usr/bin/ld: b.o:b.c:(.data+0x0): multiple definition of `n'; a.o:a.c:(.data+0x8): first here",
    "/usr/bin/ld: cannot find -lnope",
    "collect2: error: ld returned 1 exit status",
    "ld.lld: error: undefined symbol: g",
    ">>> referenced by l.c:14",
  ])
    == [
      "util.c => obj/net/util.c.o: in function `main': / util.c: undefined reference to `g'",
      "util.c => obj/net/util.c.o: in function `main': / util.c: undefined reference to `h'",
      "src/l.c => <tmp>/*.o: in function `main': / src/l.c: undefined reference to `g'",
      "b.c => b.o:b.c: multiple definition of `n'; a.o:a.c: first here",
      "- => ld: cannot find -lnope",
      "- => ld.lld: error: undefined symbol: g / >>> referenced by l.c",
    ]
}

test "files of one name in two of make's directories stay apart" {
  expect errors_in([
    "make: Entering directory '/ci/build-1'",
    "make[1]: Entering directory '/ci/build-1/net'",
    "util.c:1:1: error: x",
    "make[1]: Leaving directory '/ci/build-1/net'",
    "make[1]: Entering directory `/ci/build-1/db'",
    "util.c:1:1: error: x",
    "../util.h:1:1: error: x",
    "/usr/include/a.h:1:1: error: x",
    "make[1]: Leaving directory `/ci/build-1/db'",
    "util.c:1:1: error: x",
  ])
    == [
      "net/util.c => error: x",
      "db/util.c => error: x",
      "util.h => error: x",
      "/usr/include/a.h => error: x",
      "util.c => error: x",
    ]
}
