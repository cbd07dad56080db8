import /src/testing/helpers { errors_in }

test "GCC's errors, without its notes and warnings" {
  expect errors_in([
    "/ci/build-1/src/a.c: In function ‘main’:",
    "/ci/build-1/src/a.c:5:3: error: too few arguments to function ‘f’",
    "    5 |   f(1);",
    "      |   ^",
    "/ci/build-1/src/a.c:2:5: note: declared here",
    "    2 | int f(int a, int b);",
    "/ci/build-1/src/a.c:4:7: warning: unused variable ‘unused’ [-Wunused-variable]",
    "[3/80] my src/b.c:1:10: fatal error: zz.h: No such file or directory",
    "cc1: fatal error: nofile.c: No such file or directory",
    "collect2: error: ld returned 1 exit status",
  ])
    == [
      "src/a.c => error: too few arguments to function 'f' / | f(1);",
      "my src/b.c => fatal error: zz.h: No such file or directory",
      "- => cc1: fatal error: nofile.c: No such file or directory",
    ]
}

test "javac's errors, alone and under Maven" {
  expect errors_in([
    "src/A.java:1: error: cannot find symbol",
    "    foo();",
    "    ^",
    "  symbol:   method foo()",
    "1 error",
    "[WARNING] /ci/build-1/src/B.java:[3,1] deprecated",
    "[ERROR] /ci/build-1/src/B.java:[12,5] cannot find symbol",
    "  symbol: class C",
    "[ERROR] /ci/build-1/src/B.java:[12,5] cannot find symbol",
    "[ERROR]   symbol: class C",
  ])
    == [
      "src/A.java => error: cannot find symbol / foo(); / symbol:   method foo()",
      "src/B.java => cannot find symbol / symbol: class C",
      "src/B.java => cannot find symbol / symbol: class C",
    ]
}

test "the errors of MSVC and TypeScript" {
  expect errors_in([
    `2>D:\builds\7\src\a.cpp(12,5): error C2065: 'x': undeclared [D:\builds\7\a.vcxproj]`,
    "LINK : fatal error LNK1104: cannot open file 'z.lib'",
    "web/a.ts(3,7): error TS2322: Type 'string' is not assignable to type 'number'.",
    "web/a.ts:4:7 - error TS2304: Cannot find name 'y'.",
  ])
    == [
      "src/a.cpp => error C2065: 'x': undeclared [<build>/a.vcxproj]",
      "- => LINK : fatal error LNK1104: cannot open file 'z.lib'",
      "web/a.ts => error TS2322: Type 'string' is not assignable to type 'number'.",
      "web/a.ts => error TS2304: Cannot find name 'y'.",
    ]
}

test "an error with no line number is still in its file" {
  expect errors_in(["net/a.c: error: x", "db/a.c: error: x"])
    == ["net/a.c => error: x", "db/a.c => error: x"]
}

test "text that only mentions an error isn't one" {
  expect errors_in([
    "The step said: error: see below",
    "status: errors found: 0",
    "cc -Werror -c error.c",
    "a.c:1:2: warning: prints: error: x",
    "a.c:1:2: note: b.c:3: error: x",
  ]).is_empty()
}

test "the source that a warning quotes isn't an error" {
  expect errors_in([
    "net/a.c:2:35: warning: format ‘%d’ expects a matching ‘int’ argument [-Wformat=]",
    `    2 | void f(){printf("cfg.c:1: error: %d");}`,
    "      |                                  ~^",
  ]).is_empty()
}
