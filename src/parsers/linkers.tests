import /src/testing/helpers { errors_in }

test "the linker's errors" {
  expect errors_in([
    "/usr/bin/ld: obj/net/util.c.o: in function `main':",
    "util.c:(.text+0x5): undefined reference to `g'",
    "/usr/bin/ld: util.c:(.text+0x1f): undefined reference to `h'",
    "/usr/bin/ld: /tmp/ccXwmKvJ.o: in function `main':",
    "/ci/build-1/src/l.c:1: undefined reference to `g'",
    "/usr/bin/ld: b.o:b.c:(.data+0x0): multiple definition of `n'; a.o:a.c:(.data+0x8): first here",
    "/usr/bin/ld: cannot find -lnope",
    "collect2: error: ld returned 1 exit status",
    "ld.lld: error: undefined symbol: g",
    ">>> referenced by l.c:14",
  ])
    == [
      "util.c => obj/net/util.c.o: in function `main': / util.c: undefined reference to `g'",
      "util.c => obj/net/util.c.o: in function `main': / util.c: undefined reference to `h'",
      "src/l.c => <tmp>/*.o: in function `main': / src/l.c: undefined reference to `g'",
      "b.c => b.o:b.c: multiple definition of `n'; a.o:a.c: first here",
      "- => ld: cannot find -lnope",
      "l.c => ld.lld: error: undefined symbol: g / >>> referenced by l.c",
    ]
}

test "a linker's warning doesn't part an error from its object file" {
  expect errors_in([
    "/usr/bin/ld: net/util.o: in function `main':",
    "util.c:(.text+0xa): warning: the `gets' function is dangerous and should not be used.",
    "/usr/bin/ld: util.c:(.text+0x14): undefined reference to `h'",
  ]) == ["util.c => net/util.o: in function `main': / util.c: undefined reference to `h'"]
}

test "a linker's error is in the source file that it names, or else in its object file" {
  expect errors_in([
    "make: Entering directory '/ci/build-1/net'",
    "/usr/bin/ld: util.o:(.data.rel+0x0): undefined reference to `h'",
    "ld.lld: error: undefined symbol: h",
    ">>> referenced by util.c",
    ">>>               util.o:(main)",
  ])
    == [
      "net/util.o => util.o: undefined reference to `h'",
      "net/util.c => ld.lld: error: undefined symbol: h / >>> referenced by util.c"
        + " / >>>               util.o:(main)",
    ]
}

// What linkers print for one undefined symbol. `@` stands for the source's folder, and `#` for a
// number that differs in each build.
const linker_logs: List<Text> = [
  "ld: @a.o: in function `f':\na.c:(.text+0x#): undefined reference to `h'",
  "ld: @a.o: in function `f':\na.c:(.text+0x#): warning: x\nld: a.c:#: undefined reference to `h'",
  "ld: @a.o: in function `f':\n@a.S:#: undefined reference to `h'",
  "ld: @a.o:(.data+0x#): undefined reference to `h'",
  "ld: @liba.a(a.o):(.data+0x#): undefined reference to `h'",
  "ld: @liba.so: undefined reference to `h'",
  "ld.lld: error: undefined symbol: h\n>>> referenced by a.c\n>>>    @a.o:(.text+0x#)",
  "ld.lld: error: undefined symbol: h\n>>> referenced by a.c:# (@a.c:#)\n>>>    a.o:(f)",
  "ld.lld: error: undefined symbol: h\n>>> referenced by @a.o:(.data+0x#)",
  "ld.lld: error: duplicate symbol: h\n>>> defined at a.c\n>>>    @a.o:(.text+0x#)",
  "  = note: rust-lld: error: undefined symbol: h\n    >>> referenced by a.rs:# (@a.rs:#)\n"
    + "    >>>    a.4c2f#-cgu.0.rcgu.o:(a::main::h1854#)",
]

test "linkers' errors merge exactly if they're in one file" {
  (log, is_under_make) = (each(linker_logs), each(false, true))
  found = [("net", "1"), ("net", "22"), ("db", "1")].map(((folder, number)) => {
    entering = if is_under_make { "make: Entering directory '/builds/1/{folder}'" } else { "" }
    dir = if is_under_make { "" } else { "{folder}/" }
    errors_in([entering, log.replace("@", dir).replace("#", number)])
  })

  expect found[0].size == 1 and found[0] == found[1] and found[0] != found[2]
}
