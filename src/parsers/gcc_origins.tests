import /src/testing/helpers { errors_in }
import /src/testing/sample_logs { Folder }

const instantiation: List<Str> = [
  "/usr/include/t.h: In instantiation of 'void f(T) [with T = A]':",
  "net/a.cc:5:8:   required from here",
  "/usr/include/t.h:1:1: error: first",
]

test "an instantiation goes on past its notes, and past other jobs' lines" {
  (between, header) = each(
    ("", "u.h"),
    ("net/b.h:1:1: note: x\n    1 | f(x);\n      | ^", "u.h"),
    (
      "In file included from /usr/include/m:6,\n     from net/a.cc:1:\n/usr/include/n.h:1:1: note: x",
      "u.h",
    ),
    ("In file included from /usr/include/m:6:", "u.h"),
    ("In file included from net/a.cc:1:", "t.h"),
    ("/usr/include/u.h:1:1: warning: x", "u.h"),
    ("[ 50%] Building CXX object b.o", "t.h"),
  )
  expect errors_in(instantiation + [between, "/usr/include/{header}:2:1: error: second"])
    == ["net/a.cc => error: first", "net/a.cc => error: second"]
}

test "an error after an instantiation stays in its header" {
  (between, header) = each(
    ("/usr/include/t.h: In function 'int g()':", "t.h"),
    ("/usr/include/t.h: At global scope:", "t.h"),
    ("/usr/include/t.h: In instantiation of 'B':\n/usr/lib/u.h:1:1:   required from here", "t.h"),
    ("In file included from /usr/include/m:6,\n     from db/b.cc:1:", "t.h"),
    ("In file included from db/b.cc:1:\n/usr/include/t.h:1:1: warning: x", "t.h"),
    ("In file included from net/a.cc:9:", "u.h"),
    ("db/b.cc:1:1: warning: x", "u.h"),
    ("g++ -c db/b.cc", "u.h"),
    ("make: *** [Makefile:3: a.o] Error 1", "t.h"),
  )
  expect errors_in(instantiation + [between, "/usr/include/{header}:2:1: error: second"])
    == ["net/a.cc => error: first", "/usr/include/{header} => error: second"]
}

test "a template's user is found in make's directory, and only for a system header" {
  (header, file) = each(
    ("/usr/local/include/t.h", "net/a.cc"),
    ("/usr/bin/../lib/gcc/12/../../../include/t.h", "net/a.cc"),
    ("/usr/library/t.h", "/usr/library/t.h"),
    ("/opt/include/t.h", "/opt/include/t.h"),
    ("usr/include/t.h", "net/usr/include/t.h"),
  )
  expect errors_in([
    "make[1]: Entering directory '/ci/build-1/net'",
    "{header}: In substitution of 'template<class T> void f(T)':",
    "/usr/include/u.h:1:1:   [ skipping 2 instantiation contexts ]",
    "a.cc:4:1:   recursively required from 'void g(T)'",
    "b.cc:5:8:   required from here",
    "{header}:1:1: error: x",
  ]) == ["{file} => error: x"]
}

// How GCC says that it got to a diagnostic. `@` stands for a place that it came through.
table Route | heading: Str                               | step: Str {
  direct    | ""                                         | ""
  required  | "/usr/include/t.h: In instantiation of f:" | "@:   required from 'g'"
  inlined   | "In function 'f',"                         | "    inlined from 'g' at @,"
  curly     | "In member function ‘f’,"                  | "    inlined from ‘T::at()’ at @:"
  expanded  | ""                                         | "@:   in 'constexpr' expansion of 'g()'"
  old_gcc   | ""                                         | "@:   in constexpr expansion of 'g()'"
}

// A place that's none is in a system header.
data Diagnostic { route: Route, places: List<Folder?>, is_error: Bool, is_in_own_header: Bool }

test "an error in a system header is in the first own place on its own route" (
  diagnostics: List<Diagnostic>,
) {
  var log = List<Text>(), expected = List<Text>()
  for at, diagnostic in diagnostics {
    places = diagnostic.places.map(place => "{place?.name else "/usr/include"}/{at}.h")
    header = if diagnostic.is_in_own_header { "own.h" } else { "/usr/include/t.h" }
    log.push("In file included from {at}.cc:1:\n{diagnostic.route.heading}")
    for place in places { log.push(diagnostic.route.step.replace("@", "{place}:3:5")) }
    log.push("{header}:1:1: {if diagnostic.is_error { "error" } else { "warning" }}: x")

    is_moved = diagnostic.route is not :direct and not diagnostic.is_in_own_header
    user = places.first_where(place => is_moved and not place.starts_with("/usr/"))
    if diagnostic.is_error { expected.push("{user else header} => error: x") }
  }

  expect errors_in([log.join("\n")]) == expected
}

const inlining: List<Str> = [
  "In function 'f',",
  "    inlined from 'g' at net/a.c:5:8:",
  "/usr/include/t.h:1:1: error: first",
]

test "one inlined call may have several errors" {
  between = each("", "/usr/include/t.h:1:1: warning: x\n    1 | f(\"a.c:1: At x\");", "[ 50%] b.o")
  expect errors_in(inlining + [between, "/usr/include/t.h:2:1: error: second"])
    == ["net/a.c => error: first", "net/a.c => error: second"]
}

test "an error after an inlined call or a constexpr expansion stays in its header" {
  (between, header) = each(
    ("", "u.h"),
    ("/usr/include/t.h: In function 'h':", "t.h"),
    ("In function 'f',\n    inlined from 'h':", "t.h"),
    ("In file included from db/b.c:1:", "t.h"),
    ("net/a.c:9:1: warning: x", "t.h"),
    ("cc1: all warnings being treated as errors", "t.h"),
    ("make: *** [Makefile:3: a.o] Error 1", "t.h"),
  )
  expect errors_in(inlining + [between, "/usr/include/{header}:2:1: error: second"])
    == ["net/a.c => error: first", "/usr/include/{header} => error: second"]
  expect errors_in([
    "net/a.cc:5:8:   in 'constexpr' expansion of 'g()'",
    "/usr/include/t.h:1:1: error: first",
    "/usr/include/t.h:2:1: error: second",
  ]) == ["net/a.cc => error: first", "/usr/include/t.h => error: second"]
}

test "the lines right above an error place it, from the first on" {
  expansion: List<Str> = [
    "net/b.h:9:7:   in 'constexpr' expansion of 'g()'",
    "/usr/include/t.h:2:1: error: x",
  ]
  expect errors_in(instantiation[..2] + expansion) == ["net/a.cc => error: x"]
  expect errors_in(instantiation[..1] + expansion) == ["net/b.h => error: x"]
  expect errors_in(instantiation + expansion) == ["net/a.cc => error: first", "net/b.h => error: x"]
}
