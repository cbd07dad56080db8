// Prints a mistake as each tool would report it, so that tests can draw whole logs and know what's
// in them. A tool that's added here is tried with all the others.

pub type Tool =
  | gcc
  | gcc_template
  | gcc_own_template
  | gcc_system_header
  | gcc_inlined
  | gcc_constexpr
  | msvc
  | javac
  | rustc
  | rustc_closure
  | go_build
  | gnu_ld
  | python
  | python_group
  | python_bare_group
  | pytest
  | google_test
  | google_test_throws
  | go_test
  | go_panic
  | go_panic_timeout
  | go_panic_fatal
  | go_panic_overflow
  | rust_panic
  | rust_panic_library
  | rust_old_panic
  | rust_returns_err
  | rust_no_panic
  | java
  | java_lines
  | java_cause
  | java_logged
  | java_objects
  | java_no_lines
  | java_no_source
  | node
  | node_lines
  | node_assert
  | node_syntax
  | node_import
  | node_require
  | node_properties
  | node_url
  | node_eval
  | node_component
  | node_test
  | node_subtest

// Whether it prints a file's package, and not its folder.
pub fn Tool.goes_by_package(self) -> Bool {
  self is :java or @name.starts_with("java_") or @name.starts_with("go_test")
}

// There are few of each, so that two mistakes often differ in only one thing.
pub type Folder = net | db
pub type Word = alpha | beta

pub data Mistake { tool: Tool, folder: Folder, word: Word }

// What differs between two builds that hit the same mistake.
pub data Build { number: u8, line: u8, address: u32 }

pub const first_build = Build { number: 1, line: 1, address: 0xabc }

// `file` is the source file that the digest should show, or `-` for none.
pub data Sample { file: Text, log: List<Text> }

// What a log may have between two errors. None of it is an error, or part of one.
pub table Chatter | log: Str {
  nothing         | ""
  command         | "cc -Werror -c error.c"
  make_failed     | "make: *** [Makefile:3: all] Error 1"
  retry           | "Error: mirror 1 is slow, trying again"
  running         | "Running app.ErrorPageTest"
  test_passed     | "ok 1 - x\n  ---\n  duration_ms: 0.1\n  ..."
  test_to_do      | "not ok 1 - x # TODO\n  ---\n  location: '/a.js:1:1'\n  error: 'no'\n  ..."
}

// Each sample's message has the mistake's word in it.
pub fn Mistake.sample(self, build: Build) -> Sample { @sample_in(@folder.name, build) }

pub fn Mistake.sample_in(self, folder: Str, build: Build) -> Sample {
  word = @word.name
  dir = "/builds/{build.number}/{folder}"
  line = Int(build.line) + 1
  address = build.address.hex(1)
  match @tool {
    :gcc => Sample {
      file: "{folder}/a.c",
      log: ["{dir}/a.c:{line}:3: error: no {word}", "  {line} |   f();", "    |   ^"],
    }
    :gcc_template => Sample {
      file: "{folder}/a.cc",
      log: [
        "In file included from {dir}/a.cc:1:",
        "/usr/include/{word}.h: In instantiation of 'void f(T) [with T = A]':",
        "/usr/lib/gcc/g.h:9:1:   required from 'void g(T) [with T = A]'",
        "{dir}/a.cc:{line}:2:   required from here",
        "/usr/include/{word}.h:5:3: error: no {word}",
        "{dir}/a.cc:2:1: note: candidate: 'A::A(int)'",
      ],
    }
    :gcc_own_template => Sample {
      file: "{folder}/a.h",
      log: [
        "{dir}/a.h: In instantiation of 'void f(T) [with T = A]':",
        "main.cc:{line}:2:   required from here",
        "{dir}/a.h:{line}:3: error: no {word}",
      ],
    }
    :gcc_system_header => Sample {
      file: "/usr/include/{word}.h",
      log: ["In file included from {dir}/b.cc:{line}:", "/usr/include/{word}.h:1:1: error: {word}"],
    }
    :gcc_inlined => Sample {
      file: "{folder}/a.c",
      log: [
        "In file included from {dir}/a.c:1:",
        "In function ‘memcpy’,",
        "    inlined from ‘f’ at {dir}/a.c:{line}:25:",
        "/usr/include/{word}.h:29:10: error: no {word}",
      ],
    }
    :gcc_constexpr => Sample {
      file: "{folder}/c.cc",
      log: [
        "In file included from {dir}/c.cc:1:",
        "{dir}/c.cc:{line}:23:   in ‘constexpr’ expansion of ‘a.at(5)’",
        "/usr/include/{word}.h:238:43: error: no {word}",
      ],
    }
    :msvc => Sample { file: "{folder}/a.cpp", log: ["D:{dir}/a.cpp({line},5): error C20: {word}"] }
    :javac => Sample {
      file: "{folder}/A.java",
      log: ["{dir}/A.java:{line}: error: no symbol", "  f();", "  ^", "  symbol: {word}"],
    }
    :rustc => Sample {
      file: "{folder}/a.rs",
      log: ["error[E0425]: no {word}", " --> {folder}/a.rs:{line}:2", "{line} | f();", ""],
    }
    :rustc_closure => Sample {
      file: "{folder}/a.rs",
      log: [
        "error[E0277]: `\{closure@{dir}/a.rs:{line}:2: {line}:4}` isn't {word}",
        " --> {dir}/a.rs:{line}:2",
        "{line} | f(|| 1);",
        "  |   ^^ within `\{closure@{dir}/a.rs:{line}:2: {line}:4}`",
        "",
      ],
    }
    :go_build => Sample { file: "{folder}/a.go", log: ["{folder}/a.go:{line}:2: no {word}"] }
    :gnu_ld => Sample {
      file: "{folder}/a.c",
      log: [
        "/usr/bin/ld: a.o: in function `main':",
        "{dir}/a.c:{line}: undefined reference to `{word}'",
      ],
    }
    :python => Sample {
      file: "{folder}/a.py",
      log: [
        "Traceback (most recent call last):",
        "  File \"/builds/{build.number}/main.py\", line 1, in <module>",
        "  File \"{dir}/a.py\", line {line}, in f",
        "ValueError: {word} <Job object at 0x7f{build.address.hex(10)}>"
          + " <MagicMock id='{0x7f0000000000 + Int(build.address)}'>",
      ],
    }
    :python_group => Sample {
      file: "{folder}/a.py",
      log: [
        "  + Exception Group Traceback (most recent call last):",
        "  |   File \"/builds/{build.number}/main.py\", line 1, in <module>",
        "  | ExceptionGroup: x (1 sub-exception)",
        "  +-+---------------- 1 ----------------",
        "    | Traceback (most recent call last):",
        "    |   File \"{dir}/a.py\", line {line}, in f",
        "    | ValueError: {word}",
        "    +------------------------------------",
      ],
    }
    :python_bare_group => Sample {
      file: "{folder}/a.py",
      log: [
        "ERROR:      + Exception Group Traceback (most recent call last):",
        "  |   File \"{dir}/a.py\", line {line}, in f",
        "  | ExceptionGroup: {word} (1 sub-exception)",
        "  +-+---------------- 1 ----------------",
        "    | ValueError: x",
        "    +------------------------------------",
      ],
    }
    :pytest => Sample {
      file: "{folder}/test_a.py",
      log: ["___ test_a ___", "E   {word}", "{folder}/test_a.py:{line}: OSError", "== 1 failed =="],
    }
    :google_test => Sample {
      file: "{folder}/a_test.cc",
      log: ["{dir}/a_test.cc:{line}: Failure", "Expected {word}", "[  FAILED  ] A.B (0 ms)"],
    }
    :google_test_throws => Sample {
      file: "-",
      log: [
        "[ RUN      ] A.B",
        "unknown file: Failure",
        "C++ exception with description \"{word}\" thrown in the test body.",
        "[  FAILED  ] A.B ({line} ms)",
      ],
    }
    :go_test => Sample {
      file: "{folder}/a_test.go",
      log: [
        "--- FAIL: TestA (0.00s)",
        "    a_test.go:{line}: {word} \{0xc0{build.address.hex(8)}}",
        "FAIL\t{folder}\t0.1s",
      ],
    }
    :go_panic => Sample {
      file: "{folder}/a.go",
      log: ["panic: {word}", "", "goroutine 1 [running]:", "main.f()", "\t{dir}/a.go:{line} +0x9"],
    }
    :rust_panic => Sample {
      file: "{folder}/a.rs",
      log: [
        "thread 't' panicked at {folder}/a.rs:{line}:1:",
        word,
        "stack backtrace:",
        "   0: a::f",
        "             at ./{folder}/a.rs:{line}:1",
      ],
    }
    :go_panic_timeout => Sample {
      file: "{folder}/a_test.go",
      log: [
        "panic: test timed out after 10m0s",
        "\trunning tests:",
        "\t\tTest_{word} ({line}s)",
        "",
        "goroutine {line} [running]:",
        "testing.(*M).startAlarm.func1()",
        "\t/usr/local/go/src/testing/testing.go:2802 +0x354",
        "",
        "goroutine 6 [chan receive, 9 minutes]:",
        "app/{folder}.Test_{word}(0x{address})",
        "\t{dir}/a_test.go:{line} +0x1d",
      ],
    }
    :go_panic_fatal => Sample {
      file: "{folder}/a.go",
      log: [
        "fatal error: {word}",
        "fatal error: {word}",
        "",
        "goroutine {line} [running]:",
        "internal/runtime/maps.fatal(\{0x{address}?, 0x0?})",
        "\t/usr/local/go/src/runtime/panic.go:1181 +0x18",
        "main.f()",
        "\t{dir}/a.go:{line} +0x28",
      ],
    }
    :go_panic_overflow => Sample {
      file: "{folder}/a.go",
      log: [
        "runtime: sp=0x{address}",
        "fatal error: {word}",
        "",
        "runtime stack:",
        "runtime.throw(\{0x{address}?, 0x0?})",
        "\truntime/panic.go:1229 +0x48 fp=0x{address}",
        "",
        "goroutine 1 gp=0x{address} m=0 [running]:",
        "runtime.systemstack_switch()",
        "\t/usr/local/go/src/runtime/asm_amd64.s:463 fp=0x{address}",
        "main.f(0x{address}?)",
        "\t{dir}/a.go:{line} +0x2b fp=0x{address}",
      ],
    }
    :rust_panic_library => Sample {
      file: "{folder}/a.rs",
      log: [
        "thread 't' panicked at /home/bot{line}/.cargo/registry/src/a/b-1.0/src/lib.rs:28:5:",
        word,
        "and more",
        "stack backtrace:",
        "   0: core::panicking::panic_fmt",
        "             at /rustc/{address}/library/core/src/panicking.rs:80:14",
        "   1: a::f",
        "             at {dir}/a.rs:{line}:1",
      ],
    }
    :rust_old_panic => Sample {
      file: "{folder}/a.rs",
      log: ["thread 't' panicked at '{word}', {folder}/a.rs:{line}:1"],
    }
    :rust_returns_err => Sample {
      file: "-",
      log: ["---- a::t stdout ----", "Error: {word}", "", "failures:", "    a::t"],
    }
    :rust_no_panic => Sample {
      file: "{folder}/a.rs",
      log: [
        "---- {word} stdout ----",
        "note: test did not panic as expected at {folder}/a.rs:{line}:4",
        "",
        "failures:",
      ],
    }
    :java => Sample {
      file: "{folder}/A.java",
      log: ["java.io.IOException: {word}", "\tat {folder}.A.f(A.java:{line})"],
    }
    :java_lines => Sample {
      file: "{folder}/A.java",
      log: [
        "java.lang.AssertionError: {word}",
        "Expected: no Error",
        "     but: threw java.io.IOException: x",
        "\tat org.hamcrest.MatcherAssert.assertThat(MatcherAssert.java:20)",
        "\tat {folder}.A.f(A.java:{line})",
      ],
    }
    :java_cause => Sample {
      file: "{folder}/A.java",
      log: [
        "java.util.concurrent.ExecutionException: failed",
        "\tat java.base/java.util.concurrent.FutureTask.get(FutureTask.java:191)",
        "Caused by: app.Boom: first",
        word,
        "\tat {folder}.A.f(A.java:{line})",
        "\t... 1 more",
      ],
    }
    :java_logged => Sample {
      file: "{folder}/A.java",
      log: ["WARN gave up on java.io.IOException: {word}", "\tat {folder}.A.f(A.java:{line})"],
    }
    :java_objects => Sample {
      file: "{folder}/A.java",
      log: [
        "java.lang.AssertionError: {word} expected:<app.Job@{address}> but was:<[I@{address}>",
        "in [Ljava.lang.String;@{address}, [app.Job$1@{address}] and Job@{address}.",
        "<app.Job$$Lambda${line}/0x{build.address.hex(16)}@{address}>",
        "app.Job$$Lambda/0x{build.address.hex(16)}@{address}",
        "\tat {folder}.A.f(A.java:{line})",
      ],
    }
    :java_no_lines => Sample {
      file: "{folder}/A.java",
      log: ["java.io.IOException: {word}", "\tat {folder}.A.f(A.java)"],
    }
    :java_no_source => Sample {
      file: "{folder}/A.java",
      log: [
        "java.io.IOException: {word}",
        "\tat app.$Proxy{build.number}.f(Unknown Source)",
        "\tat {folder}.A$1.f(Unknown Source)",
      ],
    }
    :node_url => Sample {
      file: "{folder}/a.mjs",
      log: [
        "TypeError: Module \"file://{dir}/{word}.json\" needs an import attribute",
        "    at file://{dir}/a.mjs:{line}:1",
      ],
    }
    :node_eval => Sample {
      file: "{folder}/a.js",
      log: [
        "TypeError: {word}",
        "    at eval (eval at g (eval at f ({dir}/a.js:{line}:1)), <anonymous>:1:6)",
      ],
    }
    :node_component => Sample {
      file: "{folder}/App.vue",
      log: [
        "TypeError: {word}",
        "    at f ({folder}/App.vue:{line}:1)",
        "    at async {dir}/bin/cli:{line}:1",
        "    at /opt/bin/run:{line}:1",
      ],
    }
    :node_lines => Sample {
      file: "{folder}/a.js",
      log: [
        "Error: Cannot find module '{word}'",
        "Require stack:",
        "- {dir}/ErrorPage.js",
        "    at require (node:internal/modules/helpers:147:16)",
        "    at f ({dir}/a.js:{line}:1)",
      ],
    }
    :node_assert => Sample {
      file: "{folder}/a.js",
      log: [
        "node:assert:150",
        "  throw new AssertionError(obj);",
        "  ^",
        "",
        "AssertionError [ERR_ASSERTION]: Expected {word} to be deep-equal:",
        "  \{",
        "    error: 'x',",
        "+   a: 1",
        "  }",
        "",
        "    at f ({dir}/a.js:{line}:1)",
      ],
    }
    :node => Sample {
      file: "{folder}/a.js",
      log: ["TypeError: {word}", "    at f ({dir}/a.js:{line}:1)"],
    }
    :node_syntax => Sample {
      file: "{folder}/a.js",
      log: [
        "{dir}/a.js:{line}",
        "  error: {word} x,",
        "         ^",
        "",
        "SyntaxError: Unexpected identifier 'x'",
        "    at wrapSafe (node:internal/modules/cjs/loader:1713:18)",
      ],
    }
    :node_import => Sample {
      file: "{folder}/a b.mjs",
      log: [
        "file://{dir}/a%20b.mjs:{line}",
        "import \{ {word} } from 'fs'",
        "         ^^",
        "SyntaxError: The requested module 'fs' does not provide it",
        "    at async ModuleJob.run (node:internal/modules/esm/module_job:335:5)",
      ],
    }
    :node_require => Sample {
      file: "{folder}/a.js",
      log: [
        "{dir}/a.js:{line}",
        "let {word} = ;",
        "         ^",
        "",
        "SyntaxError: Unexpected token ';'",
        "    at wrapSafe (node:internal/modules/cjs/loader:1713:18)",
        "    at Object.<anonymous> (/builds/{build.number}/main.js:1:1)",
      ],
    }
    :node_properties => Sample {
      file: "{folder}/a.js",
      log: ["Error: {word}", "    at f ({dir}/a.js:{line}:1) \{", "  code: 'ENOENT'", "}"],
    }
    :node_test => Sample {
      file: "{folder}/a.test.js",
      log: [
        "not ok {line} - adds",
        "  ---",
        "  location: '{dir}/a.test.js:{line}:1'",
        "  error: |-",
        "    Expected:",
        "",
        "    {word}",
        "  code: 'ERR_ASSERTION'",
        "  ...",
      ],
    }
    :node_subtest => Sample {
      file: "{folder}/a.test.js",
      log: [
        "    not ok {line} - opens",
        "      ---",
        "      location: 'file://{dir}/a.test.js:{line}:3'",
        "      error: '{word}'",
        "      ...",
        "not ok 1 - suite",
        "  ---",
        "  location: '{dir}/a.test.js:1:1'",
        "  failureType: 'subtestsFailed'",
        "  error: '1 subtest failed'",
        "  ...",
      ],
    }
  }
}

pub data Step { chatter: Chatter, mistake: Mistake, build: Build }

pub fn log_of(steps: [Step]) -> List<Text> {
  var log = List<Text>()
  for step in steps {
    for line in step.chatter.log.lines() { log.push(line) }
    log.append(step.mistake.sample(step.build).log)
  }

  log
}

// One mistake of each tool, with each kind of chatter here and there.
pub fn steps_of_every_tool() -> List<Step> {
  Tool.all.map(tool => Step {
    chatter: Chatter.all[Int(tool) % Chatter.all.size],
    mistake: Mistake { tool, folder: :net, word: :alpha },
    build: first_build,
  })
}
