#!/bin/sh
# Runs the built program on a very bad week, and on logs whose shapes could make a parser slow.
set -eu

# 10,000 reports of 200 lines. Each has an error that all share, and one of 50 others.
awk 'BEGIN {
  for (build = 1; build <= 10000; build++) {
    printf "From bot@example.com Mon Jan  4 09:00:00 2027\nSubject: core #%d failed\n\n", build
    for (step = 1; step <= 200; step++) printf "[09:00:01] cc -Werror -c src/part%d.c\n", step
    printf "/ci/builds/%d/src/a.c:%d:1: error: oops\n", build, build
    printf "/tmp/tmp.%d/dir%d/a.c:%d:1: error: oops\n\n", build, build % 50, build
  }
}' > week
timeout 60 "$PROGRAM" week > out
test "$(head -n 1 out)" = '51 distinct errors in 10,000 builds, from 10,000 reports'
grep -qx 'src/a.c: 10,000 builds' out
test "$(grep -cx 'dir[0-9]*/a.c: 200 builds' out)" = 50

# The same week gives the same digest if its bots print relative paths.
sed 's|^/ci/builds/|job-|; s|^/tmp/tmp\.|./out/|' week > relative_week
timeout 60 "$PROGRAM" --build-dir 'job-*' --build-dir 'out/*' relative_week | diff out -

# 40,000 builds, a minute apart. Each has an error that all share, one that only its pair has, and
# a second report with no error.
awk 'BEGIN {
  for (build = 0; build < 40000; build++) {
    date = sprintf("Jan %2d %02d:%02d:00 2027", 1 + build / 1440, build / 60 % 24, build % 60)
    head = sprintf("From bot@example.com Mon %s\nSubject: core #%d failed\n", date, build)
    printf "%s\na.c:1: error: oops\npair%d.c:1: error: oops\n\n", head, build / 2
    printf "%s\nThe agent went offline.\n\n", head
  }
}' > month
timeout 60 "$PROGRAM" --since 7d month > out
grep -E '^[A-Z]|^a\.c' out > headings
diff - headings <<'END'
Since 2027-01-21 18:39 UTC: 10,081 recent builds, 29,919 earlier
New errors: 5040
Continuing errors: 2
a.c: 40,000 builds, 10,081 recent
Recent reports with no recognizable error: 10081
Errors not seen since: 14959
Earlier reports with no recognizable error: 29919
END

# Checks that a report of a start, 200,000 copies of a piece and an end has so many errors. Any
# further arguments are options.
expect_errors() {
  awk -v start="$2" -v piece="$3" -v end="$4" 'BEGIN {
    printf "From bot@example.com Mon Jan  4 09:00:00 2027\n\n%s", start
    for (i = 0; i < 200000; i++) printf "%s", piece
    print end
  }' > report
  count=$1 piece=$3
  shift 4
  timeout 20 "$PROGRAM" "$@" report > out || { echo "failed or too slow: $piece"; exit 1; }
  head -n 1 out | grep -q "^$count distinct" || { echo "$piece: $(head -n 1 out)"; exit 1; }
}

expect_errors 1 'a.c:1: error: ' '12:' ''
expect_errors 1 'a.c:1: error: ' '"/ci/build-1/a.c:1 ' ''
expect_errors 1 'a.c:1: error: b.c' ':[1](2):3' ''
expect_errors 1 '' '/dir' '/a.c:1: error: x'
expect_errors 1 '' '/build-1/C:' '/a.c:1: error: x'
expect_errors 0 '' 'x y: error: Error .go: ' ''
expect_errors 1 '' '--- FAIL: TestA (0s)\n' 'FAIL\tg\t0s'
expect_errors 0 '' '  Traceback (most recent call last):\n' ''
expect_errors 0 '' '  File "a.py", line 1\n' ''
expect_errors 0 '' '__ test_a __\n' ''
expect_errors 0 '' 'not ok 1 - a\n  ---\n' ''
expect_errors 1 'not ok 1 - a\n  ---\n  error: |-\n' '    not ok 1 - a\n' ''
expect_errors 0 '' '/a.js:1\nf(;\n^\n\n' ''
expect_errors 0 '' '/usr/lib/t.h: In instantiation of f:\n' ''
expect_errors 1 '/usr/lib/t.h: In instantiation of f:\n' '/usr/lib/t.h:1:1: error: x\n' ''
expect_errors 0 '' '/a.js:1\nf(;\n^\n\nSyntaxError: x\n' ''
expect_errors 1 '' 'TypeError: x\n' '    at f (a.js:1:1)'
expect_errors 1 'TypeError: x\n' 'an Error\n' '    at f (a.js:1:1)'
expect_errors 1 'a.BException\n\tat a.B.f(B.java:1)\n' 'Caused by: x\n' 'y\n\tat a.B.f(B.java:1)'
expect_errors 1 'a.c:1: error: ' 'A@' ''
expect_errors 0 '' '\033]8;;\033(B' ''
expect_errors 1 'a.c:1: error: x/' 'a.b:1' ''
expect_errors 1 'a.c:1: error: ' '$$Lambda1.' ''
expect_errors 1 'TypeError: x\n    at f (a.vue' ':1' ')'
expect_errors 1 'TypeError: x\n    at f ' '(/x y/build-1/' 'a.js:1:1)'
expect_errors 1 'TypeError: x\n' '    at x {\n' ''
expect_errors 1 '' 'panic: x\ny\n' ''
expect_errors 1 '' 'error: x\n\n' ''
expect_errors 1 '' "thread 't' panicked at 'x\\n" ''
expect_errors 1 '' "thread 't' panicked at /rustc/a.rs:1:1:\\nx\\n" ''
expect_errors 0 '' '=== RUN   TestA\nx\n' ''
expect_errors 0 '' 'a.o: in function `f: warning: x\n' ''
expect_errors 1 '' 'make[1]: Entering directory /a\na.c:1: error: x\n' ''
expect_errors 1 '' "  inlined from 'f' at a.c:1:1,\\n" '/usr/lib/t.h:1:1: error: x'
expect_errors 1 '' 'a.cc:1:1:   in constexpr expansion of f\n/usr/lib/t.h:1:1: error: x\n' ''
expect_errors 1 '' '# g/net\n# [g/net]\n./a.go:1:1: x\n' ''
expect_errors 0 '' 'fatal error: x\ny\n' ''
expect_errors 0 '' 'fatal error: x\n\nruntime stack:\nf()\n\t/a.go:1\n' ''
expect_errors 1 '' '---- t stdout ----\nError: x\n' ''
expect_errors 1 '---- t stdout ----\n' 'Error: x\n' ''
expect_errors 1 '' '[ RUN      ] A.B\nunknown file: Failure\nx\n' '[  FAILED  ] A.B'
expect_errors 0 '' '  | Traceback (most recent call last):\n' ''
expect_errors 1 '' '  | Traceback (most recent call last):\n  |   File "a.py", line 1\n  | E\n' ''
expect_errors 0 '' '  + Exception Group Traceback (most recent call last):\n  | E\n  +-+-\nx\n' ''
expect_errors 1 'a.c:1: error: ' '0xc000012345 0x' ''
expect_errors 1 '' 'job-1/' 'a.c:1: error: x' --build-dir 'job-*'
expect_errors 1 'a.c:1: error: ' 'job-1/' 'a.c' --build-dir 'job-*'
expect_errors 1 'a.c:1: error: ' 'job-1/@' 'a.c' --build-dir 'job-*'
expect_errors 1 'a.c:1: error: ' '"job-1/a.c:1 ' '' --build-dir 'job-*'
expect_errors 1 'TypeError: x\n' 'job-1/x ' 'y/a.js\n    at f (a.js:1:1)' --build-dir 'job-*'
expect_errors 1 'TypeError: x\n    at f ' '(job-1 x/' 'a.js:1:1)' --build-dir 'job-*'
expect_errors 1 'TypeError: x\n    at f (' 'job-1/eval at g (' 'x/a.js:1:1)' --build-dir 'job-*'
file_failed='not ok 1 - a.js\n  ---\n  exitCode: 1\n  error: "test failed"\n'
expect_errors 1 '' "# Error: x\\n#     at f (a.js:1:1)\\n$file_failed" ''
expect_errors 1 '' '# Error: x\n#     at f (a.js:1:1)\n' "$file_failed"
expect_errors 1 '' '# /a.js:1\n# SyntaxError: x\n' "$file_failed"
expect_errors 1 '# Error: x\n#     at f (a.js:1:1)\n' \
  "# Emitted 'error' event at:\\n#     at g (b.js:1:1)\\n" "$file_failed"
expect_errors 1 '' '# /a.js:1\n# f()\n# ^\n# Error: x\n#     at f (a.js:1:1)\n# y\n' \
  "# Node.js v22\\n$file_failed"
expect_errors 1 '# ' '\\\\t ' "x\\n$file_failed"
expect_errors 1 'a.c:1: error: ' '{closure@[block@' ''
expect_errors 1 'a.c:1: error: x\n1 | ' '{closure@job-1/a.rs:1:1: 1:2}' '' --build-dir 'job-*'
expect_errors 1 '' '#8 0.4 a.c:1: error: x\n------\n > [1/1] RUN x:\n0.4 a.c:1: error: x\n------\n' ''
expect_errors 1 '' "---- a.rs - f (line 1) stdout ----\\nthread 't' panicked at doctest_bundle_2024.rs:1:1:\\nx\\n" ''
expect_errors 1 'a.cc:1: Failure\n/srv/a' ' b/..' '/a.c' --build-dir '/srv/*'
