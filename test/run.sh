#!/bin/sh
# Tests the output and exit codes of the built program, $PROGRAM. It runs in an empty folder.
set -eu

for build in 1 2; do
  printf 'From bot@example.com Mon Jan  4 09:0%s:00 2027\n' "$build"
  printf 'Subject: core #%s failed\n\n' "$build"
  printf '/ci/builds/%s/src/a.c:%s:1: error: oops\n\n' "$build" "$build"
done > archive

cat > expected <<'END'
1 distinct error in 2 builds, from 2 reports

src/a.c: 2 builds
  first: 2027-01-04 09:01 UTC  core #1 failed  (report 1)
  last:  2027-01-04 09:02 UTC  core #2 failed  (report 2)
    error: oops
END

"$PROGRAM" archive > out
diff expected out
cat archive | "$PROGRAM" > out
diff expected out

code=0
"$PROGRAM" missing 2> err || code=$?
test "$code" = 2
grep -q 'no such file or folder' err

code=0
"$PROGRAM" --since '2027-01-04 09:01' --fail-on-new archive > out || code=$?
test "$code" = 4
grep -qx 'src/a.c: 2 builds, 2 recent' out

# Lost output outranks a new error.
if [ -w /dev/full ]; then
  code=0
  "$PROGRAM" --since 1h --fail-on-new archive > /dev/full 2> err || code=$?
  test "$code" = 3
fi

"$PROGRAM" --help > help
grep -q -- --build-dir help
grep -q '^DIR may be .* relative' help
grep -q -- '^  --since WHEN' help
grep -q -- '^  --fail-on-new' help
grep -q -- '^Example: .*--since .*--fail-on-new' help
