3 distinct errors in 2 builds, from 2 reports

(no source file): 2 builds
  first: 2027-01-04 09:00 UTC  core #11 failed  (report 1)
  last:  2027-01-04 10:00 UTC  core #12 failed  (report 2)
    FAIL: parses
    Error: ParseIntError { kind: InvalidDigit }

src/net.rs: 2 builds
  first: 2027-01-04 09:00 UTC  core #11 failed  (report 1)
  last:  2027-01-04 10:00 UTC  core #12 failed  (report 2)
    FAIL: refuses
    note: test did not panic as expected at src/net.rs

src/lib.rs: 2 builds
  first: 2027-01-04 09:00 UTC  core #11 failed  (report 1)
  last:  2027-01-04 10:00 UTC  core #12 failed  (report 2)
    thread 'adds' panicked:
    sum is wrong
