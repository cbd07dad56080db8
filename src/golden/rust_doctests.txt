3 distinct errors in 2 builds, from 2 reports
Since 2027-01-05 00:00 UTC: 1 recent build, 1 earlier

New errors: 2

src/b.rs: 1 build, 1 recent
  first: 2027-01-05 09:00 UTC  core #2 failed  (report 2)
  last:  2027-01-05 09:00 UTC  core #2 failed  (report 2)
    thread 'main' panicked:
    assertion failed: 1 > 2

src/util.rs: 1 build, 1 recent
  first: 2027-01-05 09:00 UTC  core #2 failed  (report 2)
  last:  2027-01-05 09:00 UTC  core #2 failed  (report 2)
    thread 'main' panicked:
    assertion failed: n > 0

Continuing errors: 1

src/a.rs: 2 builds, 1 recent
  first: 2027-01-04 09:00 UTC  core #1 failed  (report 1)
  last:  2027-01-05 09:00 UTC  core #2 failed  (report 2)
    thread 'main' panicked:
    assertion failed: 1 > 2
