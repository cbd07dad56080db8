3 distinct errors in 6 builds, from 6 reports
Since 2027-01-06 00:00 UTC: 2 recent builds, 4 earlier

New errors: 1

src/fresh.c: 1 build, 1 recent
  first: 2027-01-06 09:00 UTC  core #15 failed  (report 5)
  last:  2027-01-06 09:00 UTC  core #15 failed  (report 5)
    error: 'port' undeclared

Continuing errors: 1

src/flaky.c: 2 builds, 1 recent
  first: 2027-01-04 09:00 UTC  core #11 failed  (report 1)
  last:  2027-01-06 09:00 UTC  core #15 failed  (report 5)
    error: 'port' undeclared

Recent reports with no recognizable error: 1
  2027-01-06 10:00 UTC  core #16 failed  (report 6)

Errors not seen since: 1

src/old.c: 3 builds, 0 recent
  first: 2027-01-04 09:00 UTC  core #11 failed  (report 1)
  last:  2027-01-05 09:00 UTC  core #13 failed  (report 3)
    error: 'port' undeclared

Earlier reports with no recognizable error: 1
  2027-01-05 11:00 UTC  core #14 failed  (report 4)
