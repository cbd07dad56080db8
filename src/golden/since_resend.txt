3 distinct errors in 3 builds, from 5 reports
Since 2027-01-06 00:00 UTC: 2 recent builds, 1 earlier

New errors: 1

src/undated.c: 1 build, 1 recent
  first: (no date)  core #13 failed  (report 5)
  last:  (no date)  core #13 failed  (report 5)
    error: 'port' undeclared

Continuing errors: 1

src/a.c: 2 builds, 1 recent
  first: 2027-01-05 23:30 UTC  core #11 failed  (report 2)
  last:  2027-01-06 00:00 UTC  core #12 failed  (report 4)
    error: 'port' undeclared

Errors not seen since: 1

src/late.c: 1 build, 0 recent
  first: 2027-01-05 23:30 UTC  core #11 failed  (report 2)
  last:  2027-01-05 23:30 UTC  core #11 failed  (report 2)
    error: 'port' undeclared

Earlier reports with no recognizable error: 1
  2027-01-06 13:00 UTC  core #11 failed  (report 3)
