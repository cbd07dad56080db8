1 distinct error in 3 builds, from 3 reports
Since 2027-01-05 10:00 UTC: 2 recent builds, 1 earlier

Continuing errors: 1

src/a.c: 2 builds, 1 recent
  first: 2027-01-04 09:00 UTC  core #11 failed  (report 1)
  last:  2027-01-07 09:00 UTC  core #12 failed  (report 2)
    error: 'port' undeclared

Recent reports with no recognizable error: 1
  2027-01-07 10:00 UTC  core #13 failed  (report 3)
