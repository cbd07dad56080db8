2 distinct errors in 4 builds, from 5 reports
Since 2027-01-06 09:30 UTC: 3 recent builds, 1 earlier

New errors: 1

src/b.c: 1 build, 1 recent
  first: 2027-01-06 09:30 UTC  core #12 failed  (report 3)
  last:  2027-01-06 09:30 UTC  core #12 failed  (report 3)
    error: 'port' undeclared

Continuing errors: 1

src/a.c: 2 builds, 1 recent
  first: 2027-01-06 09:29 UTC  core #11 failed  (report 2)
  last:  2027-01-07 09:30 UTC  core #14 failed  (report 1)
    error: 'port' undeclared

Recent reports with no recognizable error: 1
  2027-01-06 12:00 UTC  core #13 failed  (report 5)

Reports that were only partly read: 1
  2027-01-06 12:00 UTC  core #13 failed  (report 5)
    the attachment log.gz isn't text
