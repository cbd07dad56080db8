7 distinct errors in 6 builds, from 6 reports
Since 2027-01-06 09:00 UTC: 2 recent builds, 4 earlier

Continuing errors: 3

src/b.c: 3 builds, 2 recent
  first: 2027-01-05 09:00 UTC  core #13 failed  (report 3)
  last:  2027-01-06 10:00 UTC  core #16 failed  (report 6)
    error: 'port' undeclared

src/a.c: 4 builds, 1 recent
  first: 2027-01-04 09:00 UTC  core #11 failed  (report 1)
  last:  2027-01-06 09:00 UTC  core #15 failed  (report 5)
    error: 'port' undeclared

src/f.c: 2 builds, 1 recent
  first: 2027-01-05 09:00 UTC  core #13 failed  (report 3)
  last:  2027-01-06 09:00 UTC  core #15 failed  (report 5)
    error: 'port' undeclared

Errors not seen since: 4

src/g.c: 1 build, 0 recent
  first: 2027-01-06 08:59 UTC  core #14 failed  (report 4)
  last:  2027-01-06 08:59 UTC  core #14 failed  (report 4)
    error: 'port' undeclared

src/e.c: 1 build, 0 recent
  first: 2027-01-05 09:00 UTC  core #13 failed  (report 3)
  last:  2027-01-05 09:00 UTC  core #13 failed  (report 3)
    error: 'port' undeclared

src/c.c: 2 builds, 0 recent
  first: 2027-01-04 09:00 UTC  core #11 failed  (report 1)
  last:  2027-01-04 10:00 UTC  core #12 failed  (report 2)
    error: 'port' undeclared

src/d.c: 1 build, 0 recent
  first: 2027-01-04 09:00 UTC  core #11 failed  (report 1)
  last:  2027-01-04 09:00 UTC  core #11 failed  (report 1)
    error: 'port' undeclared
