2 distinct errors in 3 builds, from 3 reports

src/a.c: 3 builds
  first: 2027-01-04 09:00 UTC  core #811 failed  (report 1)
  last:  2027-01-06 09:00 UTC  core #813 failed  (report 3)
    error: 'port' undeclared

srv/bots/ann/src/a.c: 1 build
  first: 2027-01-06 09:00 UTC  core #813 failed  (report 3)
  last:  2027-01-06 09:00 UTC  core #813 failed  (report 3)
    error: 'port' undeclared
