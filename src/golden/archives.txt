2 distinct errors in 3 builds, from 4 reports

src/a.c: 3 builds
  first: 2027-01-04 09:00 UTC  nightly failed  (report 4)
  last:  2027-01-06 09:00 UTC  nightly failed  (report 3)
    error: 'port' undeclared

src/b.c: 1 build
  first: 2027-01-06 09:00 UTC  nightly failed  (report 3)
  last:  2027-01-06 09:00 UTC  nightly failed  (report 3)
    error: 'port' undeclared
