2 distinct errors in 3 builds, from 4 reports

src/a.c: 3 builds
  first: 2027-01-04 09:00 UTC  core failed to compile  (report 1)
  last:  2027-01-06 09:00 UTC  Failed on agent #2  (report 4)
    error: 'port' undeclared

src/b.c: 1 build
  first: 2027-01-04 09:00 UTC  core failed to compile  (report 1)
  last:  2027-01-04 09:00 UTC  core failed to compile  (report 1)
    error: 'port' undeclared
