2 distinct errors in 4 builds, from 4 reports

src/util.c: 4 builds
  first: 2027-01-04 09:00 UTC  core #811 failed  (report 1)
  last:  2027-01-07 09:00 UTC  core #814 failed  (report 4)
    error: 'port' undeclared

lib/util.c: 1 build
  first: 2027-01-05 09:00 UTC  core #812 failed  (report 2)
  last:  2027-01-05 09:00 UTC  core #812 failed  (report 2)
    error: 'port' undeclared
