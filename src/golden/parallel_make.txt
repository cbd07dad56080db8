4 distinct errors in 3 builds, from 3 reports

?/util.c: 2 builds
  first: 2027-01-04 09:00 UTC  core #11 failed  (report 1)
  last:  2027-01-04 10:00 UTC  core #12 failed  (report 2)
    error: 'port' undeclared

net/abs.c: 1 build
  first: 2027-01-04 09:00 UTC  core #11 failed  (report 1)
  last:  2027-01-04 09:00 UTC  core #11 failed  (report 1)
    error: 'size' undeclared

db/row.c: 1 build
  first: 2027-01-04 09:00 UTC  core #11 failed  (report 1)
  last:  2027-01-04 09:00 UTC  core #11 failed  (report 1)
    error: 'host' undeclared

net/tls/util.c: 1 build
  first: 2027-01-04 11:00 UTC  core #13 failed  (report 3)
  last:  2027-01-04 11:00 UTC  core #13 failed  (report 3)
    error: 'port' undeclared
