4 distinct errors in 2 builds, from 2 reports

src/a.c: 2 builds
  first: 2027-01-04 09:00 UTC  core #811 failed  (report 1)
  last:  2027-01-05 09:00 UTC  core #812 failed  (report 2)
    error: 'port' undeclared

out/gen.c: 1 build
  first: 2027-01-04 09:00 UTC  core #811 failed  (report 1)
  last:  2027-01-04 09:00 UTC  core #811 failed  (report 1)
    error: 'port' undeclared

lib/out/linux/src/a.c: 1 build
  first: 2027-01-05 09:00 UTC  core #812 failed  (report 2)
  last:  2027-01-05 09:00 UTC  core #812 failed  (report 2)
    error: 'port' undeclared

/srv/out/linux/src/a.c: 1 build
  first: 2027-01-05 09:00 UTC  core #812 failed  (report 2)
  last:  2027-01-05 09:00 UTC  core #812 failed  (report 2)
    error: 'port' undeclared
