1 distinct error in 2 builds, from 2 reports
Since 2027-01-05 00:00 UTC: 1 recent build, 1 earlier

Continuing errors: 1

src/util.c: 2 builds, 1 recent
  first: 2027-01-04 09:00 UTC  core #811 failed  (report 1)
  last:  2027-01-05 09:00 UTC  core #812 failed  (report 2)
    error: 'port' undeclared
