2 distinct errors in 4 builds, from 4 reports
Since 2027-01-05 00:00 UTC: 3 recent builds, 1 earlier

Continuing errors: 2

a.c: 3 builds, 2 recent
  first: 2027-01-04 09:00 UTC  core #1 failed  (report 1)
  last:  2027-01-05 11:00 UTC  core #4 failed  (report 4)
    error: x

net/util.c: 2 builds, 1 recent
  first: 2027-01-04 09:00 UTC  core #1 failed  (report 1)
  last:  2027-01-05 10:00 UTC  core #3 failed  (report 3)
    error: 'port' undeclared
    | return port;
