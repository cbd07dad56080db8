2 distinct errors in 3 builds, from 3 reports

t_test.cc: 2 builds
  first: 2027-01-04 09:00 UTC  core #1 failed  (report 1)
  last:  2027-01-05 10:00 UTC  core #3 failed  (report 3)
    Failure
    <tmp>/* is missing src/a.c

t_test.cc: 1 build
  first: 2027-01-05 09:00 UTC  core #2 failed  (report 2)
  last:  2027-01-05 09:00 UTC  core #2 failed  (report 2)
    Failure
    <tmp>/* has a stale src/a.c
