3 distinct errors in 4 builds, from 4 reports

src/a.c: 2 builds
  first: 2027-01-05 10:00 UTC  core #3 failed  (report 3)
  last:  2027-01-05 11:00 UTC  core #4 failed  (report 4)
    error: cannot open 'src/a.h'

t_test.cc: 1 build
  first: 2027-01-04 09:00 UTC  core #1 failed  (report 1)
  last:  2027-01-04 09:00 UTC  core #1 failed  (report 1)
    Failure
    <build>/. failed on src/a.c

t_test.cc: 1 build
  first: 2027-01-05 09:00 UTC  core #2 failed  (report 2)
  last:  2027-01-05 09:00 UTC  core #2 failed  (report 2)
    Failure
    <build>/. timed out on lib/a.c
