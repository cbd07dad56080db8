3 distinct errors in 5 builds, from 6 reports
Since 2027-01-05 00:00 UTC: 4 recent builds, 1 earlier

New errors: 2

b.c: 1 build, 1 recent
  first: 2027-01-05 09:00 UTC  Nightly build: 2 tests failed  (report 2)
  last:  2027-01-05 09:00 UTC  Nightly build: 2 tests failed  (report 2)
    error: y

c.c: 1 build, 1 recent
  first: 2027-01-05 12:00 UTC  [nightly] build 12 failed  (report 5)
  last:  2027-01-05 12:00 UTC  [nightly] build 12 failed  (report 5)
    error: z

Continuing errors: 1

a.c: 4 builds, 3 recent
  first: 2027-01-04 09:00 UTC  Nightly build: 2 tests failed  (report 1)
  last:  2027-01-05 11:00 UTC  Nightly build (64 bit) failed  (report 4)
    error: x
