3 distinct errors in 4 builds, from 4 reports

net/a.test.js: 2 builds
  first: 2027-01-04 01:00 UTC  core #11 failed  (report 1)
  last:  2027-01-04 03:00 UTC  core #13 failed  (report 3)
    not ok - adds
    Expected values to be strictly equal:
    1 !== 2

db/b.test.js: 1 build
  first: 2027-01-04 02:00 UTC  core #12 failed  (report 2)
  last:  2027-01-04 02:00 UTC  core #12 failed  (report 2)
    not ok - saves
    Expected values to be strictly equal:
    3 !== 4

db/b.test.js: 1 build
  first: 2027-01-04 04:00 UTC  core #14 failed  (report 4)
  last:  2027-01-04 04:00 UTC  core #14 failed  (report 4)
    not ok - adds
    Expected values to be strictly equal:
    1 !== 2
