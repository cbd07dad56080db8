2 distinct errors in 3 builds, from 3 reports

net/a.js: 2 builds
  first: 2027-01-04 01:00 UTC  core #11 failed  (report 1)
  last:  2027-01-04 02:00 UTC  core #12 failed  (report 2)
    AssertionError [ERR_ASSERTION]: Expected values to be strictly equal:
    1 !== 2
    at Object.<anonymous> (net/a.js)

db/b.js: 1 build
  first: 2027-01-04 03:00 UTC  core #13 failed  (report 3)
  last:  2027-01-04 03:00 UTC  core #13 failed  (report 3)
    Error: Cannot find module './gone'
    Require stack:
    - db/b.js
    at Object.<anonymous> (db/b.js)
