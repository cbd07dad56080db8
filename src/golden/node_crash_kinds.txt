2 distinct errors in 1 build, from 1 report

a.test.js: 1 build
  first: 2027-01-04 09:00 UTC  core #1 failed  (report 1)
  last:  2027-01-04 09:00 UTC  core #1 failed  (report 1)
    Error: Cannot find module './gone.js'
    Require stack:
    - a.test.js
    at Object.<anonymous> (a.test.js)

c.test.js: 1 build
  first: 2027-01-04 09:00 UTC  core #1 failed  (report 1)
  last:  2027-01-04 09:00 UTC  core #1 failed  (report 1)
    not ok - c.test.js
    test failed
