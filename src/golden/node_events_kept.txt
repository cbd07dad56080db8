1 distinct error in 2 builds, from 2 reports

a.test.js: 1 build
  first: 2027-01-04 09:00 UTC  core #1 failed  (report 1)
  last:  2027-01-04 09:00 UTC  core #1 failed  (report 1)
    not ok - a.test.js
    test failed

Reports with no recognizable error: 1
  2027-01-05 09:00 UTC  core #2 failed  (report 2)
