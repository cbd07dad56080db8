1 distinct error in 1 build, from 1 report

net/a.test.js: 1 build
  first: 2027-01-04 01:00 UTC  core #11 failed  (report 1)
  last:  2027-01-04 01:00 UTC  core #11 failed  (report 1)
    not ok - opens
    boom
