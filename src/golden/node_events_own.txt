2 distinct errors in 3 builds, from 3 reports
Since 2027-01-05 00:00 UTC: 2 recent builds, 1 earlier

New errors: 1

db.js: 1 build, 1 recent
  first: 2027-01-05 09:00 UTC  core #2 failed  (report 2)
  last:  2027-01-05 09:00 UTC  core #2 failed  (report 2)
    Error: no pool
    at open (db.js)

Continuing errors: 1

net.js: 2 builds, 1 recent
  first: 2027-01-04 09:00 UTC  core #1 failed  (report 1)
  last:  2027-01-06 09:00 UTC  core #3 failed  (report 3)
    Error: no pool
    at open (net.js)
