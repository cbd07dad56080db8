2 distinct errors in 2 builds, from 2 reports
Since 2027-01-05 00:00 UTC: 1 recent build, 1 earlier

New errors: 1

db.js: 1 build, 1 recent
  first: 2027-01-05 09:00 UTC  core #2 failed  (report 2)
  last:  2027-01-05 09:00 UTC  core #2 failed  (report 2)
    Error: no pool
    at open (db.js)

Errors not seen since: 1

net.js: 1 build, 0 recent
  first: 2027-01-04 09:00 UTC  core #1 failed  (report 1)
  last:  2027-01-04 09:00 UTC  core #1 failed  (report 1)
    Error: no port
    at open (net.js)
