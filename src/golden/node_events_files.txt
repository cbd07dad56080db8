3 distinct errors in 1 build, from 1 report

(no source file): 1 build
  first: 2027-01-04 09:00 UTC  core #1 failed  (report 1)
  last:  2027-01-04 09:00 UTC  core #1 failed  (report 1)
    Error: listen EADDRINUSE: address already in use :::3000

(no source file): 1 build
  first: 2027-01-04 09:00 UTC  core #1 failed  (report 1)
  last:  2027-01-04 09:00 UTC  core #1 failed  (report 1)
    Error: spawn redis-server ENOENT

c.test.js: 1 build
  first: 2027-01-04 09:00 UTC  core #1 failed  (report 1)
  last:  2027-01-04 09:00 UTC  core #1 failed  (report 1)
    not ok - serves
    listen EADDRINUSE: address already in use :::3000
