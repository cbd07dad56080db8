1 distinct error in 3 builds, from 3 reports
Since 2027-01-05 00:00 UTC: 2 recent builds, 1 earlier

Continuing errors: 1

(no source file): 3 builds, 2 recent
  first: 2027-01-04 09:00 UTC  core #1 failed  (report 1)
  last:  2027-01-06 09:00 UTC  core #3 failed  (report 3)
    Error: listen EADDRINUSE: address already in use :::3000
