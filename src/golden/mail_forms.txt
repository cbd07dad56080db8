1 distinct error in 4 builds, from 4 reports

src/q.cc: 4 builds
  first: 2027-01-04 09:00 UTC  core #11 failed  (report 1)
  last:  2027-01-07 09:00 UTC  core #14 failed  (report 4)
    error: 'port' was not declared in this scope
    | if (n < port && ok) n = 0;
