3 distinct errors in 3 builds, from 3 reports

net/cache.go: 2 builds
  first: 2027-01-04 09:00 UTC  core #11 failed  (report 1)
  last:  2027-01-04 11:00 UTC  core #13 failed  (report 3)
    fatal error: concurrent map writes
    example.com/m/net.Put
    net/cache.go

db/cache.go: 1 build
  first: 2027-01-04 10:00 UTC  core #12 failed  (report 2)
  last:  2027-01-04 10:00 UTC  core #12 failed  (report 2)
    fatal error: concurrent map writes
    example.com/m/db.Put
    db/cache.go

ui/a.c: 1 build
  first: 2027-01-04 10:00 UTC  core #12 failed  (report 2)
  last:  2027-01-04 10:00 UTC  core #12 failed  (report 2)
    fatal error: x.h: No such file or directory
