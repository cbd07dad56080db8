3 distinct errors in 2 builds, from 2 reports

util.c: 2 builds
  first: 2027-01-04 09:00 UTC  core #11 failed  (report 1)
  last:  2027-01-05 09:00 UTC  core #12 failed  (report 2)
    obj/net/util.o: in function `start':
    util.c: undefined reference to `port'

db/row.c: 2 builds
  first: 2027-01-04 09:00 UTC  core #11 failed  (report 1)
  last:  2027-01-05 09:00 UTC  core #12 failed  (report 2)
    ld.lld: error: undefined symbol: pool
    >>> referenced by row.c (db/row.c)

util.c: 1 build
  first: 2027-01-05 09:00 UTC  core #12 failed  (report 2)
  last:  2027-01-05 09:00 UTC  core #12 failed  (report 2)
    obj/db/util.o: in function `start':
    util.c: undefined reference to `port'
