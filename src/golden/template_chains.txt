4 distinct errors in 1 build, from 1 report

lib/order.h: 1 build
  first: 2027-01-04 01:00 UTC  core #11 failed  (report 1)
  last:  2027-01-04 01:00 UTC  core #11 failed  (report 1)
    error: no match for 'operator-'

lib/order.h: 1 build
  first: 2027-01-04 01:00 UTC  core #11 failed  (report 1)
  last:  2027-01-04 01:00 UTC  core #11 failed  (report 1)
    error: no match for 'operator+'

lib/box.h: 1 build
  first: 2027-01-04 01:00 UTC  core #11 failed  (report 1)
  last:  2027-01-04 01:00 UTC  core #11 failed  (report 1)
    error: request for member 'size' in 't'

/usr/include/stdio.h: 1 build
  first: 2027-01-04 01:00 UTC  core #11 failed  (report 1)
  last:  2027-01-04 01:00 UTC  core #11 failed  (report 1)
    error: 'size_t' does not name a type
