3 distinct errors in 2 builds, from 2 reports

(no source file): 2 builds
  first: 2027-01-04 09:00 UTC  core #11 failed  (report 1)
  last:  2027-01-04 10:00 UTC  core #12 failed  (report 2)
    FAIL: Net.Loads
    C++ exception with description "bad port" thrown in the test body.

net/a_test.cc: 1 build
  first: 2027-01-04 09:00 UTC  core #11 failed  (report 1)
  last:  2027-01-04 09:00 UTC  core #11 failed  (report 1)
    Failure
    Failed

(no source file): 1 build
  first: 2027-01-04 10:00 UTC  core #12 failed  (report 2)
  last:  2027-01-04 10:00 UTC  core #12 failed  (report 2)
    FAIL: Db.Loads
    C++ exception with description "bad port" thrown in the test body.
