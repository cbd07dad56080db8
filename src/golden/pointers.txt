3 distinct errors in 3 builds, from 3 reports

example.com/m/net/a_test.go: 3 builds
  first: 2027-01-04 09:00 UTC  core #11 failed  (report 1)
  last:  2027-01-04 11:00 UTC  core #13 failed  (report 3)
    FAIL: TestA
    a_test.go: got {<address>}, want nil

example.com/m/net/a_test.go: 2 builds
  first: 2027-01-04 09:00 UTC  core #11 failed  (report 1)
  last:  2027-01-04 10:00 UTC  core #12 failed  (report 2)
    FAIL: TestSum
    a_test.go: got 0xcbf29ce484222325, want 0xdeadbeef

example.com/m/net/a_test.go: 1 build
  first: 2027-01-04 11:00 UTC  core #13 failed  (report 3)
  last:  2027-01-04 11:00 UTC  core #13 failed  (report 3)
    FAIL: TestSum
    a_test.go: got 0xaf63dc4c8601ec8c, want 0xdeadbeef
