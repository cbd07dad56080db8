3 distinct errors in 2 builds, from 2 reports

app/ATest.java: 2 builds
  first: 2027-01-04 01:00 UTC  core #11 failed  (report 1)
  last:  2027-01-04 02:00 UTC  core #12 failed  (report 2)
    java.lang.AssertionError:
    Expected: is <2>
    but: was <1>
    at app.ATest.runs(ATest.java)

net/util.c: 1 build
  first: 2027-01-04 01:00 UTC  core #11 failed  (report 1)
  last:  2027-01-04 01:00 UTC  core #11 failed  (report 1)
    error: 'port' undeclared

app/BTest.java: 1 build
  first: 2027-01-04 02:00 UTC  core #12 failed  (report 2)
  last:  2027-01-04 02:00 UTC  core #12 failed  (report 2)
    java.lang.AssertionError:
    Expected: is <2>
    but: was <1>
    at app.BTest.runs(BTest.java)
