2 distinct errors in 3 builds, from 3 reports

app/JobTest.java: 2 builds
  first: 2027-01-04 01:00 UTC  core #11 failed  (report 1)
  last:  2027-01-04 02:00 UTC  core #12 failed  (report 2)
    java.lang.AssertionError: expected:<app.Job@<address>> but was:<null>
    at app.JobTest.runs(JobTest.java)

app/JobTest.java: 1 build
  first: 2027-01-04 03:00 UTC  core #13 failed  (report 3)
  last:  2027-01-04 03:00 UTC  core #13 failed  (report 3)
    java.lang.AssertionError: no react@18 for ann@decade.example
    at app.JobTest.runs(JobTest.java)
