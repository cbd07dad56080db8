5 distinct errors in 5 builds, from 5 reports

example.com/m/net/a.go: 2 builds
  first: 2027-01-04 09:00 UTC  core #11 failed  (report 1)
  last:  2027-01-04 11:00 UTC  core #13 failed  (report 3)
    undefined: port

example.com/m/db/a.go: 1 build
  first: 2027-01-04 10:00 UTC  core #12 failed  (report 2)
  last:  2027-01-04 10:00 UTC  core #12 failed  (report 2)
    undefined: port

ui/a.go: 1 build
  first: 2027-01-04 12:00 UTC  core #14 failed  (report 4)
  last:  2027-01-04 12:00 UTC  core #14 failed  (report 4)
    undefined: port

gen.go: 1 build
  first: 2027-01-04 12:00 UTC  core #14 failed  (report 4)
  last:  2027-01-04 12:00 UTC  core #14 failed  (report 4)
    undefined: port

log/a.go: 1 build
  first: 2027-01-04 13:00 UTC  core #15 failed  (report 5)
  last:  2027-01-04 13:00 UTC  core #15 failed  (report 5)
    undefined: port
