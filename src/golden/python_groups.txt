2 distinct errors in 2 builds, from 2 reports

db/a.py: 2 builds
  first: 2027-01-04 09:00 UTC  core #11 failed  (report 1)
  last:  2027-01-04 10:00 UTC  core #12 failed  (report 2)
    Traceback (most recent call last):
    File "db/a.py", line N, in f
    raise ValueError("x")
    ValueError: x

net/a.py: 1 build
  first: 2027-01-04 09:00 UTC  core #11 failed  (report 1)
  last:  2027-01-04 09:00 UTC  core #11 failed  (report 1)
    Traceback (most recent call last):
    File "net/a.py", line N, in f
    raise ValueError("x")
    ValueError: x
