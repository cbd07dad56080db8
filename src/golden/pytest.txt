2 distinct errors in 3 builds, from 3 reports

net/test_conf.py: 2 builds
  first: 2027-01-04 09:00 UTC  core #11 failed  (report 1)
  last:  2027-01-05 09:00 UTC  core #12 failed  (report 2)
    test_port
    >       assert port() == 80
    E       assert 8080 == 80

db/test_conf.py: 1 build
  first: 2027-01-06 09:00 UTC  core #13 failed  (report 3)
  last:  2027-01-06 09:00 UTC  core #13 failed  (report 3)
    test_port
    >       assert port() == 80
    E       assert 8080 == 80
