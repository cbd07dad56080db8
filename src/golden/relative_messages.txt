3 distinct errors in 2 builds, from 2 reports

(no source file): 2 builds
  first: 2027-01-04 09:00 UTC  core #811 failed  (report 1)
  last:  2027-01-05 09:00 UTC  core #812 failed  (report 2)
    cc1: fatal error: src/gone.c: No such file or directory

(no source file): 2 builds
  first: 2027-01-04 09:00 UTC  core #811 failed  (report 1)
  last:  2027-01-05 09:00 UTC  core #812 failed  (report 2)
    ld: cannot find <build>/obj/a.o: No such file or directory

tools/pack.py: 2 builds
  first: 2027-01-04 09:00 UTC  core #811 failed  (report 1)
  last:  2027-01-05 09:00 UTC  core #812 failed  (report 2)
    Traceback (most recent call last):
    File "tools/pack.py", line N, in main
    load(name)
    RuntimeError: job-runner cannot read <build>/conf/a.yaml
