1 distinct error in 1 build, from 1 report
Since (no date): 1 recent build, 0 earlier

New errors: 1

src/a.c: 1 build, 1 recent
  first: (no date)  core #11 failed  (report 1)
  last:  (no date)  core #11 failed  (report 1)
    error: 'port' undeclared
