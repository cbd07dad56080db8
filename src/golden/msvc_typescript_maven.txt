4 distinct errors in 2 builds, from 2 reports

net/conf.cpp: 2 builds
  first: 2027-01-04 09:00 UTC  core #11 failed  (report 1)
  last:  2027-01-05 09:00 UTC  core #12 failed  (report 2)
    error C2065: 'port': undeclared identifier [<build>/core.vcxproj]

web/conf.ts: 2 builds
  first: 2027-01-04 09:00 UTC  core #11 failed  (report 1)
  last:  2027-01-05 09:00 UTC  core #12 failed  (report 2)
    error TS2304: Cannot find name 'port'.

src/Conf.java: 2 builds
  first: 2027-01-04 09:00 UTC  core #11 failed  (report 1)
  last:  2027-01-05 09:00 UTC  core #12 failed  (report 2)
    cannot find symbol
    symbol: variable port

db/conf.cpp: 1 build
  first: 2027-01-05 09:00 UTC  core #12 failed  (report 2)
  last:  2027-01-05 09:00 UTC  core #12 failed  (report 2)
    error C2065: 'port': undeclared identifier [<build>/core.vcxproj]
