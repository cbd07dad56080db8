2 distinct errors in 3 builds, from 3 reports

net/a.cc: 2 builds
  first: 2027-01-04 01:00 UTC  core #11 failed  (report 1)
  last:  2027-01-04 03:00 UTC  core #13 failed  (report 3)
    error: no matching function for call to 'A::A()'
    | { return unique_ptr<_Tp>(new _Tp(std::forward<_Args>(__args)...)); }

db/b.cc: 1 build
  first: 2027-01-04 02:00 UTC  core #12 failed  (report 2)
  last:  2027-01-04 02:00 UTC  core #12 failed  (report 2)
    error: no matching function for call to 'A::A()'
    | { return unique_ptr<_Tp>(new _Tp(std::forward<_Args>(__args)...)); }
