5 distinct errors in 4 builds, from 4 reports

net/a.c: 1 build
  first: 2027-01-04 09:00 UTC  core #11 failed  (report 1)
  last:  2027-01-04 09:00 UTC  core #11 failed  (report 1)
    error: '__builtin___memcpy_chk' forming offset [4, 7] is out of the bounds [0, 4] [-Werror=array-bounds]
    | return __builtin___memcpy_chk (__dest, __src, __len,

/usr/include/zconf.h: 1 build
  first: 2027-01-04 09:00 UTC  core #11 failed  (report 1)
  last:  2027-01-04 09:00 UTC  core #11 failed  (report 1)
    error: unknown type name 'uLong'

db/a.c: 1 build
  first: 2027-01-04 10:00 UTC  core #12 failed  (report 2)
  last:  2027-01-04 10:00 UTC  core #12 failed  (report 2)
    error: '__builtin___memcpy_chk' forming offset [4, 7] is out of the bounds [0, 4] [-Werror=array-bounds]
    | return __builtin___memcpy_chk (__dest, __src, __len,

net/b.cc: 1 build
  first: 2027-01-04 11:00 UTC  core #13 failed  (report 3)
  last:  2027-01-04 11:00 UTC  core #13 failed  (report 3)
    error: call to non-'constexpr' function 'void std::__throw_out_of_range_fmt(const char*, ...)'

db/b.cc: 1 build
  first: 2027-01-04 12:00 UTC  core #14 failed  (report 4)
  last:  2027-01-04 12:00 UTC  core #14 failed  (report 4)
    error: call to non-'constexpr' function 'void std::__throw_out_of_range_fmt(const char*, ...)'
