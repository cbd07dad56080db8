From bot@ci.example Mon Jan  4 09:00:00 2027
From: bot@ci.example
Subject: core #11 failed
Date: Mon, 04 Jan 2027 09:00:00 +0000

In file included from /usr/include/string.h:535,
                 from net/a.c:1:
In function 'memcpy',
    inlined from 'f' at net/a.c:3:25:
/usr/include/x86_64-linux-gnu/bits/string_fortified.h:29:10: error: '__builtin___memcpy_chk' forming offset [4, 7] is out of the bounds [0, 4] [-Werror=array-bounds]
   29 |   return __builtin___memcpy_chk (__dest, __src, __len,
      |          ^~~~~~~~~~~~~~~~~~~~~~~~~~~~~~~~~~~~~~~~~~~~~
cc1: all warnings being treated as errors
In file included from ui/c.c:1:
/usr/include/zconf.h:9:1: error: unknown type name 'uLong'

From bot@ci.example Mon Jan  4 10:00:00 2027
From: bot@ci.example
Subject: core #12 failed
Date: Mon, 04 Jan 2027 10:00:00 +0000

In file included from /usr/include/string.h:535,
                 from db/a.c:1:
In function 'memcpy',
    inlined from 'f' at db/a.c:3:25:
/usr/include/x86_64-linux-gnu/bits/string_fortified.h:29:10: error: '__builtin___memcpy_chk' forming offset [4, 7] is out of the bounds [0, 4] [-Werror=array-bounds]
   29 |   return __builtin___memcpy_chk (__dest, __src, __len,
      |          ^~~~~~~~~~~~~~~~~~~~~~~~~~~~~~~~~~~~~~~~~~~~~
cc1: all warnings being treated as errors

From bot@ci.example Mon Jan  4 11:00:00 2027
From: bot@ci.example
Subject: core #13 failed
Date: Mon, 04 Jan 2027 11:00:00 +0000

In file included from net/b.cc:1:
net/b.cc:3:23:   in 'constexpr' expansion of 'a.std::array<int, 2>::at(5)'
/usr/include/c++/12/array:238:43: error: call to non-'constexpr' function 'void std::__throw_out_of_range_fmt(const char*, ...)'

From bot@ci.example Mon Jan  4 12:00:00 2027
From: bot@ci.example
Subject: core #14 failed
Date: Mon, 04 Jan 2027 12:00:00 +0000

In file included from db/b.cc:1:
db/b.cc:3:23:   in 'constexpr' expansion of 'a.std::array<int, 2>::at(5)'
/usr/include/c++/12/array:238:43: error: call to non-'constexpr' function 'void std::__throw_out_of_range_fmt(const char*, ...)'

