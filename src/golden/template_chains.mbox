From bot@ci.example Mon Jan  4 01:00:00 2027
From: bot@ci.example
Subject: core #11 failed
Date: Mon, 04 Jan 2027 01:00:00 +0000

/usr/include/c++/12/bits/stl_algo.h: In instantiation of 'void std::__sort(_It, _It) [with _It = L]':
/usr/include/c++/12/bits/stl_algo.h:4820:18:   required from 'void std::sort(_It, _It) [with _It = L]'
/builds/11/lib/order.h:7:12:   required from 'void order(T&) [with T = V]'
/builds/11/net/a.cc:5:8:   required from here
/usr/include/c++/12/bits/stl_algo.h:1938:50: error: no match for 'operator-'
/usr/include/c++/12/bits/stl_algo.h:1939:20: error: no match for 'operator+'
/builds/11/lib/box.h: In instantiation of 'void box(T) [with T = int]':
/builds/11/net/a.cc:9:6:   required from here
/builds/11/lib/box.h:3:5: error: request for member 'size' in 't'
In file included from /builds/11/db/b.cc:2:
/usr/include/stdio.h:52:9: error: 'size_t' does not name a type

