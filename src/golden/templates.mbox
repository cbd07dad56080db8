From bot@ci.example Mon Jan  4 01:00:00 2027
From: bot@ci.example
Subject: core #11 failed
Date: Mon, 04 Jan 2027 01:00:00 +0000

In file included from /usr/include/c++/12/memory:76,
                 from /builds/11/net/a.cc:1:
/usr/include/c++/12/bits/unique_ptr.h: In instantiation of 'std::__detail::__unique_ptr_t<_Tp> std::make_unique(_Args&& ...) [with _Tp = A; _Args = {}]':
/builds/11/net/a.cc:3:29:   required from here
/usr/include/c++/12/bits/unique_ptr.h:1065:30: error: no matching function for call to 'A::A()'
 1065 |     { return unique_ptr<_Tp>(new _Tp(std::forward<_Args>(__args)...)); }
      |                              ^~~~~~~~~~~~~~~~~~~~~~~~~~~~~~~~~~~~~~~
/builds/11/net/a.cc:2:10: note: candidate: 'A::A(int)'
    2 | struct A{A(int);};
      |          ^

From bot@ci.example Mon Jan  4 02:00:00 2027
From: bot@ci.example
Subject: core #12 failed
Date: Mon, 04 Jan 2027 02:00:00 +0000

In file included from /usr/include/c++/12/memory:76,
                 from /builds/12/db/b.cc:1:
/usr/include/c++/12/bits/unique_ptr.h: In instantiation of 'std::__detail::__unique_ptr_t<_Tp> std::make_unique(_Args&& ...) [with _Tp = A; _Args = {}]':
/builds/12/db/b.cc:3:29:   required from here
/usr/include/c++/12/bits/unique_ptr.h:1065:30: error: no matching function for call to 'A::A()'
 1065 |     { return unique_ptr<_Tp>(new _Tp(std::forward<_Args>(__args)...)); }
      |                              ^~~~~~~~~~~~~~~~~~~~~~~~~~~~~~~~~~~~~~~
/builds/12/db/b.cc:2:10: note: candidate: 'A::A(int)'
    2 | struct A{A(int);};
      |          ^

From bot@ci.example Mon Jan  4 03:00:00 2027
From: bot@ci.example
Subject: core #13 failed
Date: Mon, 04 Jan 2027 03:00:00 +0000

In file included from /usr/include/c++/12/memory:76,
                 from net/a.cc:1:
/usr/include/c++/12/bits/unique_ptr.h: In instantiation of 'std::__detail::__unique_ptr_t<_Tp> std::make_unique(_Args&& ...) [with _Tp = A; _Args = {}]':
net/a.cc:90:29:   required from here
/usr/include/c++/12/bits/unique_ptr.h:1065:30: error: no matching function for call to 'A::A()'
 1065 |     { return unique_ptr<_Tp>(new _Tp(std::forward<_Args>(__args)...)); }
      |                              ^~~~~~~~~~~~~~~~~~~~~~~~~~~~~~~~~~~~~~~
net/a.cc:2:10: note: candidate: 'A::A(int)'
    2 | struct A{A(int);};
      |          ^

