From bot@ci.example Mon Jan  4 09:00:00 2027
From: bot@ci.example
Subject: core #11 failed
Date: Mon, 04 Jan 2027 09:00:00 +0000

[ RUN      ] Net.Loads
unknown file: Failure
C++ exception with description "bad port" thrown in the test body.
[  FAILED  ] Net.Loads (0 ms)
[ RUN      ] Net.Parses
/builds/11/net/a_test.cc:12: Failure
Failed
[  FAILED  ] Net.Parses (0 ms)

From bot@ci.example Mon Jan  4 10:00:00 2027
From: bot@ci.example
Subject: core #12 failed
Date: Mon, 04 Jan 2027 10:00:00 +0000

[ RUN      ] Db.Loads
unknown file: Failure
C++ exception with description "bad port" thrown in the test body.
[  FAILED  ] Db.Loads (1 ms)
[ RUN      ] Net.Loads
unknown file: Failure
C++ exception with description "bad port" thrown in the test body.
[  FAILED  ] Net.Loads (3 ms)

