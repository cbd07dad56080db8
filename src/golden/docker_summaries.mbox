From bot@ci.example Mon Jan  4 09:00:00 2027
From: bot@ci.example
Subject: core #1 failed
Date: Mon, 04 Jan 2027 09:00:00 +0000
Message-ID: <1@ci.example>

#8 [4/4] RUN make
#8 0.412 a.c:1:1: error: x
#8 ERROR: process "/bin/sh -c make" did not complete successfully: exit code: 2
------
 > [4/4] RUN make:
0.412 a.c:1:1: error: x
------
ERROR: failed to solve: process "/bin/sh -c make" did not complete successfully: exit code: 2
#9 [4/4] RUN make
#9 0.500 make: Entering directory '/builds/1/net'
#9 0.500 util.c:3:10: error: 'port' undeclared
#9 0.510     3 |   return port;
#9 0.510       |          ^~~~
#9 0.520 make: *** [Makefile:2: util.o] Error 1
#9 0.520 make: Leaving directory '/builds/1/net'
#9 ERROR: process "/bin/sh -c make" did not complete successfully: exit code: 2
------
 > [4/4] RUN make:
0.500 util.c:3:10: error: 'port' undeclared
0.510     3 |   return port;
0.510       |          ^~~~
0.520 make: *** [Makefile:2: util.o] Error 1
0.520 make: Leaving directory '/builds/1/net'
------
ERROR: failed to solve: process "/bin/sh -c make" did not complete successfully: exit code: 2

From bot@ci.example Tue Jan  5 09:00:00 2027
From: bot@ci.example
Subject: core #2 failed
Date: Tue, 05 Jan 2027 09:00:00 +0000
Message-ID: <2@ci.example>

#8 [4/4] RUN make
#8 0.422 a.c:1:1: error: x
#8 ERROR: process "/bin/sh -c make" did not complete successfully: exit code: 2
------
 > [4/4] RUN make:
0.422 a.c:1:1: error: x
------
ERROR: failed to solve: process "/bin/sh -c make" did not complete successfully: exit code: 2

From bot@ci.example Tue Jan  5 10:00:00 2027
From: bot@ci.example
Subject: core #3 failed
Date: Tue, 05 Jan 2027 10:00:00 +0000
Message-ID: <3@ci.example>

#8 [4/4] RUN make
#8 12.310 make: Entering directory '/builds/3/net'
#8 12.310 util.c:3:10: error: 'port' undeclared
#8 12.320     3 |   return port;
#8 12.320       |          ^~~~
#8 12.330 make: *** [Makefile:2: util.o] Error 1
#8 12.330 make: Leaving directory '/builds/3/net'
#8 ERROR: process "/bin/sh -c make" did not complete successfully: exit code: 2
------
 > [4/4] RUN make:
12.310 util.c:3:10: error: 'port' undeclared
12.320     3 |   return port;
12.320       |          ^~~~
12.330 make: *** [Makefile:2: util.o] Error 1
12.330 make: Leaving directory '/builds/3/net'
------
ERROR: failed to solve: process "/bin/sh -c make" did not complete successfully: exit code: 2

From bot@ci.example Tue Jan  5 11:00:00 2027
From: bot@ci.example
Subject: core #4 failed
Date: Tue, 05 Jan 2027 11:00:00 +0000
Message-ID: <4@ci.example>

------
 > [4/4] RUN make:
1.070 a.c:1:1: error: x
------
ERROR: failed to solve: process "/bin/sh -c make" did not complete successfully: exit code: 2

