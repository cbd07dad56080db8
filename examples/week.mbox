From bot@example.com Mon Jan  4 09:00:00 2027
From: bot@example.com
Subject: core #11 failed
Date: Mon, 4 Jan 2027 09:00:00 +0000

/ci/builds/11/src/net/util.c:6:10: error: 'port' undeclared
    6 |   return port;
      |          ^~~~

From bot@example.com Tue Jan  5 14:30:00 2027
From: bot@example.com
Subject: core #12 failed
Date: Tue, 5 Jan 2027 14:30:00 +0000

[14:29:58] /tmp/tmp.Xk29aQ/src/net/util.c:104:10: error: 'port' undeclared
[14:29:58]   104 |   return port;
[14:29:58]       |          ^~~~
[14:29:59] /tmp/tmp.Xk29aQ/src/db/util.c:31:10: error: 'port' undeclared
[14:29:59]    31 |   return port;
[14:29:59]       |          ^~~~

From bot@example.com Wed Jan  6 08:15:00 2027
From: bot@example.com
Subject: core #13 failed
Date: Wed, 6 Jan 2027 08:15:00 +0000

The agent went offline.

