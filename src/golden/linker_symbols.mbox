From bot@ci.example Mon Jan  4 09:00:00 2027
From: bot@ci.example
Subject: core #11 failed
Date: Mon, 04 Jan 2027 09:00:00 +0000

/usr/bin/ld: obj/net/util.o: in function `start':
util.c:(.text+0x5): undefined reference to `port'
collect2: error: ld returned 1 exit status
ld.lld: error: undefined symbol: pool
>>> referenced by row.c:14 (/builds/11/db/row.c:14)

From bot@ci.example Tue Jan  5 09:00:00 2027
From: bot@ci.example
Subject: core #12 failed
Date: Tue, 05 Jan 2027 09:00:00 +0000

/usr/bin/ld: obj/net/util.o: in function `start':
util.c:(.text+0x1f): undefined reference to `port'
collect2: error: ld returned 1 exit status
/usr/bin/ld: obj/db/util.o: in function `start':
util.c:(.text+0x5): undefined reference to `port'
collect2: error: ld returned 1 exit status
ld.lld: error: undefined symbol: pool
>>> referenced by row.c:16 (/builds/12/db/row.c:16)

