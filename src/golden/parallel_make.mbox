From bot@ci.example Mon Jan  4 09:00:00 2027
From: bot@ci.example
Subject: core #11 failed
Date: Mon, 04 Jan 2027 09:00:00 +0000

make[1]: Entering directory '/builds/11/net'
make[1]: Entering directory '/builds/11/db'
util.c:1:22: error: 'port' undeclared
/builds/11/net/abs.c:1:22: error: 'size' undeclared
make[1]: *** [Makefile:2: all] Error 1
make[1]: Leaving directory '/builds/11/net'
row.c:1:22: error: 'host' undeclared
make[1]: Leaving directory '/builds/11/db'

From bot@ci.example Mon Jan  4 10:00:00 2027
From: bot@ci.example
Subject: core #12 failed
Date: Mon, 04 Jan 2027 10:00:00 +0000

make[1]: Entering directory '/builds/12/db'
make[1]: Entering directory '/builds/12/net'
util.c:1:22: error: 'port' undeclared
make[1]: Leaving directory '/builds/12/db'
make[1]: Leaving directory '/builds/12/net'

From bot@ci.example Mon Jan  4 11:00:00 2027
From: bot@ci.example
Subject: core #13 failed
Date: Mon, 04 Jan 2027 11:00:00 +0000

make[1]: Entering directory '/builds/13/net'
make[2]: Entering directory '/builds/13/net/tls'
make[2]: Entering directory '/builds/13/net/tls'
util.c:1:22: error: 'port' undeclared
make[2]: Leaving directory '/builds/13/net/tls'
make[2]: Leaving directory '/builds/13/net/tls'
make[1]: Leaving directory '/builds/13/net'

