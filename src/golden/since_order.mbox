From bot@ci.example Mon Jan  4 09:00:00 2027
From: bot@ci.example
Subject: core #11 failed
Date: Mon, 04 Jan 2027 09:00:00 +0000

/ci/builds/11/src/a.c:11:5: error: 'port' undeclared
/ci/builds/11/src/c.c:11:5: error: 'port' undeclared
/ci/builds/11/src/d.c:11:5: error: 'port' undeclared

From bot@ci.example Mon Jan  4 10:00:00 2027
From: bot@ci.example
Subject: core #12 failed
Date: Mon, 04 Jan 2027 10:00:00 +0000

/ci/builds/12/src/a.c:12:5: error: 'port' undeclared
/ci/builds/12/src/c.c:12:5: error: 'port' undeclared

From bot@ci.example Tue Jan  5 09:00:00 2027
From: bot@ci.example
Subject: core #13 failed
Date: Tue, 05 Jan 2027 09:00:00 +0000

/ci/builds/13/src/a.c:13:5: error: 'port' undeclared
/ci/builds/13/src/b.c:13:5: error: 'port' undeclared
/ci/builds/13/src/e.c:13:5: error: 'port' undeclared
/ci/builds/13/src/f.c:13:5: error: 'port' undeclared

From bot@ci.example Wed Jan  6 08:59:59 2027
From: bot@ci.example
Subject: core #14 failed
Date: Wed, 06 Jan 2027 08:59:59 +0000

/ci/builds/14/src/g.c:14:5: error: 'port' undeclared

From bot@ci.example Wed Jan  6 09:00:00 2027
From: bot@ci.example
Subject: core #15 failed
Date: Wed, 06 Jan 2027 09:00:00 +0000

/ci/builds/15/src/a.c:15:5: error: 'port' undeclared
/ci/builds/15/src/b.c:15:5: error: 'port' undeclared
/ci/builds/15/src/f.c:15:5: error: 'port' undeclared

From bot@ci.example Wed Jan  6 10:00:00 2027
From: bot@ci.example
Subject: core #16 failed
Date: Wed, 06 Jan 2027 10:00:00 +0000

/ci/builds/16/src/b.c:16:5: error: 'port' undeclared

