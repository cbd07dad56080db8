From bot@ci.example Mon Jan  4 09:00:00 2027
From: bot@ci.example
Subject: core #11 failed
Date: Mon, 04 Jan 2027 09:00:00 +0000

/ci/builds/11/src/old.c:11:5: error: 'port' undeclared
/ci/builds/11/src/flaky.c:11:5: error: 'port' undeclared

From bot@ci.example Mon Jan  4 15:00:00 2027
From: bot@ci.example
Subject: core #12 failed
Date: Mon, 04 Jan 2027 15:00:00 +0000

/ci/builds/12/src/old.c:12:5: error: 'port' undeclared

From bot@ci.example Tue Jan  5 09:00:00 2027
From: bot@ci.example
Subject: core #13 failed
Date: Tue, 05 Jan 2027 09:00:00 +0000

/ci/builds/13/src/old.c:13:5: error: 'port' undeclared

From bot@ci.example Tue Jan  5 11:00:00 2027
From: bot@ci.example
Subject: core #14 failed
Date: Tue, 05 Jan 2027 11:00:00 +0000

The agent went offline.

From bot@ci.example Wed Jan  6 09:00:00 2027
From: bot@ci.example
Subject: core #15 failed
Date: Wed, 06 Jan 2027 09:00:00 +0000

/ci/builds/15/src/flaky.c:15:5: error: 'port' undeclared
/ci/builds/15/src/fresh.c:15:5: error: 'port' undeclared

From bot@ci.example Wed Jan  6 10:00:00 2027
From: bot@ci.example
Subject: core #16 failed
Date: Wed, 06 Jan 2027 10:00:00 +0000

The agent went offline.

