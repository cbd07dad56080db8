From bot@ci.example Mon Jan  4 09:00:00 2027
From: bot@ci.example
Subject: core #11 failed
Date: Mon, 04 Jan 2027 09:00:00 +0000

/ci/builds/11/src/a.c:11:5: error: 'port' undeclared

From bot@ci.example Thu Jan  7 09:00:00 2027
From: bot@ci.example
Subject: core #12 failed
Date: Thu, 07 Jan 2027 09:00:00 +0000

/ci/builds/12/src/a.c:12:5: error: 'port' undeclared

From bot@ci.example Thu Jan  7 10:00:00 2027
From: bot@ci.example
Subject: core #13 failed
Date: Thu, 07 Jan 2027 10:00:00 +0000

The agent went offline.

