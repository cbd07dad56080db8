From bot@ci.example Wed Jan  6 12:00:00 2027
From: bot@ci.example
Subject: Re: core #11 failed
Date: Wed, 06 Jan 2027 12:00:00 +0000

/ci/builds/11/src/late.c:11:5: error: 'port' undeclared

From bot@ci.example Tue Jan  5 23:30:00 2027
From: bot@ci.example
Subject: core #11 failed
Date: Wed, 06 Jan 2027 00:30:00 +0100

/ci/builds/11/src/a.c:11:5: error: 'port' undeclared

From bot@ci.example Wed Jan  6 13:00:00 2027
From: bot@ci.example
Subject: core #11 failed
Date: Wed, 06 Jan 2027 13:00:00 +0000

The agent went offline.

From bot@ci.example Wed Jan  6 00:00:00 2027
From: bot@ci.example
Subject: core #12 failed
Date: Tue, 05 Jan 2027 19:00:00 -0500

/ci/builds/12/src/a.c:12:5: error: 'port' undeclared

From bot@ci.example
From: bot@ci.example
Subject: core #13 failed

/ci/builds/13/src/undated.c:13:5: error: 'port' undeclared

