From bot@ci.example Mon Jan  4 09:00:00 2027
From: bot@ci.example
Subject: core #1 failed
Date: Mon, 04 Jan 2027 09:00:00 +0000
Message-ID: <1@ci.example>

t_test.cc:3: Failure
/srv/ann failed on src/a.c

From bot@ci.example Tue Jan  5 09:00:00 2027
From: bot@ci.example
Subject: core #2 failed
Date: Tue, 05 Jan 2027 09:00:00 +0000
Message-ID: <2@ci.example>

t_test.cc:3: Failure
/srv/bob timed out on lib/a.c

From bot@ci.example Tue Jan  5 10:00:00 2027
From: bot@ci.example
Subject: core #3 failed
Date: Tue, 05 Jan 2027 10:00:00 +0000
Message-ID: <3@ci.example>

/srv/my job/src/a.c:1:1: error: cannot open '/srv/my job/src/a.h'

From bot@ci.example Tue Jan  5 11:00:00 2027
From: bot@ci.example
Subject: core #4 failed
Date: Tue, 05 Jan 2027 11:00:00 +0000
Message-ID: <4@ci.example>

/srv/ann/src/a.c:2:1: error: cannot open '/srv/ann/src/a.h'

