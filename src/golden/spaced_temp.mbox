From bot@ci.example Mon Jan  4 09:00:00 2027
From: bot@ci.example
Subject: core #1 failed
Date: Mon, 04 Jan 2027 09:00:00 +0000
Message-ID: <1@ci.example>

t_test.cc:3: Failure
/tmp/tmpab12 is missing src/a.c

From bot@ci.example Tue Jan  5 09:00:00 2027
From: bot@ci.example
Subject: core #2 failed
Date: Tue, 05 Jan 2027 09:00:00 +0000
Message-ID: <2@ci.example>

t_test.cc:3: Failure
/tmp/tmpab12 has a stale src/a.c

From bot@ci.example Tue Jan  5 10:00:00 2027
From: bot@ci.example
Subject: core #3 failed
Date: Tue, 05 Jan 2027 10:00:00 +0000
Message-ID: <3@ci.example>

t_test.cc:3: Failure
/tmp/tmpzq77 is missing src/a.c

