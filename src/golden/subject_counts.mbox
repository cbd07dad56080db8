From bot@ci.example Mon Jan  4 09:00:00 2027
From: bot@ci.example
Subject: Nightly build: 2 tests failed
Date: Mon, 04 Jan 2027 09:00:00 +0000
Message-ID: <1@ci.example>

a.c:1:1: error: x

From bot@ci.example Tue Jan  5 09:00:00 2027
From: bot@ci.example
Subject: Nightly build: 2 tests failed
Date: Tue, 05 Jan 2027 09:00:00 +0000
Message-ID: <2@ci.example>

a.c:1:1: error: x
b.c:1:1: error: y

From bot@ci.example Tue Jan  5 10:00:00 2027
From: bot@ci.example
Subject: Nightly build (64 bit) failed
Date: Tue, 05 Jan 2027 10:00:00 +0000
Message-ID: <3@ci.example>

a.c:1:1: error: x

From bot@ci.example Tue Jan  5 11:00:00 2027
From: bot@ci.example
Subject: Nightly build (64 bit) failed
Date: Tue, 05 Jan 2027 11:00:00 +0000
Message-ID: <4@ci.example>

a.c:1:1: error: x

From bot@ci.example Tue Jan  5 12:00:00 2027
From: bot@ci.example
Subject: [nightly] build 12 failed
Date: Tue, 05 Jan 2027 12:00:00 +0000
Message-ID: <5@ci.example>

c.c:1:1: error: z

From bot@ci.example Tue Jan  5 13:00:00 2027
From: bot@ci.example
Subject: [nightly] build 12 failed
Date: Tue, 05 Jan 2027 13:00:00 +0000
Message-ID: <6@ci.example>

c.c:1:1: error: z

