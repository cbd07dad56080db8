From bot@ci.example Tue Jan  5 09:00:00 2027
From: bot@ci.example
Subject: nightly failed
Date: Tue, 05 Jan 2027 09:00:00 +0000
Message-ID: <n2@ci.example>

/builds/2/src/a.c:4:5: error: 'port' undeclared

From bot@ci.example Wed Jan  6 09:00:00 2027
From: bot@ci.example
Subject: nightly failed
Date: Wed, 06 Jan 2027 09:00:00 +0000
Message-ID: <n3@ci.example>

/builds/3/src/a.c:5:5: error: 'port' undeclared
/builds/3/src/b.c:1:5: error: 'port' undeclared

