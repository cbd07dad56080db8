From bot@ci.example Mon Jan  4 09:00:00 2027
From: bot@ci.example
Subject: core failed to compile
Date: Mon, 04 Jan 2027 09:00:00 +0000
X-Build-Id: 7

/builds/7/src/a.c:3:5: error: 'port' undeclared

From bot@ci.example Mon Jan  4 10:00:00 2027
From: bot@ci.example
Subject: core failed its tests
Date: Mon, 04 Jan 2027 10:00:00 +0000
X-Build-Id: 7

/builds/7/src/a.c:3:5: error: 'port' undeclared
/builds/7/src/b.c:1:5: error: 'port' undeclared

From bot@ci.example Tue Jan  5 09:00:00 2027
From: bot@ci.example
Subject: Failed on agent #2
Date: Tue, 05 Jan 2027 09:00:00 +0000
X-Build-Id: 8

/builds/8/src/a.c:4:5: error: 'port' undeclared

From bot@ci.example Wed Jan  6 09:00:00 2027
From: bot@ci.example
Subject: Failed on agent #2
Date: Wed, 06 Jan 2027 09:00:00 +0000
X-Build-Id: 9

/builds/9/src/a.c:5:5: error: 'port' undeclared

