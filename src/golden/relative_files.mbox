From bot@ci.example Mon Jan  4 09:00:00 2027
From: bot@ci.example
Subject: core #811 failed
Date: Mon, 04 Jan 2027 09:00:00 +0000

job-811/src/util.c:3:10: error: 'port' undeclared

From bot@ci.example Tue Jan  5 09:00:00 2027
From: bot@ci.example
Subject: core #812 failed
Date: Tue, 05 Jan 2027 09:00:00 +0000

./job-812/src/util.c:5:10: error: 'port' undeclared
job-812/lib/util.c:3:10: error: 'port' undeclared

From bot@ci.example Wed Jan  6 09:00:00 2027
From: bot@ci.example
Subject: core #813 failed
Date: Wed, 06 Jan 2027 09:00:00 +0000

/builds/12/src/util.c:7:10: error: 'port' undeclared

From bot@ci.example Thu Jan  7 09:00:00 2027
From: bot@ci.example
Subject: core #814 failed
Date: Thu, 07 Jan 2027 09:00:00 +0000

src/util.c:9:10: error: 'port' undeclared

