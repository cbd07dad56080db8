From bot@ci.example Mon Jan  4 09:00:00 2027
From: bot@ci.example
Subject: core #811 failed
Date: Mon, 04 Jan 2027 09:00:00 +0000

job-811/src/util.c:3:10: error: 'port' undeclared

From bot@ci.example Tue Jan  5 09:00:00 2027
From: bot@ci.example
Subject: core #812 failed
Date: Tue, 05 Jan 2027 09:00:00 +0000

job-812/src/util.c:4:10: error: 'port' undeclared

