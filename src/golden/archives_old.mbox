From bot@ci.example Mon Jan  4 09:00:00 2027
From: bot@ci.example
Subject: nightly failed
Date: Mon, 04 Jan 2027 09:00:00 +0000
Message-ID: <n1@ci.example>

/builds/1/src/a.c:3:5: error: 'port' undeclared

