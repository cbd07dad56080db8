From bot@ci.example
From: bot@ci.example
Subject: core #11 failed

/ci/builds/11/src/a.c:11:5: error: 'port' undeclared

