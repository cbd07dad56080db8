From bot@ci.example Mon Jan  4 09:00:00 2027
From: bot@ci.example
Subject: core #1 failed
Date: Mon, 04 Jan 2027 09:00:00 +0000

TAP version 13
# /builds/1/net.js:3
#   throw e
#   ^
# Error: no port
#     at open (/builds/1/net.js:2:9)
# See the docs
# Node.js v22.23.2
# Subtest: a.test.js
not ok 1 - a.test.js
  ---
  location: '/builds/1/a.test.js:1:1'
  failureType: 'testCodeFailure'
  exitCode: 1
  signal: ~
  error: 'test failed'
  ...

From bot@ci.example Tue Jan  5 09:00:00 2027
From: bot@ci.example
Subject: core #2 failed
Date: Tue, 05 Jan 2027 09:00:00 +0000

TAP version 13
# /builds/2/db.js:3
#   throw e
#   ^
# Error: no pool
#     at open (/builds/2/db.js:2:9)
# From previous event:
#     at start (/builds/2/app.js:5:3)
# Node.js v22.23.2
# Subtest: a.test.js
not ok 1 - a.test.js
  ---
  location: '/builds/2/a.test.js:1:1'
  failureType: 'testCodeFailure'
  exitCode: 1
  signal: ~
  error: 'test failed'
  ...

