From bot@ci.example Mon Jan  4 09:00:00 2027
From: bot@ci.example
Subject: core #1 failed
Date: Mon, 04 Jan 2027 09:00:00 +0000

TAP version 13
# node:events:497
#       throw er; // Unhandled 'error' event
#       ^
# Error: no pool
#     at open (/builds/1/net.js:2:24)
#     at Module._compile (node:internal/modules/cjs/loader:1781:14)
# Emitted 'error' event at:
#     at start (/builds/1/app.js:5:3)
#     at Module._compile (node:internal/modules/cjs/loader:1781:14)
# Node.js v22.23.2
# Subtest: a.test.js
not ok 1 - a.test.js
  ---
  duration_ms: 47.887995
  type: 'test'
  location: '/builds/1/a.test.js:1:1'
  failureType: 'testCodeFailure'
  exitCode: 1
  signal: ~
  error: 'test failed'
  code: 'ERR_TEST_FAILURE'
  ...

From bot@ci.example Tue Jan  5 09:00:00 2027
From: bot@ci.example
Subject: core #2 failed
Date: Tue, 05 Jan 2027 09:00:00 +0000

TAP version 13
# node:events:497
#       throw er; // Unhandled 'error' event
#       ^
# Error: no pool
#     at open (/builds/2/db.js:2:24)
#     at Module._compile (node:internal/modules/cjs/loader:1781:14)
# Emitted 'error' event at:
#     at start (/builds/2/app.js:5:3)
#     at Module._compile (node:internal/modules/cjs/loader:1781:14)
# Node.js v22.23.2
# Subtest: a.test.js
not ok 1 - a.test.js
  ---
  duration_ms: 47.887995
  type: 'test'
  location: '/builds/2/a.test.js:1:1'
  failureType: 'testCodeFailure'
  exitCode: 1
  signal: ~
  error: 'test failed'
  code: 'ERR_TEST_FAILURE'
  ...

From bot@ci.example Wed Jan  6 09:00:00 2027
From: bot@ci.example
Subject: core #3 failed
Date: Wed, 06 Jan 2027 09:00:00 +0000

node:events:497
      throw er; // Unhandled 'error' event
      ^

Error: no pool
    at open (/builds/3/net.js:9:24)
    at Module._compile (node:internal/modules/cjs/loader:1781:14)
Emitted 'error' event at:
    at start (/builds/3/app.js:5:3)
    at Module._compile (node:internal/modules/cjs/loader:1781:14)

Node.js v22.23.2

