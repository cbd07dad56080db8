From bot@ci.example Mon Jan  4 09:00:00 2027
From: bot@ci.example
Subject: core #1 failed
Date: Mon, 04 Jan 2027 09:00:00 +0000
Message-ID: <1@ci.example>

TAP version 13
# node:internal/modules/cjs/loader:1433
#   throw err;
#   ^
# Error: Cannot find module './gone.js'
# Require stack:
# - /builds/1/a.test.js
#     at Function._resolveFilename (node:internal/modules/cjs/loader:1430:15)
#     at Object.<anonymous> (/builds/1/a.test.js:1:1)
#     at Object..js (node:internal/modules/cjs/loader:1913:10) {
#   code: 'MODULE_NOT_FOUND',
#   requireStack: [ '/builds/1/a.test.js' ]
# }
# Node.js v22.23.2
# Subtest: a.test.js
not ok 1 - a.test.js
  ---
  duration_ms: 47.887995
  type: 'test'
  location: '/builds/1/a.test.js:1:1'
  failureType: 'testCodeFailure'
  exitCode: 1
  signal: ~
  error: 'test failed'
  code: 'ERR_TEST_FAILURE'
  ...
# Error: caught
#     at Object.<anonymous> (/builds/1/b.test.js:2:13)
#     at Module._compile (node:internal/modules/cjs/loader:1781:14)
# Subtest: saves
ok 2 - saves
  ---
  duration_ms: 1.206833
  type: 'test'
  ...
# Subtest: c.test.js
not ok 3 - c.test.js
  ---
  duration_ms: 47.887995
  type: 'test'
  location: '/builds/1/c.test.js:1:1'
  failureType: 'testCodeFailure'
  exitCode: 1
  signal: ~
  error: 'test failed'
  code: 'ERR_TEST_FAILURE'
  ...
1..3

