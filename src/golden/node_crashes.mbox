From bot@ci.example Mon Jan  4 09:00:00 2027
From: bot@ci.example
Subject: core #1 failed
Date: Mon, 04 Jan 2027 09:00:00 +0000
Message-ID: <1@ci.example>

TAP version 13
# /builds/1/net.js:1
# let x = ;
#         ^
# SyntaxError: Unexpected token ';'
#     at wrapSafe (node:internal/modules/cjs/loader:1713:18)
#     at require (node:internal/modules/helpers:147:16)
#     at Object.<anonymous> (/builds/1/a.test.js:1:1)
#     at Module._compile (node:internal/modules/cjs/loader:1781:14)
# Node.js v22.23.2
# Subtest: a.test.js
not ok 1 - a.test.js
  ---
  duration_ms: 47.887995
  type: 'test'
  location: '/builds/1/a.test.js:1:1'
  failureType: 'testCodeFailure'
  exitCode: 1
  signal: ~
  error: 'test failed'
  code: 'ERR_TEST_FAILURE'
  ...
1..1
# tests 1
# fail 1

From bot@ci.example Tue Jan  5 09:00:00 2027
From: bot@ci.example
Subject: core #2 failed
Date: Tue, 05 Jan 2027 09:00:00 +0000
Message-ID: <2@ci.example>

TAP version 13
# /builds/2/db.js:1
# let x = ;
#         ^
# SyntaxError: Unexpected token ';'
#     at wrapSafe (node:internal/modules/cjs/loader:1713:18)
#     at require (node:internal/modules/helpers:147:16)
#     at Object.<anonymous> (/builds/2/a.test.js:1:1)
#     at Module._compile (node:internal/modules/cjs/loader:1781:14)
# Node.js v22.23.2
# Subtest: a.test.js
not ok 1 - a.test.js
  ---
  duration_ms: 47.887995
  type: 'test'
  location: '/builds/2/a.test.js:1:1'
  failureType: 'testCodeFailure'
  exitCode: 1
  signal: ~
  error: 'test failed'
  code: 'ERR_TEST_FAILURE'
  ...
1..1
# tests 1
# fail 1

From bot@ci.example Tue Jan  5 10:00:00 2027
From: bot@ci.example
Subject: core #3 failed
Date: Tue, 05 Jan 2027 10:00:00 +0000
Message-ID: <3@ci.example>

/builds/3/net.js:4
let x = ;
        ^
SyntaxError: Unexpected token ';'
    at wrapSafe (node:internal/modules/cjs/loader:1713:18)
    at require (node:internal/modules/helpers:147:16)
    at Object.<anonymous> (/builds/3/a.test.js:1:1)
    at Module._compile (node:internal/modules/cjs/loader:1781:14)
Node.js v22.23.2

