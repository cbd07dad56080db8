From bot@ci.example Mon Jan  4 01:00:00 2027
From: bot@ci.example
Subject: core #11 failed
Date: Mon, 04 Jan 2027 01:00:00 +0000

TAP version 13
# Subtest: net
    # Subtest: opens
    not ok 1 - opens
      ---
      duration_ms: 0.991966
      type: 'test'
      location: '/builds/11/net/a.test.js:3:3'
      failureType: 'testCodeFailure'
      error: 'boom'
      code: 'ERR_TEST_FAILURE'
      stack: |-
        TestContext.<anonymous> (/builds/11/net/a.test.js:3:29)
        Test.runInAsyncScope (node:async_hooks:214:14)
      ...
    # Subtest: closes
    ok 2 - closes
      ---
      duration_ms: 0.194738
      type: 'test'
      ...
    # Subtest: later
    not ok 3 - later # TODO
      ---
      duration_ms: 0.244213
      type: 'test'
      location: '/builds/11/net/a.test.js:5:3'
      failureType: 'testCodeFailure'
      error: 'nyi'
      code: 'ERR_TEST_FAILURE'
      stack: |-
        TestContext.<anonymous> (/builds/11/net/a.test.js:5:42)
        Test.runInAsyncScope (node:async_hooks:214:14)
      ...
    1..3
not ok 1 - net
  ---
  duration_ms: 3.020217
  type: 'suite'
  location: '/builds/11/net/a.test.js:2:1'
  failureType: 'subtestsFailed'
  error: '1 subtest failed'
  code: 'ERR_TEST_FAILURE'
  ...
1..1
# fail 1

