From bot@ci.example Mon Jan  4 01:00:00 2027
From: bot@ci.example
Subject: core #11 failed
Date: Mon, 04 Jan 2027 01:00:00 +0000

TAP version 13
# Subtest: adds
not ok 1 - adds
  ---
  duration_ms: 4.113317
  type: 'test'
  location: '/builds/11/net/a.test.js:1:21'
  failureType: 'testCodeFailure'
  error: |-
    Expected values to be strictly equal:
    
    1 !== 2
    
  code: 'ERR_ASSERTION'
  name: 'AssertionError'
  operator: 'strictEqual'
  stack: |-
    TestContext.<anonymous> (/builds/11/net/a.test.js:1:56)
    Test.runInAsyncScope (node:async_hooks:214:14)
    Test.run (node:internal/test_runner/test:1047:25)
  ...
1..1
# fail 1

From bot@ci.example Mon Jan  4 02:00:00 2027
From: bot@ci.example
Subject: core #12 failed
Date: Mon, 04 Jan 2027 02:00:00 +0000

TAP version 13
# Subtest: saves
not ok 1 - saves
  ---
  duration_ms: 4.123317
  type: 'test'
  location: '/builds/12/db/b.test.js:1:21'
  failureType: 'testCodeFailure'
  error: |-
    Expected values to be strictly equal:
    
    3 !== 4
    
  code: 'ERR_ASSERTION'
  name: 'AssertionError'
  operator: 'strictEqual'
  stack: |-
    TestContext.<anonymous> (/builds/12/db/b.test.js:1:56)
    Test.runInAsyncScope (node:async_hooks:214:14)
    Test.run (node:internal/test_runner/test:1047:25)
  ...
1..1
# fail 1

From bot@ci.example Mon Jan  4 03:00:00 2027
From: bot@ci.example
Subject: core #13 failed
Date: Mon, 04 Jan 2027 03:00:00 +0000

TAP version 13
# Subtest: adds
not ok 2 - adds
  ---
  duration_ms: 4.133317
  type: 'test'
  location: '/builds/13/net/a.test.js:40:21'
  failureType: 'testCodeFailure'
  error: |-
    Expected values to be strictly equal:
    
    1 !== 2
    
  code: 'ERR_ASSERTION'
  name: 'AssertionError'
  operator: 'strictEqual'
  stack: |-
    TestContext.<anonymous> (/builds/13/net/a.test.js:40:56)
    Test.runInAsyncScope (node:async_hooks:214:14)
    Test.run (node:internal/test_runner/test:1047:25)
  ...
1..2
# fail 1

From bot@ci.example Mon Jan  4 04:00:00 2027
From: bot@ci.example
Subject: core #14 failed
Date: Mon, 04 Jan 2027 04:00:00 +0000

TAP version 13
# Subtest: adds
not ok 1 - adds
  ---
  duration_ms: 4.143317
  type: 'test'
  location: '/builds/14/db/b.test.js:1:21'
  failureType: 'testCodeFailure'
  error: |-
    Expected values to be strictly equal:
    
    1 !== 2
    
  code: 'ERR_ASSERTION'
  name: 'AssertionError'
  operator: 'strictEqual'
  stack: |-
    TestContext.<anonymous> (/builds/14/db/b.test.js:1:56)
    Test.runInAsyncScope (node:async_hooks:214:14)
    Test.run (node:internal/test_runner/test:1047:25)
  ...
1..1
# fail 1

