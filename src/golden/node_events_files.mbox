From bot@ci.example Mon Jan  4 09:00:00 2027
From: bot@ci.example
Subject: core #1 failed
Date: Mon, 04 Jan 2027 09:00:00 +0000

TAP version 13
# node:internal/test_runner/harness:99
#       throw err;
#       ^
# Error: listen EADDRINUSE: address already in use :::3000
#     at Server.setupListenHandle [as _listen2] (node:net:1941:16)
#     at listenInCluster (node:net:1998:12)
# Emitted 'error' event on Server instance at:
#     at emitErrorNT (node:net:1977:8)
#     at process.processTicksAndRejections (node:internal/process/task_queues:89:21) {
#   code: 'EADDRINUSE',
#   errno: -98,
#   syscall: 'listen',
#   address: '::',
#   port: 3000
# }
# Node.js v22.23.2
# Subtest: a.test.js
not ok 1 - a.test.js
  ---
  duration_ms: 47.887995
  type: 'test'
  location: '/builds/1/a.test.js:1:1'
  failureType: 'testCodeFailure'
  exitCode: 7
  signal: ~
  error: 'test failed'
  code: 'ERR_TEST_FAILURE'
  ...
# node:internal/test_runner/harness:99
#       throw err;
#       ^
# Error: spawn redis-server ENOENT
#     at ChildProcess._handle.onexit (node:internal/child_process:285:19)
#     at onErrorNT (node:internal/child_process:483:16)
# Emitted 'error' event on ChildProcess instance at:
#     at ChildProcess._handle.onexit (node:internal/child_process:291:12)
#     at onErrorNT (node:internal/child_process:483:16) {
#   errno: -2,
#   code: 'ENOENT',
#   syscall: 'spawn redis-server',
#   path: 'redis-server',
#   spawnargs: []
# }
# Node.js v22.23.2
# Subtest: b.test.js
not ok 2 - b.test.js
  ---
  duration_ms: 47.887995
  type: 'test'
  location: '/builds/1/b.test.js:1:1'
  failureType: 'testCodeFailure'
  exitCode: 7
  signal: ~
  error: 'test failed'
  code: 'ERR_TEST_FAILURE'
  ...
# Subtest: serves
not ok 3 - serves
  ---
  duration_ms: 10.365547
  type: 'test'
  location: '/builds/1/c.test.js:2:1'
  failureType: 'uncaughtException'
  error: 'listen EADDRINUSE: address already in use :::3000'
  code: 'EADDRINUSE'
  stack: |-
    Server.setupListenHandle [as _listen2] (node:net:1941:16)
  ...

