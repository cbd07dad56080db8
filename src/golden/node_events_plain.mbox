From bot@ci.example Mon Jan  4 09:00:00 2027
From: bot@ci.example
Subject: core #1 failed
Date: Mon, 04 Jan 2027 09:00:00 +0000

TAP version 13
# node:internal/test_runner/harness:99
#       throw err;
#       ^
# Error: listen EADDRINUSE: address already in use :::3000
#     at Server.setupListenHandle [as _listen2] (node:net:1941:16)
#     at listenInCluster (node:net:1998:12)
# Emitted 'error' event on Server instance at:
#     at emitErrorNT (node:net:1977:8)
#     at process.processTicksAndRejections (node:internal/process/task_queues:89:21) {
#   code: 'EADDRINUSE',
#   errno: -98,
#   syscall: 'listen',
#   address: '::',
#   port: 3000
# }
# Node.js v22.23.2
# Subtest: a.test.js
not ok 1 - a.test.js
  ---
  duration_ms: 47.887995
  type: 'test'
  location: '/builds/1/a.test.js:1:1'
  failureType: 'testCodeFailure'
  exitCode: 7
  signal: ~
  error: 'test failed'
  code: 'ERR_TEST_FAILURE'
  ...

From bot@ci.example Tue Jan  5 09:00:00 2027
From: bot@ci.example
Subject: core #2 failed
Date: Tue, 05 Jan 2027 09:00:00 +0000

TAP version 13
# node:internal/test_runner/harness:99
#       throw err;
#       ^
# Error: listen EADDRINUSE: address already in use :::3000
#     at Server.setupListenHandle [as _listen2] (node:net:1941:16)
#     at listenInCluster (node:net:1998:12)
# Emitted 'error' event on Server instance at:
#     at emitErrorNT (node:net:1977:8)
#     at process.processTicksAndRejections (node:internal/process/task_queues:89:21) {
#   code: 'EADDRINUSE',
#   errno: -98,
#   syscall: 'listen',
#   address: '::',
#   port: 3000
# }
# Node.js v22.23.2
# Subtest: b.test.js
not ok 1 - b.test.js
  ---
  duration_ms: 47.887995
  type: 'test'
  location: '/builds/2/b.test.js:1:1'
  failureType: 'testCodeFailure'
  exitCode: 7
  signal: ~
  error: 'test failed'
  code: 'ERR_TEST_FAILURE'
  ...

From bot@ci.example Wed Jan  6 09:00:00 2027
From: bot@ci.example
Subject: core #3 failed
Date: Wed, 06 Jan 2027 09:00:00 +0000

node:events:497
      throw er; // Unhandled 'error' event
      ^

Error: listen EADDRINUSE: address already in use :::3000
    at Server.setupListenHandle [as _listen2] (node:net:1941:16)
    at listenInCluster (node:net:1998:12)
Emitted 'error' event on Server instance at:
    at emitErrorNT (node:net:1977:8)
    at process.processTicksAndRejections (node:internal/process/task_queues:89:21) {
  code: 'EADDRINUSE',
  errno: -98,
  syscall: 'listen',
  address: '::',
  port: 3000
}

Node.js v22.23.2

