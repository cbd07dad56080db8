From bot@ci.example Mon Jan  4 01:00:00 2027
From: bot@ci.example
Subject: core #11 failed
Date: Mon, 04 Jan 2027 01:00:00 +0000

/builds/11/net/a.js:1
let x = ;
        ^

SyntaxError: Unexpected token ';'
    at wrapSafe (node:internal/modules/cjs/loader:1713:18)
    at Module._compile (node:internal/modules/cjs/loader:1755:20)
    at node:internal/main/run_main_module:36:49

Node.js v22.23.2

From bot@ci.example Mon Jan  4 02:00:00 2027
From: bot@ci.example
Subject: core #12 failed
Date: Mon, 04 Jan 2027 02:00:00 +0000

/builds/12/db/b.js:1
let x = ;
        ^

SyntaxError: Unexpected token ';'
    at wrapSafe (node:internal/modules/cjs/loader:1713:18)
    at Module._compile (node:internal/modules/cjs/loader:1755:20)
    at node:internal/main/run_main_module:36:49

Node.js v22.23.2

From bot@ci.example Mon Jan  4 03:00:00 2027
From: bot@ci.example
Subject: core #13 failed
Date: Mon, 04 Jan 2027 03:00:00 +0000

file:///builds/13/net/a.js:27
let x = ;
        ^

SyntaxError: Unexpected token ';'
    at wrapSafe (node:internal/modules/cjs/loader:1713:18)
    at Module._compile (node:internal/modules/cjs/loader:1755:20)
    at node:internal/main/run_main_module:36:49

Node.js v22.23.2

