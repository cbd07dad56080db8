From bot@ci.example Mon Jan  4 01:00:00 2027
From: bot@ci.example
Subject: core #11 failed
Date: Mon, 04 Jan 2027 01:00:00 +0000

node:assert:150
  throw new AssertionError(obj);
  ^

AssertionError [ERR_ASSERTION]: Expected values to be strictly equal:

1 !== 2

    at Object.<anonymous> (/builds/11/net/a.js:1:19)
    at Module._compile (node:internal/modules/cjs/loader:1781:14)
    at node:internal/main/run_main_module:36:49 {
  generatedMessage: true,
  code: 'ERR_ASSERTION'
}

Node.js v22.23.2

From bot@ci.example Mon Jan  4 02:00:00 2027
From: bot@ci.example
Subject: core #12 failed
Date: Mon, 04 Jan 2027 02:00:00 +0000

node:assert:150
  throw new AssertionError(obj);
  ^

AssertionError [ERR_ASSERTION]: Expected values to be strictly equal:

1 !== 2

    at Object.<anonymous> (/builds/12/net/a.js:33:19)
    at Module._compile (node:internal/modules/cjs/loader:1781:14)
    at node:internal/main/run_main_module:36:49 {
  generatedMessage: true,
  code: 'ERR_ASSERTION'
}

Node.js v22.23.2

From bot@ci.example Mon Jan  4 03:00:00 2027
From: bot@ci.example
Subject: core #13 failed
Date: Mon, 04 Jan 2027 03:00:00 +0000

node:internal/modules/cjs/loader:1433
  throw err;
  ^

Error: Cannot find module './gone'
Require stack:
- /builds/13/db/b.js
    at Function._resolveFilename (node:internal/modules/cjs/loader:1430:15)
    at require (node:internal/modules/helpers:147:16)
    at Object.<anonymous> (/builds/13/db/b.js:1:1)
    at Object..js (node:internal/modules/cjs/loader:1913:10) {
  code: 'MODULE_NOT_FOUND',
  requireStack: [ '/builds/13/db/b.js' ]
}

