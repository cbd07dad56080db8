From bot@ci.example Mon Jan  4 09:00:00 2027
From: bot@ci.example
Subject: core #11 failed
Date: Mon, 04 Jan 2027 09:00:00 +0000

--- FAIL: TestA (0.00s)
    a_test.go:4: got {0xc000012345}, want nil
--- FAIL: TestSum (0.00s)
    a_test.go:9: got 0xcbf29ce484222325, want 0xdeadbeef
FAIL
FAIL	example.com/m/net	0.003s

From bot@ci.example Mon Jan  4 10:00:00 2027
From: bot@ci.example
Subject: core #12 failed
Date: Mon, 04 Jan 2027 10:00:00 +0000

--- FAIL: TestA (0.00s)
    a_test.go:4: got {0x928cb3a0150}, want nil
--- FAIL: TestSum (0.00s)
    a_test.go:9: got 0xcbf29ce484222325, want 0xdeadbeef
FAIL
FAIL	example.com/m/net	0.003s

From bot@ci.example Mon Jan  4 11:00:00 2027
From: bot@ci.example
Subject: core #13 failed
Date: Mon, 04 Jan 2027 11:00:00 +0000

--- FAIL: TestA (0.00s)
    a_test.go:4: got {0x3fa28a92c150}, want nil
--- FAIL: TestSum (0.00s)
    a_test.go:9: got 0xaf63dc4c8601ec8c, want 0xdeadbeef
FAIL
FAIL	example.com/m/net	0.003s

