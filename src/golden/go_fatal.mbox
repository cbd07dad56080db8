From bot@ci.example Mon Jan  4 09:00:00 2027
From: bot@ci.example
Subject: core #11 failed
Date: Mon, 04 Jan 2027 09:00:00 +0000

fatal error: concurrent map writes

goroutine 7 [running]:
internal/runtime/maps.fatal({0x58c35d?, 0x567340?})
	/usr/local/go/src/runtime/panic.go:1191 +0x18
example.com/m/net.Put(0xc000078248?)
	/builds/11/net/cache.go:7 +0x2d
FAIL	example.com/m/net	0.005s

From bot@ci.example Mon Jan  4 10:00:00 2027
From: bot@ci.example
Subject: core #12 failed
Date: Mon, 04 Jan 2027 10:00:00 +0000

fatal error: concurrent map writes

goroutine 7 [running]:
internal/runtime/maps.fatal({0x58c35d?, 0x567340?})
	/usr/local/go/src/runtime/panic.go:1191 +0x18
example.com/m/db.Put(0xc000078248?)
	/builds/12/db/cache.go:7 +0x2d
FAIL	example.com/m/db	0.005s
ui/a.c:1:10: fatal error: x.h: No such file or directory

From bot@ci.example Mon Jan  4 11:00:00 2027
From: bot@ci.example
Subject: core #13 failed
Date: Mon, 04 Jan 2027 11:00:00 +0000

fatal error: concurrent map writes

goroutine 9 [running]:
internal/runtime/maps.fatal({0x58c35d?, 0x567340?})
	/usr/local/go/src/runtime/panic.go:1191 +0x18
example.com/m/net.Put(0xc000098248?)
	/builds/13/net/cache.go:9 +0x2d
FAIL	example.com/m/net	0.005s

