From bot@ci.example Mon Jan  4 09:00:00 2027
From: bot@ci.example
Subject: core #11 failed
Date: Mon, 04 Jan 2027 09:00:00 +0000

# example.com/m/net
./a.go:2:23: undefined: port

From bot@ci.example Mon Jan  4 10:00:00 2027
From: bot@ci.example
Subject: core #12 failed
Date: Mon, 04 Jan 2027 10:00:00 +0000

# example.com/m/db
./a.go:2:23: undefined: port

From bot@ci.example Mon Jan  4 11:00:00 2027
From: bot@ci.example
Subject: core #13 failed
Date: Mon, 04 Jan 2027 11:00:00 +0000

# example.com/m/net [example.com/m/net.test]
./a.go:7:23: undefined: port
FAIL	example.com/m/net [build failed]

From bot@ci.example Mon Jan  4 12:00:00 2027
From: bot@ci.example
Subject: core #14 failed
Date: Mon, 04 Jan 2027 12:00:00 +0000

# example.com/m/ui
ui/a.go:2:23: undefined: port
# command-line-arguments
./gen.go:2:23: undefined: port

From bot@ci.example Mon Jan  4 13:00:00 2027
From: bot@ci.example
Subject: core #15 failed
Date: Mon, 04 Jan 2027 13:00:00 +0000

make: Entering directory '/builds/15/log'
# example.com/m/log
./a.go:2:23: undefined: port
make: Leaving directory '/builds/15/log'

