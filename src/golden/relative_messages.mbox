From bot@ci.example Mon Jan  4 09:00:00 2027
From: bot@ci.example
Subject: core #811 failed
Date: Mon, 04 Jan 2027 09:00:00 +0000

cc1: fatal error: job-811/src/gone.c: No such file or directory
/usr/bin/ld: cannot find job-811/obj/a.o: No such file or directory
Traceback (most recent call last):
  File "job-811/tools/pack.py", line 11, in main
    load(name)
RuntimeError: job-runner cannot read job-811/conf/a.yaml

From bot@ci.example Tue Jan  5 09:00:00 2027
From: bot@ci.example
Subject: core #812 failed
Date: Tue, 05 Jan 2027 09:00:00 +0000

cc1: fatal error: job-812/src/gone.c: No such file or directory
/usr/bin/ld: cannot find job-812/obj/a.o: No such file or directory
Traceback (most recent call last):
  File "job-812/tools/pack.py", line 12, in main
    load(name)
RuntimeError: job-runner cannot read job-812/conf/a.yaml

