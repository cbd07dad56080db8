From bot@ci.example Mon Jan  4 09:00:00 2027
From: bot@ci.example
Subject: core #11 failed
Date: Mon, 04 Jan 2027 09:00:00 +0000

  + Exception Group Traceback (most recent call last):
  |   File "/builds/11/main.py", line 5, in main
  |     async with asyncio.TaskGroup() as g:
  |   File "/usr/lib/python3.11/asyncio/taskgroups.py", line 145, in __aexit__
  |     raise me from None
  | ExceptionGroup: unhandled errors in a TaskGroup (2 sub-exceptions)
  +-+---------------- 1 ----------------
    | Traceback (most recent call last):
    |   File "/builds/11/net/a.py", line 3, in f
    |     raise ValueError("x")
    | ValueError: x
    +---------------- 2 ----------------
    | Traceback (most recent call last):
    |   File "/builds/11/db/a.py", line 3, in f
    |     raise ValueError("x")
    | ValueError: x
    +------------------------------------

From bot@ci.example Mon Jan  4 10:00:00 2027
From: bot@ci.example
Subject: core #12 failed
Date: Mon, 04 Jan 2027 10:00:00 +0000

Traceback (most recent call last):
  File "/builds/12/db/a.py", line 8, in f
    raise ValueError("x")
ValueError: x

