From bot@ci.example Mon Jan  4 01:00:00 2027
From: bot@ci.example
Subject: core #11 failed
Date: Mon, 04 Jan 2027 01:00:00 +0000

java.lang.AssertionError: expected:<app.Job@251a69d7> but was:<null>
	at org.junit.Assert.fail(Assert.java:89)
	at app.JobTest.runs(JobTest.java:12)

From bot@ci.example Mon Jan  4 02:00:00 2027
From: bot@ci.example
Subject: core #12 failed
Date: Mon, 04 Jan 2027 02:00:00 +0000

java.lang.AssertionError: expected:<app.Job@6d06d69> but was:<null>
	at org.junit.Assert.fail(Assert.java:89)
	at app.JobTest.runs(JobTest.java:12)

From bot@ci.example Mon Jan  4 03:00:00 2027
From: bot@ci.example
Subject: core #13 failed
Date: Mon, 04 Jan 2027 03:00:00 +0000

java.lang.AssertionError: no react@18 for ann@decade.example
	at org.junit.Assert.fail(Assert.java:89)
	at app.JobTest.runs(JobTest.java:12)

