From bot@ci.example Mon Jan  4 01:00:00 2027
From: bot@ci.example
Subject: core #11 failed
Date: Mon, 04 Jan 2027 01:00:00 +0000

Error: mirror 1 is slow, trying again
/builds/11/net/util.c:3:10: error: 'port' undeclared
java.lang.AssertionError: 
Expected: is <2>
     but: was <1>
	at org.hamcrest.MatcherAssert.assertThat(MatcherAssert.java:20)
	at app.ATest.runs(ATest.java:12)

From bot@ci.example Mon Jan  4 02:00:00 2027
From: bot@ci.example
Subject: core #12 failed
Date: Mon, 04 Jan 2027 02:00:00 +0000

Running app.ErrorPageTest
java.lang.AssertionError: 
Expected: is <2>
     but: was <1>
	at org.hamcrest.MatcherAssert.assertThat(MatcherAssert.java:20)
	at app.ATest.runs(ATest.java:19)
java.lang.AssertionError: 
Expected: is <2>
     but: was <1>
	at org.hamcrest.MatcherAssert.assertThat(MatcherAssert.java:20)
	at app.BTest.runs(BTest.java:12)

