From bot@ci.example Mon Jan  4 09:00:00 2027
From: bot@ci.example
Subject: core #11 failed
Date: Mon, 04 Jan 2027 09:00:00 +0000

=================================== FAILURES ===================================
__________________________________ test_port ___________________________________

    def test_port():
>       assert port() == 80
E       assert 8080 == 80

/builds/11/net/test_conf.py:4: AssertionError
============================== 1 failed in 0.04s ===============================

From bot@ci.example Tue Jan  5 09:00:00 2027
From: bot@ci.example
Subject: core #12 failed
Date: Tue, 05 Jan 2027 09:00:00 +0000

=================================== FAILURES ===================================
__________________________________ test_port ___________________________________

    def test_port():
>       assert port() == 80
E       assert 8080 == 80

/builds/12/net/test_conf.py:7: AssertionError
============================== 1 failed in 0.07s ===============================

From bot@ci.example Wed Jan  6 09:00:00 2027
From: bot@ci.example
Subject: core #13 failed
Date: Wed, 06 Jan 2027 09:00:00 +0000

=================================== FAILURES ===================================
__________________________________ test_port ___________________________________

    def test_port():
>       assert port() == 80
E       assert 8080 == 80

/builds/13/db/test_conf.py:4: AssertionError
============================== 1 failed in 0.04s ===============================

