From bot@ci.example Thu Jan  7 09:30:45 2027
From: bot@ci.example
Subject: core #14 failed
Date: Thu, 07 Jan 2027 09:30:45 +0000

/ci/builds/14/src/a.c:14:5: error: 'port' undeclared

From bot@ci.example Wed Jan  6 09:29:59 2027
From: bot@ci.example
Subject: core #11 failed
Date: Wed, 06 Jan 2027 09:29:59 +0000

/ci/builds/11/src/a.c:11:5: error: 'port' undeclared

From bot@ci.example Wed Jan  6 09:30:10 2027
From: bot@ci.example
Subject: core #12 failed
Date: Wed, 06 Jan 2027 09:30:10 +0000

/ci/builds/12/src/b.c:12:5: error: 'port' undeclared

From bot@ci.example Sat Jan  9 09:00:00 2027
From: bot@ci.example
Subject: Re: core #11 failed
Date: Sat, 09 Jan 2027 09:00:00 +0000

/ci/builds/11/src/a.c:11:5: error: 'port' undeclared

From bot@ci.example Wed Jan  6 12:00:00 2027
From: bot@ci.example
Subject: core #13 failed
Date: Wed, 06 Jan 2027 12:00:00 +0000
Content-Type: application/gzip
Content-Disposition: attachment; filename="log.gz"
Content-Transfer-Encoding: base64

H4sIAAAAAAAAAwMAAAAAAAAAAAA=

