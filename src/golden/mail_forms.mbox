From bot@ci.example Mon Jan  4 09:00:00 2027
From: bot@ci.example
Subject: core #11 failed
Date: Mon, 04 Jan 2027 09:00:00 +0000
Content-Type: text/plain; charset=utf-8

/builds/11/src/q.cc:11:11: error: ‘port’ was not declared in this scope
   11 |   if (n < port && ok) n = 0;
      |           ^~~~

From bot@ci.example Tue Jan  5 09:00:00 2027
From: bot@ci.example
Subject: core #12 failed
Date: Tue, 05 Jan 2027 09:00:00 +0000
Content-Type: text/plain; charset=utf-8
Content-Transfer-Encoding: quoted-printable

/builds/12/src/q.cc:12:11: error: =E2=80=98port=E2=80=99 was not de=
clared in this scope
   12 |   if (n < port && ok) n =3D 0;
      |           ^~~~

From bot@ci.example Wed Jan  6 09:00:00 2027
From: bot@ci.example
Subject: core #13 failed
Date: Wed, 06 Jan 2027 09:00:00 +0000
Content-Type: text/html; charset=utf-8

<html><body><p>Build failed.</p><pre>/builds/13/src/q.cc:13:11: <b>error:</b> ‘port’ was not declared in this scope
   13 |   if (n &lt; port &amp;&amp; ok) n = 0;
      |           ^~~~
</pre></body></html>

From bot@ci.example Thu Jan  7 09:00:00 2027
From: bot@ci.example
Subject: core #14 failed
Date: Thu, 07 Jan 2027 09:00:00 +0000
MIME-Version: 1.0
Content-Type: multipart/mixed; boundary=x

--x
Content-Type: text/plain

See the log.
--x
Content-Type: application/octet-stream
Content-Disposition: attachment; filename=build.log
Content-Transfer-Encoding: base64

L2J1aWxkcy8xNC9zcmMvcS5jYzoxNDoxMTogZXJyb3I6IOKAmHBvcnTigJkgd2FzIG5vdCBkZWNs
YXJlZCBpbiB0aGlzIHNjb3BlCiAgIDE0IHwgICBpZiAobiA8IHBvcnQgJiYgb2spIG4gPSAwOwog
ICAgICB8ICAgICAgICAgICBefn5+Cg==
--x--

