From bot@ci.example Mon Jan  4 09:00:00 2027
From: bot@ci.example
Subject: core #11 failed
Date: Mon, 04 Jan 2027 09:00:00 +0000

2>D:\builds\11\net\conf.cpp(12,5): error C2065: 'port': undeclared identifier [D:\builds\11\core.vcxproj]
web/conf.ts(3,7): error TS2304: Cannot find name 'port'.
[WARNING] /builds/11/src/Old.java:[3,1] deprecated
[ERROR] /builds/11/src/Conf.java:[8,5] cannot find symbol
  symbol: variable port
[INFO] 1 error
[ERROR] /builds/11/src/Conf.java:[8,5] cannot find symbol
[ERROR]   symbol: variable port

From bot@ci.example Tue Jan  5 09:00:00 2027
From: bot@ci.example
Subject: core #12 failed
Date: Tue, 05 Jan 2027 09:00:00 +0000

2>D:\builds\12\net\conf.cpp(15,5): error C2065: 'port': undeclared identifier [D:\builds\12\core.vcxproj]
2>D:\builds\12\db\conf.cpp(15,5): error C2065: 'port': undeclared identifier [D:\builds\12\core.vcxproj]
web/conf.ts:4:7 - error TS2304: Cannot find name 'port'.
[WARNING] /builds/12/src/Old.java:[3,1] deprecated
[ERROR] /builds/12/src/Conf.java:[9,5] cannot find symbol
  symbol: variable port
[INFO] 1 error
[ERROR] /builds/12/src/Conf.java:[9,5] cannot find symbol
[ERROR]   symbol: variable port

