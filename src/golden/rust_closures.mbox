From bot@ci.example Mon Jan  4 09:00:00 2027
From: bot@ci.example
Subject: core #1 failed
Date: Mon, 04 Jan 2027 09:00:00 +0000
Message-ID: <1@ci.example>

error[E0277]: `{closure@/builds/1/src/a.rs:2:19: 2:21}` doesn't implement `std::fmt::Display`
 --> /builds/1/src/a.rs:2:19
  |
2 | fn main() { takes(|| 1); }
  |             ----- ^^^^ the trait `std::fmt::Display` is not implemented for closure `{closure@/builds/1/src/a.rs:2:19: 2:21}`

error[E0277]: the trait bound `{async block@/builds/1/src/b.rs:2:15: 2:20}: Copy` is not satisfied
 --> /builds/1/src/b.rs:2:15
  |
2 | fn f() { need(async {}); }
  |          ---- ^^^^^^^^ the trait `Copy` is not implemented for `{async block@/builds/1/src/b.rs:2:15: 2:20}`

error: aborting due to 2 previous errors

From bot@ci.example Tue Jan  5 09:00:00 2027
From: bot@ci.example
Subject: core #2 failed
Date: Tue, 05 Jan 2027 09:00:00 +0000
Message-ID: <2@ci.example>

error[E0277]: `{closure@/builds/2/src/a.rs:4:19: 4:21}` doesn't implement `std::fmt::Display`
 --> /builds/2/src/a.rs:4:19
  |
4 | fn main() { takes(|| 1); }
  |             ----- ^^^^ the trait `std::fmt::Display` is not implemented for closure `{closure@/builds/2/src/a.rs:4:19: 4:21}`

error[E0277]: the trait bound `{async block@/builds/2/src/b.rs:4:15: 4:20}: Copy` is not satisfied
 --> /builds/2/src/b.rs:4:15
  |
4 | fn f() { need(async {}); }
  |          ---- ^^^^^^^^ the trait `Copy` is not implemented for `{async block@/builds/2/src/b.rs:4:15: 4:20}`

error: aborting due to 2 previous errors

From bot@ci.example Tue Jan  5 10:00:00 2027
From: bot@ci.example
Subject: core #3 failed
Date: Tue, 05 Jan 2027 10:00:00 +0000
Message-ID: <3@ci.example>

error[E0277]: `{closure@src/a.rs:6:19: 6:21}` doesn't implement `std::fmt::Display`
 --> src/a.rs:6:19
  |
6 | fn main() { takes(|| 1); }
  |             ----- ^^^^ the trait `std::fmt::Display` is not implemented for closure `{closure@src/a.rs:6:19: 6:21}`

error[E0277]: the trait bound `{async block@src/b.rs:6:15: 6:20}: Copy` is not satisfied
 --> src/b.rs:6:15
  |
6 | fn f() { need(async {}); }
  |          ---- ^^^^^^^^ the trait `Copy` is not implemented for `{async block@src/b.rs:6:15: 6:20}`

error: aborting due to 2 previous errors

From bot@ci.example Tue Jan  5 11:00:00 2027
From: bot@ci.example
Subject: core #4 failed
Date: Tue, 05 Jan 2027 11:00:00 +0000
Message-ID: <4@ci.example>

error[E0277]: `{closure@job-812/src/a.rs:8:19: 8:21}` doesn't implement `std::fmt::Display`
 --> job-812/src/a.rs:8:19
  |
8 | fn main() { takes(|| 1); }
  |             ----- ^^^^ the trait `std::fmt::Display` is not implemented for closure `{closure@job-812/src/a.rs:8:19: 8:21}`

error[E0277]: the trait bound `{async block@job-812/src/b.rs:8:15: 8:20}: Copy` is not satisfied
 --> job-812/src/b.rs:8:15
  |
8 | fn f() { need(async {}); }
  |          ---- ^^^^^^^^ the trait `Copy` is not implemented for `{async block@job-812/src/b.rs:8:15: 8:20}`

error: aborting due to 2 previous errors

