2 distinct errors in 4 builds, from 4 reports
Since 2027-01-05 00:00 UTC: 3 recent builds, 1 earlier

Continuing errors: 2

src/a.rs: 4 builds, 3 recent
  first: 2027-01-04 09:00 UTC  core #1 failed  (report 1)
  last:  2027-01-05 11:00 UTC  core #4 failed  (report 4)
    error[E0277]: `{closure@src/a.rs}` doesn't implement `std::fmt::Display`
    | fn main() { takes(|| 1); }
    | ----- ^^^^ the trait `std::fmt::Display` is not implemented for closure `{closure@src/a.rs}`

src/b.rs: 4 builds, 3 recent
  first: 2027-01-04 09:00 UTC  core #1 failed  (report 1)
  last:  2027-01-05 11:00 UTC  core #4 failed  (report 4)
    error[E0277]: the trait bound `{async block@src/b.rs}: Copy` is not satisfied
    | fn f() { need(async {}); }
    | ---- ^^^^^^^^ the trait `Copy` is not implemented for `{async block@src/b.rs}`
