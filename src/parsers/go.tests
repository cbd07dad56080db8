import /src/testing/helpers { errors_in }

test "Go's errors" {
  expect errors_in([
    "# example.com/g/p",
    "./p/p.go:3:16: not enough arguments in call to f",
    "\thave ()",
    "vet: p/q.go:3:28: undefined: y",
    "p/p.go:9:1: too many errors",
    "server.go:40: listening",
  ]) == ["p/p.go => not enough arguments in call to f / have ()", "p/q.go => undefined: y"]
}

test "a fatal error is only Go's if it has goroutines, and within a panic it's no second error" {
  stack = "\ngoroutine 1 [running]:\nmain.f()\n\t/ci/build-1/a.go:3 +0x9"
  expect errors_in(["fatal error: x", each("", "\nruntime stack:\nf()\n\t/a.go:1")]).is_empty()
  expect errors_in(["fatal error: x", "panic: y", stack]) == ["a.go => panic: y / main.f / a.go"]
  expect errors_in(["panic: y", "fatal error: x", stack])
    == ["a.go => panic: y / fatal error: x / main.f / a.go"]
}

test "a Go test that times out is in its own file" {
  expect errors_in([
    "panic: test timed out after 1s",
    "\trunning tests:",
    "\t\tTestA (1s)",
    "",
    "goroutine 17 [running]:",
    "testing.(*M).startAlarm.func1()",
    "\t/usr/local/go/src/testing/testing.go:2802 +0x354",
    "",
    "goroutine 1 [chan receive]:",
    "main.main()",
    "\t_testmain.go:46 +0x9b",
    "",
    "goroutine 6 [sleep]:",
    "g/net.TestA(0x2a770cf64248?)",
    "\t/ci/build-1/net/a_test.go:6 +0x1d",
    "",
    "goroutine 7 [select]:",
    "g/net.serve()",
    "\t/ci/build-1/net/b.go:6 +0x1d",
  ])
    == [
      "net/a_test.go => panic: test timed out after 1s / running tests: / TestA"
        + " / g/net.TestA / net/a_test.go",
    ]
}
