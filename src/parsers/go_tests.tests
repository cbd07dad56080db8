import /src/testing/helpers { errors_in }

test "go test's failures are the same with -v, and have their package" {
  plain: List<Str> = [
    "--- FAIL: TestA (0.00s)",
    "    --- FAIL: TestA/sub (0.00s)",
    "        q_test.go:3: got 1",
    "            want 2",
    "--- FAIL: TestB (0.01s)",
  ]
  verbose: List<Str> = [
    "=== RUN   TestA",
    "=== RUN   TestA/sub",
    "    q_test.go:3: got 1",
    "        want 2",
    "--- FAIL: TestA (0.20s)",
    "    --- FAIL: TestA/sub (0.20s)",
    "=== RUN   TestB",
    "--- FAIL: TestB (0.00s)",
  ]
  expect errors_in(plain + ["FAIL", "FAIL\tg/net\t0.002s"] + verbose + ["FAIL\tg/db\t0.3s"]) == [
    "g/net/q_test.go => FAIL: TestA/sub / q_test.go: got 1 / want 2",
    "g/net => FAIL: TestB",
    "g/db/q_test.go => FAIL: TestA/sub / q_test.go: got 1 / want 2",
    "g/db => FAIL: TestB",
  ]
  expect errors_in(plain[..3]) == ["q_test.go => FAIL: TestA/sub / q_test.go: got 1"]
}

test "a Go test that's run again doesn't keep its earlier messages" {
  expect errors_in([
    "=== RUN   TestA",
    "    net_test.go:3: fine",
    "--- PASS: TestA (0.00s)",
    "=== RUN   TestA",
    "    db_test.go:3: bad",
    "--- FAIL: TestA (0.00s)",
  ]) == ["db_test.go => FAIL: TestA / db_test.go: bad"]
}

test "a Go test's message is found after its subtest, or after what it printed" {
  log = each(
    "--- FAIL: TestA (0s)\n    --- PASS: TestA/x (0s)\n        b_test.go:1: ok\n    a_test.go:6: bad",
    "=== RUN   TestA\nstarting\n    a_test.go:6: bad\n--- FAIL: TestA (0s)",
  )
  expect errors_in([log, "FAIL\tg\t0s"]) == ["g/a_test.go => FAIL: TestA / a_test.go: bad"]
}

// What a Go test may do before it ends.
type GoStep =
  | complains
  | complains_at_length
  | prints
  | prints_indented
  | fails_subtest
  | passes_subtest

// Returns what `go test` prints for a test that fails after these steps.
fn go_test_log(steps: [GoStep], is_verbose: Bool) -> List<Text> {
  var running: List<Text> = ["=== RUN   TestA"], printed = List<Text>()
  var summary: List<Text> = ["--- FAIL: TestA (0.00s)"], subtests = List<Text>()
  for at, step in steps {
    match step {
      :complains | :complains_at_length => {
        more = if step is :complains {
          ""
        } else {
          "\n        \n        --- Expected\n        +{at}"
        }

        running.push("    a_test.go:1: bad {at}{more}")
        summary.push("    a_test.go:1: bad {at}{more}")
      }
      :prints | :prints_indented => {
        output = if step is :prints { "--- config ---" } else { "config:\n    port: {at}" }
        running.push(output)
        printed.push(output)
      }
      :fails_subtest => {
        running.push("=== RUN   TestA/{at}\n    b_test.go:1: sub\n=== NAME  TestA")
        subtests.push("    --- FAIL: TestA/{at} (0.00s)")
        summary.push("    --- FAIL: TestA/{at} (0.00s)\n        b_test.go:1: sub")
      }
      :passes_subtest => {
        running.push("=== RUN   TestA/{at}\n    b_test.go:1: fine\n=== NAME  TestA")
        subtests.push("    --- PASS: TestA/{at} (0.00s)")
      }
    }
  }

  if is_verbose { running + summary[..1] + subtests } else { printed + summary }
}

test "a Go test's failure has all its own messages, with or without -v" (
  before: List<GoStep>,
  is_verbose: Bool,
) {
  steps = before + [GoStep.complains]
  var own = "g/a_test.go => FAIL: TestA", subtests = List<Text>()
  for at, step in steps {
    if step is :complains | :complains_at_length { own.add(" / a_test.go: bad {at}") }
    if step is :complains_at_length { own.add(" / --- Expected / +{at}") }
    if step is :fails_subtest {
      subtests.push("g/b_test.go => FAIL: TestA/{at} / b_test.go: sub")
    }
  }

  expect errors_in([go_test_log(steps, is_verbose).join("\n"), "FAIL\tg\t0s"]) == [own] + subtests
}
