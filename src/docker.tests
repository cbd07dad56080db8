import ./testing/helpers { errors_in }
import ./testing/sample_consoles { Color, Repeat, Screen, Stamp, docker_step, docker_summary }
import ./testing/sample_logs { Build, Mistake, Step, Tool, first_build, log_of }

// Expects that a log has its own errors, however much of it Docker repeats, and from a summary
// alone.
fn expect_same_under_docker(log: [Text], start: Size, repeat: Repeat, screen: Screen) {
  expected = errors_in([log.join("\n")])
  (tail, whole) = (docker_summary(log, start, repeat), docker_summary(log, 0, repeat))
  for printed in [docker_step(log) + tail, whole, whole + tail] {
    expect errors_in([screen.show(printed).join("\n")]) == expected
  }
}

fn under_make(log: [Text]) -> List<Text> {
  ["make: Entering directory '/builds/1/sub'"]
    + log
    + ["", "make: Leaving directory '/builds/1/sub'"]
}

test "Docker's summary adds no error to a drawn log, and loses none" (
  steps: List<Step>,
  start: u8,
  repeat: Repeat,
  stamp: Stamp,
  color: Color,
) {
  log = under_make(log_of(steps))
  expect_same_under_docker(log, Int(start) % log.size, repeat, Screen { stamp, color })
}

test "Docker's summary may begin at any line of any tool's error" {
  mistake = Mistake { tool: each(Tool.all), folder: :net, word: :alpha }
  log = under_make(mistake.sample(Build { ..first_build, address: 1 }).log)
  for start in 0..log.size { expect_same_under_docker(log, start, :bare, Screen {}) }
}
