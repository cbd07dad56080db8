// Parses GoogleTest's failures.
import /src/locations { file_at }
import ./parsing { Found, found, run_end }

// GoogleTest has no file for an exception that a test threw, so only the test's name tells it
// apart.
pub type GoogleTests { running: Text? = none }

pub fn GoogleTests.new() -> GoogleTests { GoogleTests {} }

// Reads `[ RUN      ] Suite.Name`, or a line after which no test is running.
pub fn GoogleTests.follow(edit self, line: Str) { @running = line.cut_text("[ RUN      ] ").1 }

// Reads `a_test.cc:12: Failure` or `unknown file: Failure`, and the message below it.
pub fn GoogleTests.failure(self, lines: [Str]) -> Found? {
  location = try lines[0].strip_suffix(": Failure")
  file = file_at(location)
  if file is none and not location.ends_with("unknown file") { return none }
  end = run_end(lines, 1, line => {
    not (line.is_empty() or line.starts_with("[") or line.ends_with(": Failure"))
  })

  heading = if file is none and @running is some(name) { "FAIL: {name}" } else { "Failure" }
  found(file, [heading[..]] + lines[1..end], end)
    .sharing(lines, line => not line.starts_with("C++ exception with description "))
}
