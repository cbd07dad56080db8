// Parses pytest's failures.
import /src/locations { before_number }
import /src/log_lines { is_indented }
import ./libraries { is_python_library }
import ./parsing { Found, found, run_end }

const underscores = ascii_set("_")

// Returns the test's name in `____ test_name ____`.
fn pytest_heading(line: Str) -> Str? {
  name = try (try line.trim_chars(underscores).strip_prefix(" ")).strip_suffix(" ")
  if line.starts_with("_") and line.ends_with("_") and not name.starts_with("_ ") {
    name
  } else {
    none
  }
}

// One failure in pytest's report. Its lines of context are left out, since nearby edits change
// them.
pub fn pytest_failure(lines: [Str]) -> Found? {
  name = try pytest_heading(lines[0])
  end = run_end(lines, 1, line => {
    pytest_heading(line) is none and not line.starts_with("=") and not line.contains("- Captured ")
  })

  if not lines[1..end].any(line => line.starts_with("E ")) { return none }

  var kept: List<Str> = [name], file: Str? = none
  for line in lines[1..end] {
    if line.starts_with(">") or line.starts_with("E ") {
      kept.push(line)
    } else if before_number(line.cut_text(": ").0.trim_suffix(":")) is some(path)
        and path.ends_with(".py")
        and not is_indented(line)
        and not is_python_library(path) {
      file = path
    }
  }

  // Besides its own marks, pytest prints each of a function's arguments, as `name = value`.
  found(file, kept, end).sharing(lines, line => {
    not (line.starts_with(">") or line.starts_with("E ") or line.words().get(1) == "=")
  })
}
