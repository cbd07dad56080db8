// Parses the errors of rustc and Cargo, and Rust's panics.
import /src/locations { file_at, has_margin }
import /src/log_lines { indent, is_indented }
import ./compilers { is_summary }
import ./libraries { is_rust_library }
import ./parsing { Found, found, run_end }

// rustc and Cargo, whose location is below the message.
pub fn rust_error(lines: [Str]) -> Found? {
  message = lines[0].trim()
  if not (message.starts_with("error: ") or message.starts_with("error[E")) { return none }
  if is_summary(message, has_location: false) { return none }

  // A message's later lines are lined up with its first word.
  at = run_end(lines, 1, line => {
    line.is_empty()
      or (indent(line) >= indent(lines[0]) + "error: ".size
        and not line.trim_start().starts_with("--> "))
  })

  location =
    (lines.get(at) else "").trim().strip_prefix("--> ") else return found(none, [message], 1)
  end = run_end(lines, at + 1, line => {
    has_margin(line) or ["= ", "...", "::: "].any(start => line.trim_start().starts_with(start))
  })

  found(file_at(location) else location, [message] + lines[1..at] + lines[at + 1..end], end)
}

// Returns the file of a Rust panic at `place`. If that's a library's, a backtrace may say more.
fn rust_panic_file(place: Str, lines: [Str]) -> Str? {
  file = try file_at(place)
  if not is_rust_library(file) { return file }

  message_end = run_end(lines, 1, line => {
    line != "stack backtrace:" and not line.contains(" panicked at ")
  })

  if lines.get(message_end) != "stack backtrace:" { return file }
  frames = lines[message_end + 1..run_end(lines, message_end + 1, is_indented)]
  files = frames.filter_map(line => file_at(try line.trim().strip_prefix("at ")))
  files.first_where(path => not is_rust_library(path)) else file
}

// Returns the place at the end of `', src/a.rs:1:18`.
fn quoted_place(line: Str) -> Str? {
  place = try line.cut_last_text("', ").1
  if (try file_at(place)).ends_with(".rs") { place } else { none }
}

// Before Rust 1.73, a panic's message came first, in quotes. `quoted` is its first line.
fn old_rust_panic(heading: Str, quoted: Str, lines: [Str]) -> Found {
  if quoted_place(quoted) is some(place) {
    return found(rust_panic_file(place, lines), [heading, quoted.cut_last_text("', ").0], 1)
  }

  last =
    run_end(lines, 1, line => quoted_place(line) is none and not line.contains(" panicked at "))
  if lines.get(last) is some(line)
      and not line.contains(" panicked at ")
      and quoted_place(line) is some(place) {
    kept = [heading, quoted] + lines[1..last + 1]
    return found(rust_panic_file(place, lines), kept, last + 1).sharing(lines, _ => true)
  }

  found(none, [heading, quoted], 1)
}

// Returns the name and the place in `thread 'name' (2250) panicked at src/a.rs:1:18:`.
pub fn rust_panic_heading(line: Str) -> (Str, Str)? {
  (thread, some(rest)) = (try line.trim().strip_prefix("thread '")).cut('\'') else return none
  (thread, try rest.cut_text(" panicked at ").1)
}

// A Rust panic, which is also how most tests fail.
pub fn rust_panic(lines: [Str]) -> Found? {
  (thread, details) = try rust_panic_heading(lines[0])
  heading = "thread '{thread}' panicked:"
  if details.strip_prefix("'") is some(quoted) { return old_rust_panic(heading, quoted, lines) }

  end = run_end(lines, min(2, lines.size), is_indented)
  found(rust_panic_file(details.trim_suffix(":"), lines), [heading[..]] + lines[1..end], end)
    .sharing(lines, _ => true)
}
