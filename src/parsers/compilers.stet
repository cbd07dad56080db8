// Parses the errors that begin with `LOCATION: error`, which many compilers print.
import /src/locations { file_at, has_margin }
import /src/source_paths
import ./java { is_java_detail }
import ./linkers
import ./parsing { Found, found, is_carets, run_end }

const summary_starts: List<Text> = [
  "error: ld returned",
  "error: linker command failed",
  "error: aborting due to",
  "error: could not compile",
  "error: test failed, to rerun",
  "error: build failed",
  "fatal error: too many errors",
]

// Whether this only repeats that there were errors above. Cargo's summaries of failed tests, such
// as `error: 2 targets failed:`, have no location, so after one those words are a real error's.
pub fn is_summary(message: Str, has_location: Bool) -> Bool {
  if summary_starts.any(start => message.starts_with(start)) { return true }
  if has_location { return false }
  match message.words_n(3)[..] {
    ["error:", "doctest" | "bench", rest] => rest.starts_with("failed, to rerun")
    ["error:", count, "target failed:" | "targets failed:"] => count.to_u64() is not none
    else => false
  }
}

// Whether this begins as `error: `, `fatal error: ` or `error C2065: ` does.
fn is_error_message(message: Str) -> Bool {
  (code, some(_)) = (message.trim_prefix("fatal ").strip_prefix("error") else return false).cut(':')
    else return false
  code.is_empty() or (code.starts_with(" ") and not code[1..].has(' '))
}

// Splits `a.c:1:2: error: …` into its location and its message.
fn split_error_line(line: Str) -> (Str, Str)? {
  for (marker, gap) in [(": fatal error", 2), (": error", 2), (" - error TS", 3)] {
    at = line.bytes.find_bytes(marker) else continue
    if is_error_message(line[at + gap..]) { return (line[..at].trim(), line[at + gap..]) }
  }

  none
}

// An error of GCC, Clang, javac, MSVC, C#, TypeScript, mypy and others. The notes after it are left
// out, since they vary with the compiler and its headers.
pub fn located_error(lines: [Str]) -> Found? {
  (location, message) = try split_error_line(lines[0])
  if is_summary(message, has_location: true) { return none }
  if location.contains(": warning") or location.contains(": note") { return none }

  file = file_at(location) else {
    // With no line number, it's a whole file or a program such as `cc1`.
    name = linkers.without_rustc_note(location)
    if name.is_empty() or name.has(' ') { return none }
    if source_paths.is_source_file(name) { return found(name, [message], 1) }
    return linkers.program_error(linkers.without_rustc_note(lines[0]), lines)
  }

  var source_end = run_end(lines, 1, has_margin)
  if source_end == 1 and lines.size > 2 and is_carets(lines[2]) { source_end = 3 }
  end = run_end(lines, source_end, is_java_detail)
  found(file, [message] + lines[1..end], end)
}
