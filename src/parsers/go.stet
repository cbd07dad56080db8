// Parses the errors of Go's compiler, and its panics.
import /src/locations { before_number, file_at }
import /src/normalizing/spaced_paths
import ./libraries { is_go_library }
import ./parsing { Found, found, run_end }

// Go's compiler and vet, which don't say "error". The column tells them from a program's own log.
pub fn go_error(lines: [Str]) -> Found? {
  (name, some(rest)) = lines[0].cut_text(".go:") else return none
  (position, some(message)) = rest.cut_text(": ") else return none
  if before_number(position)?.to_u64() is none or message == "too many errors" { return none }

  end = run_end(lines, 1, line => line.starts_with("\t"))
  found(try file_at("{name}.go:{position}"), [message] + lines[1..end], end)
}

// Returns a panic's message. After a timeout it lists the tests, each with a time that varies.
fn go_message(lines: [Str]) -> List<Str> {
  is_timeout = lines[0].starts_with("panic: test timed out")
  lines.map(line => if is_timeout { line.cut_text(" (").0 } else { line })
}

fn is_between_stacks(line: Str) -> Bool {
  line.is_empty() or ["\t", "[signal ", "goroutine "].any(start => line.starts_with(start))
}

fn is_go_fatal(line: Str) -> Bool { line.starts_with("fatal error: ") }

// Skips the runtime's own stack, which a fatal error such as a stack overflow prints first.
fn after_runtime_stack(lines: [Str], message_end: Size) -> Size {
  heading = run_end(lines, message_end, is_between_stacks)
  if lines.get(heading) != "runtime stack:" { return message_end }

  var end = heading + 1
  while lines[end..] is [_, location, ..] and location.starts_with("\t") { end += 2 }
  end
}

// Returns the end of a panic's message, if there are goroutines below it. Before Go 1.23, its later
// lines weren't indented. Each thread that meets a fatal error may print it, so only the last
// counts.
fn go_message_end(lines: [Str]) -> Size? {
  end = run_end(lines, 1, line => {
    not line.is_empty()
      and not (is_go_fatal(line) and is_go_fatal(lines[0]))
      and not ["panic: ", "\tpanic: ", "[signal ", "goroutine "].any(
        start => line.starts_with(start)
      )
  })

  stacks = after_runtime_stack(lines, end)
  below = lines[stacks..run_end(lines, stacks, is_between_stacks)]
  if below.any(line => line.starts_with("goroutine ")) { end } else { none }
}

// A Go panic or fatal error. Its frames are a line for the call, whose arguments vary, and one for
// the file. The first goroutine may have none of the project's own, as when a test times out.
pub fn go_panic(lines: [Str]) -> Found? {
  // Compilers say `fatal error: ` too, so only its goroutines make it Go's.
  message_end = if lines[0].starts_with("panic: ") {
    go_message_end(lines) else 1
  } else if is_go_fatal(lines[0]) {
    try go_message_end(lines)
  } else {
    return none
  }

  var at = after_runtime_stack(lines, message_end)
  var kept = go_message(lines[..message_end]), file: Str? = none
  while file is none and lines.get(at) is some(next) and is_between_stacks(next) {
    at = run_end(lines, at, is_between_stacks)
    while lines[at..] is [call, location, ..] and location.starts_with("\t") {
      place = location.cut_text(" +0x").0.cut_text(" fp=0x").0
      frame_file = file_at(place) else break
      if not is_go_library(frame_file, call) {
        kept.push(call.cut_text(" in goroutine ").0.cut_last('(').0)
        kept.push(spaced_paths.go_frame_line(place, frame_file))
        if file is none { file = frame_file }
      }

      at += 2
    }
  }

  // With -trimpath, a file is under its package.
  crash = found(file, kept, at).sharing(lines, line => not is_go_fatal(line))
  Found { ..crash, goes_by_package: true }
}
