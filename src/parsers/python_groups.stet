// Reads Python's exception groups, which print each traceback behind a margin:
//
//     + Exception Group Traceback (most recent call last):
//     |   File "main.py", line 5, in main
//     | ExceptionGroup: failed (1 sub-exception)
//     +-+---------------- 1 ----------------
//       | Traceback (most recent call last):
import /src/log_lines { indent, is_indented }
import ./parsing { Found, run_end }
import ./python { traceback_header }

const group_header = "Exception Group {traceback_header}"

fn after_bar(line: Str) -> Str? { line.trim_start().strip_prefix("|")?.trim_prefix(" ") }

// A logger may put its own words before the outermost group's.
fn is_group_header(line: Str) -> Bool { line.ends_with(group_header) }

fn is_inner_header(line: Str) -> Bool { is_indented(line) and after_bar(line) == traceback_header }

fn is_header(line: Str) -> Bool { is_group_header(line) or is_inner_header(line) }

fn ends_group_message(line: Str) -> Bool {
  line.ends_with(" sub-exception)") or line.ends_with(" sub-exceptions)")
}

// Whether any member has a traceback, in the group that `lines` begin with and whose margin is at
// `depth`. Lines with no margin are passed over, since a message's later lines may have none.
fn has_inner_traceback(lines: [Str], depth: Size) -> Bool {
  start =
    run_end(lines, 1, line => not is_header(line) and not line.trim_start().starts_with("+-+"))
  if start == lines.size or is_header(lines[start]) { return false }

  // If the group was cut off, these members may be those of one with no traceback of its own.
  if lines[..start].count(ends_group_message) > 1 { return false }

  end = run_end(lines, start + 1, line => {
    has_margin = after_bar(line) is not none or line.trim_start().starts_with("+-")
    not is_header(line) and not (has_margin and indent(line) <= depth)
  })

  lines.get(end) is some(line) and is_header(line) and indent(line) > depth
}

// Reads a traceback of a group's, or of one of its members'. It takes the margin off that
// exception's lines, so that the other parsers see the rest of its message as they would anywhere.
pub fn python_group(edit lines: [Str]) -> Found? {
  first_frame = try lines.get(1)
  if not is_header(lines[0]) or after_bar(first_frame) is none { return none }
  depth = indent(first_frame)
  is_replaced = is_group_header(lines[0]) and has_inner_traceback(lines, depth)

  lines[0] = traceback_header
  for at in 1..lines.size {
    if indent(lines[at]) != depth or is_group_header(lines[at]) { break }
    lines[at] = after_bar(lines[at]) else break
  }

  found = try python.python_traceback(lines)
  if is_replaced { Found { ..found, blocks: [] } } else { found }
}
