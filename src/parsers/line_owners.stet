// Says whose line each line of a log is. One error may be printed inside another, and it has to be
// found there, while the outer one's own words mustn't be listed as a second error.
//
// Each error that's found says how firmly it holds each of its lines. Whether another may begin on
// one of them is decided here, and nowhere else.
import /src/blocks { Block }
import /src/log_lines { is_indented }

// From the loosest hold to the firmest. Where errors overlap, the firmest counts.
pub type Hold =
  | free    // it's no part of the error
  | quoted  // it's in a trace, below the start of a message that may quote another tool's output
  | shared  // it's in the error's block, but another job may have printed it
  | taken   // it's the error's alone

// Whether an error that's parsed on a line counts. A message may begin `error: `, and in a trace's,
// an indented `error: 'x',` is a field of a value that's being compared. So there it takes a file.
table is_new_error(hold: Hold, has_file: Bool, is_indented_line: Bool) -> Bool {
  :free   | _     | _     => true
  :quoted | true  | _     => true
  :quoted | false | false => true
  :quoted | false | true  => false
  :shared | true  | _     => true
  :shared | false | _     => false
  :taken  | _     | _     => false
}

pub type LineOwners {
  holds: List<Hold>,

  // The end of the latest trace that has quoted lines. What looks like a trace in it is a part of
  // it, such as one of its causes.
  trace_end: Size = 0,
}

pub fn LineOwners.new(line_count: Size) -> LineOwners {
  LineOwners { holds: List.filled(line_count, Hold.free) }
}

// Whether a parser may read from this line. `is_trace` is for those of Java's and Node's traces.
pub fn LineOwners.is_open(self, at: Size, is_trace: Bool) -> Bool {
  @holds[at] is not :taken and not (is_trace and at < @trace_end)
}

// Whether the blocks that a parser has read from `line`, which is at `at`, are errors of their own.
pub fn LineOwners.admits(self, at: Size, line: Str, blocks: [Block]) -> Bool {
  is_new_error(@holds[at], blocks.any(block => block.file is not none), is_indented(line))
}

// Records an error's holds on the lines from `start` on.
pub fn LineOwners.add(edit self, start: Size, holds: [Hold]) {
  for offset, hold in holds {
    if Int(hold) > Int(@holds[start + offset]) { @holds[start + offset] = hold }
  }

  if holds.last() == :quoted { @trace_end = start + holds.size }
}
