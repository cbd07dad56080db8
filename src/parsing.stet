// What the parsers of each tool's output have in common.
//
// A parser is given a log's lines, from one that has its marker to the end. It returns none if they
// don't begin with its kind of error.
import ./errors { Block }
import ./log_lines { is_indented }
import ./source_paths

// Error blocks, and the number of lines that they took up. An exception's message may quote another
// tool's error, so the rest of its trace is `shared_size` more lines, which other parsers see too.
pub data Found {
  blocks: List<Block>,
  size: Size,
  shared_size: Size = 0,
  foreign: Set<Int> = Set(),      // those of its `size` lines that another job may have printed
  later_line: Size? = none,       // one more line that it takes up, somewhere below those
  goes_by_package: Bool = false,  // whether its files are under packages, and not in a directory
}

const digits = ascii_set("0123456789")
const digits_and_commas = ascii_set("0123456789,")
const caret_bytes = ascii_set(" \t^~")

pub fn found(file: Str?, lines: [Str], size: Size) -> Found {
  Found { blocks: [Block { file, lines: lines.map(line => Text(line)) }], size }
}

// Lets the other parsers see those of its lines, after the first, that may be another job's.
pub fn Found.sharing(take self, lines: [Str], may_be_foreign: fn(Str) -> Bool) -> Found {
  for at in 1..@size {
    if not is_indented(lines[at]) and may_be_foreign(lines[at]) { @foreign.add(at) }
  }

  self
}

// Returns the position of the first line from `start` on that doesn't belong.
pub fn run_end(lines: [Str], start: Size, belongs: fn(Str) -> Bool) -> Size {
  var end = start
  while end < lines.size and belongs(lines[end]) { end += 1 }
  end
}

pub fn is_carets(line: Str) -> Bool { line.has('^') and line.trim_chars(caret_bytes).is_empty() }

// Returns what comes before a final `:12`.
pub fn before_number(text: Str) -> Str? {
  rest = text.trim_end_chars(digits)
  if rest.size < text.size { rest.strip_suffix(":") } else { none }
}

// Returns what comes before a final `:12`, `:12:5` or `(12,5)`.
fn before_position(location: Str) -> Str? {
  if before_number(location) is some(rest) { return before_number(rest) else rest }
  numbers = try location.strip_suffix(")")
  rest = numbers.trim_end_chars(digits_and_commas)
  if rest.size < numbers.size { rest.strip_suffix("(") } else { none }
}

// Returns the file of a location that has a line number. A file's name may have spaces, so what
// comes before it is only dropped if it plainly ends, as `vet: ` or `[3/80] ` does.
pub fn file_at(location: Str) -> Str? {
  var file = try before_position(location.trim())
  for prefix_end in [": ", "] ", "> "] {
    if not source_paths.is_absolute(file) and file.cut_text(prefix_end) is (_, some(rest)) {
      file = rest.trim_start()
    }
  }

  if file.is_empty() { none } else { file }
}
