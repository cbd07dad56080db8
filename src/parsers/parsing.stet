// What the parsers of each tool's output have in common.
//
// A parser is given a log's lines, from one that has its marker to the end. It returns none if they
// don't begin with its kind of error.
import /src/blocks { Block }
import /src/log_lines { indent, is_indented }
import ./line_owners { Hold }

pub data Found {
  blocks: List<Block>,
  holds: List<Hold>,              // one for each line, from the first that the parser was given
  goes_by_package: Bool = false,  // whether its files are under packages, and not in a directory
}

const caret_bytes = ascii_set(" \t^~")

pub fn block_of(file: Str?, lines: [Str]) -> Block {
  Block { file, lines: lines.map(line => Text(line)) }
}

pub fn taking(size: Size) -> List<Hold> { List.filled(size, Hold.taken) }

// One block, which takes the first `size` lines.
pub fn found(file: Str?, lines: [Str], size: Size) -> Found {
  Found { blocks: [block_of(file, lines)], holds: taking(size) }
}

// Shares those of its taken lines, after the first, that are unindented and may be another job's.
pub fn Found.sharing(take self, lines: [Str], may_be_foreign: fn(Str) -> Bool) -> Found {
  for at in 1..@holds.size {
    if @holds[at] is :taken and not is_indented(lines[at]) and may_be_foreign(lines[at]) {
      @holds[at] = :shared
    }
  }

  self
}

// Returns the position of the first line from `start` on that doesn't belong.
pub fn run_end(lines: [Str], start: Size, belongs: fn(Str) -> Bool) -> Size {
  var end = start
  while end < lines.size and belongs(lines[end]) { end += 1 }
  end
}

// Returns the end of the lines that are nested in the first one.
pub fn nested_end(lines: [Str]) -> Size {
  depth = indent(lines[0])
  run_end(lines, 1, line => line.is_empty() or indent(line) > depth)
}

pub fn is_carets(line: Str) -> Bool { line.has('^') and line.trim_chars(caret_bytes).is_empty() }
