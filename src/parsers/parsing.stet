// What the parsers of each tool's output have in common.
//
// A parser is given a log's lines, from one that has its marker to the end. It returns none if they
// don't begin with its kind of error.
import /src/blocks { Block }
import /src/log_lines { indent, is_indented }

// Error blocks, and the number of lines that they took up. An exception's message may quote another
// tool's error, so the rest of its trace is `shared_size` more lines, which other parsers see too.
pub data Found {
  blocks: List<Block>,
  size: Size,
  shared_size: Size = 0,
  foreign: Set<Int> = Set(),      // those of its `size` lines that another job may have printed
  later_line: Size? = none,       // one more line that it takes up, somewhere below those
  goes_by_package: Bool = false,  // whether its files are under packages, and not in a directory
}

const caret_bytes = ascii_set(" \t^~")

pub fn found(file: Str?, lines: [Str], size: Size) -> Found {
  Found { blocks: [Block { file, lines: lines.map(line => Text(line)) }], size }
}

// Lets the other parsers see those of its lines, after the first, that may be another job's.
pub fn Found.sharing(take self, lines: [Str], may_be_foreign: fn(Str) -> Bool) -> Found {
  for at in 1..@size {
    if not is_indented(lines[at]) and may_be_foreign(lines[at]) { @foreign.add(at) }
  }

  self
}

// Returns the position of the first line from `start` on that doesn't belong.
pub fn run_end(lines: [Str], start: Size, belongs: fn(Str) -> Bool) -> Size {
  var end = start
  while end < lines.size and belongs(lines[end]) { end += 1 }
  end
}

// Returns the end of the lines that are nested in the first one.
pub fn nested_end(lines: [Str]) -> Size {
  depth = indent(lines[0])
  run_end(lines, 1, line => line.is_empty() or indent(line) > depth)
}

pub fn is_carets(line: Str) -> Bool { line.has('^') and line.trim_chars(caret_bytes).is_empty() }
