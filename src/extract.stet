// Finds the error blocks in a build's log.
import extra/multi_search
import ./compilers
import ./errors { Block }
import ./linkers
import ./log_lines
import ./parsing { Found }

// A parser is only tried on a line that has one of its markers.
type Format = located_error | rust_error | go_error | maven_error | linker_errors

const markers: List<(Text, Format)> = [
  (": error", :located_error),
  (": fatal error", :located_error),
  (" - error TS", :located_error),
  ("error: ", :rust_error),
  ("error[E", :rust_error),
  (".go:", :go_error),
  (".java:[", :maven_error),
  ("n function `", :linker_errors),
  (": undefined reference to ", :linker_errors),
  (": multiple definition of ", :linker_errors),
  (": cannot find ", :linker_errors),
]

pub type Extractor { searcher: multi_search.Searcher }

pub fn Extractor.new() -> Extractor {
  needles = markers.map(marker => marker.0.bytes)
  searcher = multi_search.compile(needles, :overlapping, ignore_case: false)
    else panic("the markers are few, and none is empty")
  Extractor { searcher }
}

// A line that has markers, and the formats that they belong to, from left to right.
data MarkedLine { index: Size, formats: List<Format> }

fn Extractor.marked_lines(self, log: Str, lines: [Str]) -> List<MarkedLine> {
  var marked = List<MarkedLine>(), index = 0, line_start = 0
  @searcher.each_end(log, (end, marker) => {
    while end > line_start + lines[index].size {
      line_start += lines[index].size + 1
      index += 1
    }

    if marked.last()?.index != index { marked.push(MarkedLine { index, formats: [] }) }
    _ = marked[marked.size - 1].formats.push_unique(markers[marker].1)
  })

  marked
}

fn parse(format: Format, lines: [Str]) -> Found? {
  match format {
    :located_error => compilers.located_error(lines)
    :rust_error => compilers.rust_error(lines)
    :go_error => compilers.go_error(lines)
    :maven_error => compilers.maven_error(lines)
    :linker_errors => linkers.linker_errors(lines)
  }
}

// Returns the log's error blocks, in order. No line is in two of them.
pub fn Extractor.blocks(self, raw_log: Str) -> List<Block> {
  log = log_lines.clean(raw_log)
  lines = log.split('\n').list()
  var blocks = List<Block>(), unread = 0
  for line in @marked_lines(log, lines) {
    for format in line.formats {
      if line.index < unread { break }
      found = parse(format, lines[line.index..]) else continue
      blocks.append(found.blocks)
      unread = line.index + found.size
    }
  }

  blocks
}
