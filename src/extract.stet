// Finds the error blocks in a build's log.
import extra/multi_search
import ./blocks { Block }
import ./locations { is_quoted_source }
import ./log_lines
import ./parsers/compilers
import ./parsers/exceptions { Messages }
import ./parsers/gcc_origins { Origins }
import ./parsers/go
import ./parsers/go_packages { GoPackage }
import ./parsers/go_tests { GoTests }
import ./parsers/google_tests { GoogleTests }
import ./parsers/java
import ./parsers/line_owners { LineOwners }
import ./parsers/linkers
import ./parsers/make_dirs { MakeDirs }
import ./parsers/node_crashes
import ./parsers/node_tests
import ./parsers/parsing { Found }
import ./parsers/pytest
import ./parsers/python
import ./parsers/python_groups
import ./parsers/rust
import ./parsers/rust_tests { RustTests }

// A parser is only tried on a line that has one of its markers.
type Format =
  | located_error
  | rust_error
  | go_error
  | maven_error
  | linker_errors
  | python_group
  | python_traceback
  | python_syntax_error
  | exception_trace
  | node_crash
  | go_panic
  | rust_panic
  | pytest_failure
  | google_test_failure
  | google_test_status
  | node_test_failure
  | go_test_failure
  | go_test_running
  | rust_test_failure
  | rust_test_list
  | go_package
  | instantiation
  | call_chain
  | make_directory

const markers: List<(Text, Format)> = [
  (": error", :located_error),
  (": fatal error", :located_error),
  (" - error TS", :located_error),
  ("error: ", :rust_error),
  ("error[E", :rust_error),
  (".go:", :go_error),
  (".java:[", :maven_error),
  ("n function `", :linker_errors),
  (": undefined reference to ", :linker_errors),
  (": multiple definition of ", :linker_errors),
  (": cannot find ", :linker_errors),
  ("Exception Group Traceback", :python_group),
  ("| Traceback", :python_group),
  ("Traceback (most recent call last):", :python_traceback),
  ("\", line ", :python_syntax_error),
  ("Exception", :exception_trace),
  ("Error", :exception_trace),
  ("Failure", :exception_trace),
  ("Throwable", :exception_trace),
  ("panic: ", :go_panic),
  ("fatal error: ", :go_panic),
  (" panicked at ", :rust_panic),
  ("_ test", :pytest_failure),
  ("_ Test", :pytest_failure),
  ("_ ERROR ", :pytest_failure),
  ("__ ", :pytest_failure),
  (": Failure", :google_test_failure),
  ("[ RUN      ] ", :google_test_status),
  ("[       OK ]", :google_test_status),
  ("[  FAILED  ]", :google_test_status),
  ("[  SKIPPED ]", :google_test_status),
  ("[==========]", :google_test_status),
  ("not ok ", :node_test_failure),
  ("--- FAIL: ", :go_test_failure),
  ("=== RUN ", :go_test_running),
  ("=== CONT ", :go_test_running),
  ("=== NAME ", :go_test_running),
  (" stdout ----", :rust_test_failure),
  ("successes:\n", :rust_test_list),
  ("failures:\n", :rust_test_list),
  ("# ", :go_package),
  (": In instantiation of ", :instantiation),
  (": In substitution of ", :instantiation),
  ("inlined from ", :call_chain),
  (" expansion of ", :call_chain),
  (": Entering directory ", :make_directory),
  (": Leaving directory ", :make_directory),
] + line_number_markers()

// Node names a script with nothing but a line number after it, and the script may have any name.
fn line_number_markers() -> List<(Text, Format)> {
  List.filled_by(10, digit => ("{digit}\n", Format.node_crash))
}

pub type Extractor { searcher: multi_search.Searcher }

pub fn Extractor.new() -> Extractor {
  needles = markers.map(marker => marker.0.bytes)
  searcher = multi_search.compile(needles, :overlapping, ignore_case: false)
    else panic("the markers are few, and none is empty")
  Extractor { searcher }
}

// A line that has markers, and the formats that they belong to, from left to right.
data MarkedLine { index: Size, formats: List<Format> }

fn Extractor.marked_lines(self, log: Str, lines: [Str]) -> List<MarkedLine> {
  var marked = List<MarkedLine>(), index = 0, line_start = 0
  @searcher.each_end(log, (end, marker) => {
    // A marker may end with its line's LF.
    while end > line_start + lines[index].size + 1 {
      line_start += lines[index].size + 1
      index += 1
    }

    if marked.last()?.index != index { marked.push(MarkedLine { index, formats: [] }) }
    _ = marked[marked.size - 1].formats.push_unique(markers[marker].1)
  })

  marked
}

// What the lines so far have said about those that follow.
type Context {
  make_dirs: MakeDirs = MakeDirs.new(),
  google_tests: GoogleTests = GoogleTests.new(),
  go_tests: GoTests = GoTests.new(),
  rust_tests: RustTests = RustTests.new(),
  go_package: GoPackage = GoPackage.new(),
  origins: Origins = Origins.new(),
  messages: Messages = Messages.new(),
}

fn Context.parse(edit self, format: Format, edit lines: [Str]) -> Found? {
  match format {
    :located_error => @at_origin(try compilers.located_error(lines), lines)
    :rust_error => rust.rust_error(lines)
    :go_error => go.go_error(lines)
    :maven_error => java.maven_error(lines)
    :linker_errors => linkers.linker_errors(lines)
    :python_group => python_groups.python_group(edit lines)
    :python_traceback => python.python_traceback(lines)
    :python_syntax_error => python.python_syntax_error(lines)
    :exception_trace => exceptions.exception_trace(lines, edit @messages)
    :node_crash => node_crashes.node_crash(lines, edit @messages)
    :go_panic => go.go_panic(lines)
    :rust_panic => @rust_tests.crash(lines)
    :pytest_failure => pytest.pytest_failure(lines)
    :google_test_failure => @google_tests.failure(lines)
    :google_test_status => {
      @google_tests.follow(lines[0])
      none
    }
    :node_test_failure => node_tests.node_test_failure(lines)
    :go_test_failure => @go_tests.failure(lines)
    :go_test_running => {
      @go_tests.follow(lines)
      none
    }
    :rust_test_failure => @rust_tests.failure(lines)
    :rust_test_list => {
      @rust_tests.follow(lines[0])
      none
    }
    :go_package => {
      @go_package.follow(lines)
      none
    }
    :instantiation => {
      @origins.follow_instantiation(lines)
      none
    }
    :call_chain => {
      @origins.follow_calls(lines)
      none
    }
    :make_directory => {
      @make_dirs.follow(lines[0])
      none
    }
  }
}

fn Context.at_origin(self, take found: Found, lines: [Str]) -> Found {
  for edit block in found.blocks {
    block.file = block.file.map(file => @origins.source_file(file, lines))
  }

  found
}

fn Context.in_directory(self, take found: Found, lines: [Str]) -> Found {
  if found.goes_by_package { return found }
  for edit block in found.blocks {
    block.file =
      block.file.map(file => @make_dirs.resolve(file) else @go_package.resolve(file, lines))
  }

  found
}

// Returns the log's error blocks, in order.
pub fn Extractor.blocks(self, raw_log: Str) -> List<Block> {
  log = node_tests.with_traces_of_crashed_files(log_lines.clean(raw_log))
  var lines = log.split('\n').list()
  var blocks = List<Block>(), context = Context {}, owners = LineOwners.new(lines.size)
  for line in @marked_lines(log, lines) {
    at = line.index
    if is_quoted_source(lines[at]) { continue }
    for format in line.formats {
      if not owners.is_open(at, is_trace: format is :exception_trace | :node_crash) { continue }
      parsed = context.parse(format, edit lines[at..]) else continue
      if not owners.admits(at, lines[at], parsed.blocks) { continue }
      owners.add(at, parsed.holds)
      blocks.append(context.in_directory(parsed, lines[at..]).blocks)
    }
  }

  blocks
}
