// Parses the failures of `cargo test`, and gives a doctest's panic its file.
import /src/byte_sets { separators }
import /src/locations { file_at }
import /src/log_lines { indent }
import ./bookmarks { Bookmark }
import ./exceptions { is_frame }
import ./parsing { Found, found, run_end }
import ./rust

// `end` is the first line after its output.
type Doctest { file: Text, end: Bookmark }

// `cargo test` prints each failed test's output under `failures:`. With --show-output, it prints
// the others' in the same way under `successes:`.
pub type RustTests { is_in_successes: Bool = false, doctest: Doctest? = none }

pub fn RustTests.new() -> RustTests { RustTests {} }

pub fn RustTests.follow(edit self, line: Str) {
  if line.trim() == "successes:" { @is_in_successes = true }
  if line.trim() == "failures:" { @is_in_successes = false }
}

// Returns the test's name in `---- name stdout ----`.
fn rust_heading(line: Str) -> Str? {
  line.trim().strip_prefix("---- ")?.strip_suffix(" stdout ----")
}

// Returns the file in a doctest's name, such as `src/a.rs - a::f (line 1)`.
fn doctest_file(name: Str) -> Str? {
  (file, some(item)) = name.cut_last_text(" - ") else return none
  if item.contains("(line ") { file } else { none }
}

// From the 2024 edition on, rustdoc merges a crate's doctests into one file, and runs that.
fn is_doctest_bundle(path: Str) -> Bool {
  match path.split_in(separators)[..] {
    [.., folder, name] if folder.starts_with("rustdoctest") => name.starts_with("doctest_")
    [.., name] => name.starts_with("doctest_bundle_")
    [] => false
  }
}

// A Rust panic. If it's in the doctests' bundle, only the heading above says whose it is.
pub fn RustTests.crash(self, lines: [Str]) -> Found? {
  var crash = try rust.rust_panic(lines)
  if @doctest is some(doctest) and doctest.end.is_ahead(lines) {
    for edit block in crash.blocks {
      if block.file is some(file) and is_doctest_bundle(file) { block.file = doctest.file }
    }
  }

  crash
}

// Returns the position of the `Err` that a test returned, which is printed after all its own
// output.
fn returned_error(output: [Str], name: Str) -> Size? {
  // With one thread, older versions run each test in `main`.
  for line in output {
    if rust.rust_panic_heading(line) is some((thread, _)) and (thread == name or thread == "main") {
      return none
    }
  }

  for at in reverse 1..output.size {
    // The line after another thread's panic is its message, and one above a frame is Node's.
    if rust.rust_panic_heading(output[at - 1]) is not none { return none }
    text = output[at].trim()
    is_error =
      indent(output[at]) == indent(output[0]) and (text.starts_with("Error: ") or text == "Error:")
    if is_error and not (output.get(at + 1) is some(next) and is_frame(next)) { return at }
  }

  none
}

// A test that failed without a panic. The rest of its output may have other tools' errors.
pub fn RustTests.failure(edit self, lines: [Str]) -> Found? {
  name = try rust_heading(lines[0])
  end = run_end(lines, 1, line => rust_heading(line) is none and line.trim() != "failures:")
  @doctest = doctest_file(name).map(file => Doctest { file, end: Bookmark(lines, end) })
  if @is_in_successes { return none }

  note = lines[..end].find_last_where(line => line.trim().starts_with("note: test did not panic"))
  at = try (note else returned_error(lines[..end], name))
  file = if note is none {
    none
  } else {
    lines[at].cut_text(" at ").1.map(place => file_at(place) else place)
  }

  heading = "FAIL: {name}"
  var failure = found(file, [heading[..], lines[at]], 1)
  failure.holds.grow_to(at, :free)
  failure.holds.push(:taken)
  failure
}
