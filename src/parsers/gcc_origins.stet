// Follows GCC through a template's instantiation, an inlined call or a constexpr one. A mistake in
// using the standard library is reported in the system's header, and only the `required from`,
// `inlined from` or `in 'constexpr' expansion of` lines say who used it.
import /src/locations { file_at, is_quoted_source }
import /src/log_lines { is_indented }
import /src/source_paths { is_system_header }
import ./bookmarks { Bookmark }

// An instantiation or a chain of calls, with its diagnostics.
type Origin {
  // The first place outside system headers that led to it.
  user: Text?,

  // The first line after it.
  end: Bookmark,
}

type Instantiation { origin: Origin, first_diagnostic: Bookmark }

// The latest of each. An instantiation may have several chains of calls in it.
pub type Origins { instantiation: Instantiation? = none, calls: Origin? = none }

pub fn Origins.new() -> Origins { Origins {} }

// Returns the file in `In file included from a.h:1,` or in the `from a.cc:2:` below it.
fn includer(line: Str) -> Str? {
  place = try line.trim_start().trim_prefix("In file included ").strip_prefix("from ")
  file_at(place.trim_suffix(":").trim_suffix(","))
}

// Returns the file in `inlined from 'f' at a.c:3:25:`.
fn inliner(line: Str) -> Str? {
  call = try line.trim_start().strip_prefix("inlined from ")
  place = try (call.cut_text("’ at ").1 else call.cut_text("' at ").1)
  file_at(place.trim_suffix(":").trim_suffix(","))
}

// Returns the file in `a.cc:3:23:   in 'constexpr' expansion of 'f()'`.
fn expander(line: Str) -> Str? {
  (place, some(message)) = line.cut_text(":   in ") else return none
  if message.cut_text(" expansion of ").0 is not "'constexpr'" | "‘constexpr’" | "constexpr" {
    return none
  }

  file_at(place)
}

// Whether this is like `a.cc: In function 'f':` or `a.cc: At global scope:`, or like the
// `In function 'f',` above an inlined call.
fn is_new_scope(line: Str) -> Bool {
  if line.trim_start().starts_with("In ") and line.ends_with(",") { return includer(line) is none }
  (_, some(scope)) = line.cut_text(": ") else return false
  scope.starts_with("In ") or scope.starts_with("At ")
}

// Whether an error or a warning in `file` is still about the instantiation in `header`. GCC doesn't
// mark where one ends, so this goes by the files that it has named so far.
fn is_continued(
  file: Str,
  header: Str,
  named: Set<Text>,
  includers: [Str],
  is_apart: Bool,
) -> Bool {
  outermost =
    includers.last() else return named.has(file) or (is_system_header(file) and not is_apart)

  // The next file's compilation begins with a chain of includes that leads to it.
  (named.has(outermost) or is_system_header(outermost))
    and (file == header or is_system_header(includers[0]))
}

// Reads from `a.h: In instantiation of …` or `a.h: In substitution of …` to its last diagnostic.
fn read_instantiation(lines: [Str]) -> Instantiation? {
  if not is_new_scope(lines[0]) { return none }
  header = lines[0].cut_text(": ").0.trim_start()
  var user: Text? = none, named = Set.of([Text(header)]), size = 1
  var first_diagnostic: Size? = none

  // What has come since the last diagnostic. In a parallel build, that may be another job's output.
  var includers = List<Str>(), is_apart = false
  for at in 1..lines.size {
    line = lines[at]
    if is_new_scope(line) or line.contains(": *** ") { break }
    if includer(line) is some(file) {
      includers.push(file)
    } else if not includers.is_empty() and expander(line) is not none {
      continue  // The includes belong to the diagnostic below, which may be another file's.
    } else if line.cut_text(": ") is (place, some(message)) and file_at(place) is some(file) {
      is_detail = is_indented(message) or message.starts_with("note: ")
      if not is_detail and not is_continued(file, header, named, includers, is_apart) { break }
      if user is none
          and is_indented(message)
          and message.contains("required from ")
          and not is_system_header(file) {
        user = file
      }

      if first_diagnostic is none and not is_indented(message) { first_diagnostic = at }
      named.add(file)
      for name in includers { named.add(name) }
      includers.clear()
      is_apart = false
      size = at + 1
    } else if not line.is_empty() and not is_indented(line) {
      is_apart = true
    }
  }

  Instantiation {
    origin: Origin { user, end: Bookmark(lines, size) },
    first_diagnostic: Bookmark(lines, first_diagnostic else size),
  }
}

// Reads a chain of calls, and the diagnostic that it leads to. GCC repeats a constexpr chain for
// each error, but an inlined one only if the function has changed.
fn read_calls(lines: [Str]) -> Origin {
  is_inlined = inliner(lines[0]) is not none
  var user: Text? = none, header: Str? = none, size = 1
  for at, line in lines {
    if is_quoted_source(line) { continue }
    is_end = line.contains(": *** ") or line.ends_with(" being treated as errors")
    if is_end or is_new_scope(line) or includer(line) is not none { break }
    if (inliner(line) else expander(line)) is some(file) {
      if header is not none { break }
      if user is none and not is_system_header(file) { user = file }
      size = at + 1
    } else if line.cut_text(": ") is (place, some(_)) and file_at(place) is some(file) {
      if header is not none and (header != file or not is_inlined) { break }
      header = file
      size = at + 1
    }
  }

  Origin { user, end: Bookmark(lines, size) }
}

pub fn Origins.follow_instantiation(edit self, lines: [Str]) {
  @instantiation = read_instantiation(lines)
}

// Reads the chain of calls that `lines` begin with, unless its first line was further up.
pub fn Origins.follow_calls(edit self, lines: [Str]) {
  if (inliner(lines[0]) else expander(lines[0])) is none { return }
  if @calls is some(calls) and calls.end.is_ahead(lines) { return }

  // If `required from` lines lead to the same diagnostic, they came first.
  if @instantiation is some(outer)
      and outer.origin.user is not none
      and outer.first_diagnostic.is_ahead(lines) {
    return
  }

  @calls = read_calls(lines)
}

fn Origin.user_at(self, lines: [Str]) -> Text? {
  if @end.is_ahead(lines) { @user } else { none }
}

// Returns the source file of an error in `file`, which `lines` begin with.
pub fn Origins.source_file(self, file: Str, lines: [Str]) -> Text {
  user = (@calls?.user_at(lines) else @instantiation?.origin.user_at(lines)) else return file
  if is_system_header(file) { user } else { file }
}
