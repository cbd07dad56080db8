// Follows GCC through a template's instantiation. A mistake in using a standard template is
// reported in the system's header, and only the `required from` lines say who used it.
import ./log_lines { is_indented }
import ./parsing { file_at }
import ./source_paths { is_system_header }

pub type Instantiation {
  // The first place outside system headers that required it.
  user: Text?,

  // The number of lines from its end to the log's end.
  lines_after: Size,
}

// Returns the file in `In file included from a.h:1,` or in the `from a.cc:2:` below it.
fn includer(line: Str) -> Str? {
  place = try line.trim_start().trim_prefix("In file included ").strip_prefix("from ")
  file_at(place.trim_suffix(":").trim_suffix(","))
}

// Whether this is like `a.cc: In function 'f':` or `a.cc: At global scope:`.
fn is_new_scope(line: Str) -> Bool {
  (_, some(scope)) = line.cut_text(": ") else return false
  scope.starts_with("In ") or scope.starts_with("At ")
}

// Whether an error or a warning in `file` is still about the instantiation in `header`. GCC doesn't
// mark where one ends, so this goes by the files that it has named so far.
fn is_continued(
  file: Str,
  header: Str,
  named: Set<Text>,
  includers: [Str],
  is_apart: Bool,
) -> Bool {
  outermost =
    includers.last() else return named.has(file) or (is_system_header(file) and not is_apart)

  // The next file's compilation begins with a chain of includes that leads to it.
  (named.has(outermost) or is_system_header(outermost))
    and (file == header or is_system_header(includers[0]))
}

// Reads from `a.h: In instantiation of …` or `a.h: In substitution of …` to its last diagnostic.
pub fn read_instantiation(lines: [Str]) -> Instantiation? {
  if not is_new_scope(lines[0]) { return none }
  header = lines[0].cut_text(": ").0.trim_start()
  var user: Text? = none, named = Set.of([Text(header)]), size = 1

  // What has come since the last diagnostic. In a parallel build, that may be another job's output.
  var includers = List<Str>(), is_apart = false
  for at in 1..lines.size {
    line = lines[at]
    if is_new_scope(line) or line.contains(": *** ") { break }
    if includer(line) is some(file) {
      includers.push(file)
    } else if line.cut_text(": ") is (place, some(message)) and file_at(place) is some(file) {
      is_detail = is_indented(message) or message.starts_with("note: ")
      if not is_detail and not is_continued(file, header, named, includers, is_apart) { break }
      if user is none
          and is_indented(message)
          and message.contains("required from ")
          and not is_system_header(file) {
        user = file
      }

      named.add(file)
      for name in includers { named.add(name) }
      includers.clear()
      is_apart = false
      size = at + 1
    } else if not line.is_empty() and not is_indented(line) {
      is_apart = true
    }
  }

  Instantiation { user, lines_after: lines.size - size }
}

// Returns the source file of an error in `file`, which `lines` begin with.
pub fn Instantiation.source_file(self, file: Str, lines: [Str]) -> Text {
  if lines.size > @lines_after and is_system_header(file) and @user is some(user) {
    user
  } else {
    file
  }
}
