// Rewrites paths that have spaces. `/srv/my job/a.c` may be one path, and `/srv/ann has no src/a.c`
// is two, so it depends on where in its line the text is.
import /src/locations { positions_size, symbol_markers }
import /src/source_paths {
  BuildDir, is_absolute, is_made_up, named_build_dir_size, names_of, path_before, starts_with_drive,
  temp_dir_size,
}
import /src/weights { is_same_or_lighter, weight }
import ./replacements { Replacement }

// How well a line shows that text with spaces is one path.
type Spot =
  | frame      // it's in a Python or Node frame, whose path may be relative
  | delimited  // it's in quotes, or where a tool prints a location
  | prose      // nothing does, so it may be a path, some words and another path

// Returns a replacement if `rest` begins with a path in quotes, which may have spaces in it.
pub fn replacement_for_quote(rest: Str, build_dirs: [BuildDir]) -> Replacement? {
  claim if result is some(replacement) { replacement.is_progress(rest) }

  quote = if rest.starts_with("\"") {
    "\""
  } else if rest.starts_with("'") {
    "'"
  } else {
    return none
  }

  (quoted, some(after)) = rest[1..].cut_text(quote) else return none
  if not source_paths.is_source_file(quoted) { return none }
  is_frame = after.starts_with(", line ")  // as in Python's `File "a.py", line 3`
  spot = if is_frame { Spot.frame } else { Spot.delimited }
  path = try normalize_at(spot, quoted, build_dirs)
  Replacement { size: quoted.size + 2, text: "{quote}{path}{quote}" }
}

// Rewrites a path that has spaces and no quotes, if the line shows where it begins and ends. In
// prose, nothing does. `indentation` is what has been trimmed from the line's start.
pub fn without_spaced_build_dir(line: Str, indentation: Str, build_dirs: [BuildDir]) -> Text {
  claim is_same_or_lighter(result, line)

  start = path_start(line, build_dirs)
  rest = line[start..]
  path = path_before(rest, ":")
  after = rest[path.size..]
  is_file = source_paths.is_source_file(path) or (start > 0 and positions_size(after) > 0)
  if not is_file or not has_spaced_folder(path) { return line }

  spot = spot_of(indentation, line[..start], path, after)
  if spot is not :frame and has_later_relative_path(path, build_dirs) { return line }
  rewritten = normalize_at(spot, path, build_dirs) else return line
  prove line == line[..start] + path + after
  line[..start] + rewritten + after
}

// Returns where a path would begin in a frame, in an item of a list, or in any other line.
fn path_start(line: Str, build_dirs: [BuildDir]) -> Size {
  claim result <= line.size and (result == 0 or line[result - 1] is ' ' | '(')

  if line.starts_with("at ") and line.ends_with(")") {
    for at in 1..line.size {
      if line[at - 1] == '(' and (line[at] == '/' or starts_with_drive(line.bytes[at..])) {
        return at
      }
    }

    // A relative path follows the call's name, or that of the innermost `eval`'s caller.
    if source_paths.has_relative_dir(build_dirs)
        and (line.cut_last_text("(eval at ").1 else line).cut_text(" (") is (_, some(location)) {
      return line.size - location.size
    }
  }

  for start in ["at async "[..], "at ", "- "] {
    if line.starts_with(start) { return start.size }
  }

  0
}

// Whether this is one path, and only its folders have spaces.
fn has_spaced_folder(text: Str) -> Bool {
  (_, some(last_word)) = text.cut_last(' ') else return false
  (last_word.has('/') or last_word.has('\\'))
    and not text.contains(" /")
    and not text.contains("(/")
}

// Whether a word after the first is in a relative DIR, as in `job-1/cc job-1/a.c`.
fn has_later_relative_path(text: Str, build_dirs: [BuildDir]) -> Bool {
  source_paths.has_relative_dir(build_dirs) and (text.cut(' ').1 else "").words().any(word => {
    source_paths.normalize_in_message(word, build_dirs) is not none
  })
}

// Returns where an unquoted `path` is, given what's around it.
fn spot_of(indentation: Str, before: Str, path: Str, after: Str) -> Spot {
  rest = after[positions_size(after)..]
  has_position = rest.size < after.size
  if before.starts_with("at ") and has_position and (before.ends_with("(") or rest.is_empty()) {
    return :frame
  }

  is_linker_place = symbol_markers.any(marker => rest.starts_with(marker))
  is_go_frame = indentation.has('\t')
    and path.ends_with(".go")
    and has_position
    and (rest.is_empty() or rest.starts_with(" +0x") or rest.starts_with(" fp=0x"))
  if is_linker_place or is_go_frame { :delimited } else { :prose }
}

// Returns the line that a block should keep of a Go frame's `place`, which is a tab, `file` and a
// position. The file is enough unless it has spaces, when `spot_of` needs the rest to see a frame.
pub fn go_frame_line(place: Str, file: Str) -> Str {
  if file.has(' ') and file.ends_with(".go") { place } else { file }
}

// Rewrites `text`, if it's one path that's in a build directory or a temporary one.
fn normalize_at(spot: Spot, text: Str, build_dirs: [BuildDir]) -> Text? {
  claim if result is some(rewritten) { weight(rewritten) < weight(text) }

  if not text.has(' ') { return source_paths.normalize_in_message(text, build_dirs) }
  if not source_paths.may_be_path(text) { return none }
  source_paths.normalize_under(try dirs_for_spaced(text, spot, build_dirs), text, build_dirs)
}

// Returns the DIRs that text with spaces may be in, or none if it isn't taken for one path.
fn dirs_for_spaced(text: Str, spot: Spot, build_dirs: [BuildDir]) -> List<BuildDir>? {
  if spot is :frame { return copy build_dirs }

  // Nothing shows where a relative path begins, and `job-runner can't read src/a.c` isn't in a
  // `job-*`. So the spaces in its first name have to be the DIR's own.
  dirs = build_dirs.filter(dir => spaces_in_first_name(dir) == spaces_in_first_name(text))
  if spot is :delimited { return dirs }

  // A later path's `..` would cancel the name that has the words, as in
  // `/tmp/tmp1 has no ../../a.c`.
  (first_word, some(rest)) = text.cut(' ') else return dirs
  before_parent = "{first_word} {rest.replace(`\`, "/").cut_text("/../").0}"
  if takes_in_space(text, dirs) or takes_in_space(before_parent, dirs) { return none }
  dirs.filter(dir => spells_spaces(dir, names_of(text)))
}

fn spaces_in_first_name(path: Str) -> Size { (names_of(path).first() else "").count(" ") }

// Whether each space in these names is the DIR's own, wherever it has a `*`.
fn spells_spaces(dir: BuildDir, names: [Str]) -> Bool {
  every at, pattern in names_of(dir) {
    not pattern.has('*') or (names.get(at) is some(name) and name.count(" ") == pattern.count(" "))
  }
}

// Whether a `*` or a made-up name would take in a space, if this were one path.
fn takes_in_space(text: Str, build_dirs: [BuildDir]) -> Bool {
  (names, is_rooted) = (names_of(text), is_absolute(text))
  if named_build_dir_size(names, is_rooted, build_dirs) is not none {
    spelled = build_dirs.filter(dir => spells_spaces(dir, names))
    return named_build_dir_size(names, is_rooted, spelled) is none
  }

  is_rooted
    and temp_dir_size(names) is some(size)
    and names.get(size) is some(name)
    and name.has(' ')
    and is_made_up(name)
}
