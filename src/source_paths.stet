// Rewrites a path from a build machine so that it's the same in every build.
//
// Cutting too much from a path would merge two source files, and hide an error. Cutting too little
// only lists an error twice. So a directory is dropped only if it's recognized.
import glob
import ./byte_sets { digits, separators }
import ./weights { cut_is_lighter, file_weight, is_same_or_lighter, weight }

// A build directory that the user names, in which `*` stands for any part of one name.
pub type BuildDir = Text
  where is_absolute(it) or is_valid_relative_dir(it),
    "must be absolute, or else have no .. and a first name that's more than stars"

// Stands first in a path whose directory the log doesn't settle.
pub const unknown_dir = "?"

// A directory is a build's own if it's one of these words and an ID, as in `build-12` or `runs/12`.
const build_words: List<Text> = [
  "build", "builds", "job", "jobs", "run", "runs", "pipeline", "pipelines", "pr", "ci", "pytest",
  "work", "workspace",
]

// Below one of these, a name such as `run-1` is part of the sources.
const source_folders: List<Text> = ["src", "test", "tests", "testdata", "examples"]

const source_extensions: List<Text> = [
  "c", "h", "cc", "hh", "cpp", "hpp", "cxx", "hxx", "inc", "inl", "ipp", "tcc", "cu", "m", "mm",
  "cs", "go", "rs", "java", "kt", "scala", "groovy", "swift", "py", "pyx", "js", "jsx", "mjs", "ts",
  "tsx", "proto", "c++", "h++", "cppm", "ixx", "cjs", "mts", "cts", "pyi",
]

const word_separators = ascii_set("-_.")
const id_bytes = ascii_set("0123456789abcdef-_.")

pub fn is_absolute(path: Str) -> Bool {
  (first, rest) = path.cut_in(separators)
  rest is not none and (first.is_empty() or is_drive(first))
}

fn is_valid_relative_dir(dir: Str) -> Bool {
  names_of(dir).first() is some(first)
    and not first.trim_chars("*").is_empty()
    and not dir.split_in(separators).has("..")
}

pub fn has_relative_dir(build_dirs: [BuildDir]) -> Bool {
  build_dirs.any(dir => not is_absolute(dir))
}

fn is_drive(name: [u8]) -> Bool { name.size == 2 and name[0].is_letter() and name[1] == ':' }

pub fn starts_with_drive(text: [u8]) -> Bool {
  text.size > 2 and is_drive(text[..2]) and separators.has(text[2])
}

// Returns what comes before the first of `ends`. The colon of a Windows drive doesn't end a path.
pub inline fn path_before(text: Str, ends: AsciiSet) -> Str {
  claim text.starts_with(result) and (result.size == text.size or ends.has(text[result.size]))

  start = if starts_with_drive(text) { 2 } else { 0 }
  text[..start + text.bytes[start..].find_in_or_end(ends)]
}

pub fn is_source_file(path: Str) -> Bool {
  (_, some(extension)) = path.cut_last('.') else return false
  source_extensions.any(known => known.bytes.equals_no_case_ascii(extension))
}

// The path as it would be if the part that's left to read stayed as it is.
spec fn rejoined(names: [[u8]], rest: [u8]?) -> [u8] {
  unread = rest else return names.join("/")
  if names.is_empty() { unread } else { names.join("/") + "/" + unread }
}

// Splits a path into names, and resolves `.` and `..`. An absolute path's first name is its drive,
// or is empty. The parent of an unknown directory is unknown too, so that `..` stays.
pub fn names_of(path: Str) -> List<Str> {
  claim is_same_or_lighter(result.join("/"), path.trim_prefix("./"))
  claim every at, name in result {
    not name.has('/') and name != "." and (name != "" or at == 0)
  }

  claim if is_absolute(path) {
    result.size > 0 and (result[0].is_empty() or is_drive(result[0]))
  }

  root_size = if is_absolute(path) { 1 } else { 0 }
  var names = List<Str>(), rest: Str? = path.trim_prefix("./")
  while rest is some(unread) {
    decreases if rest is some(text) { text.size + 1 } else { 0 }
    invariant is_same_or_lighter(rejoined(names, rest), path.trim_prefix("./"))
    invariant every at, name in names {
      not name.has('/') and name != "." and (name != "" or at == 0)
    }

    invariant if is_absolute(path) {
      if names.is_empty() { rest == path } else { names[0].is_empty() or is_drive(names[0]) }
    }

    (name, after) = unread.cut_in(separators)
    rest = after
    if names.size < root_size {
      names.push(name)
    } else if name == ".."
        and names.size > root_size
        and names[names.size - 1] != ".."
        and names[names.size - 1] != unknown_dir {
      _ = names.pop()
    } else if name != "" and name != "." {
      names.push(name)
    }
  }

  names
}

pub fn is_system_header(path: Str) -> Bool {
  names_of(path)[..] is ["", "usr", "include" | "lib", _, ..]
    | ["", "usr", "local", "include", _, ..]
}

proof fn names_read_back(names: [[u8]]) {
  require names.size > 0 and every name in names { not name.has('/') }
  claim names.join("/").parts('/') == names
}

// Joins a relative path's names. A folder that's named like a drive mustn't make it absolute, or
// normalizing it again would cut it again.
fn relative_path(names: [Str]) -> Text {
  // The names can be read back, so different ones give different paths.
  claim if names.size > 0 and every name in names { not name.has('/') and name != "." } {
    result.trim_prefix("./").parts('/') == names
  } by {
    names_read_back(names)
  }

  path = names.join("/")
  if is_absolute(path) { "./{path}" } else { path }
}

// Whether this is a number, a date or a hash.
fn is_id(name: Str) -> Bool {
  name.bytes.all(b => id_bytes.has(b))
    and name.bytes.any(b => b.is_digit())
    and (name.size >= 7 or name.bytes.all(b => b.is_digit()))
}

fn is_build_word(word: Str) -> Bool {
  build_words.any(known => known.bytes.equals_no_case_ascii(word))
}

// Whether this is like `build-12`, `build12` or `linux-job-3f2a1bc`.
fn is_numbered_build(name: Str) -> Bool {
  words = name.split_in(word_separators)
  last_word = words.find_last_where(word => not is_id(word)) else return false
  stem = words[last_word].trim_end_chars(digits)
  is_build_word(stem) and (stem.size < words[last_word].size or last_word < words.size - 1)
}

// Whether a name in a temporary directory looks as if a program made it up.
pub fn is_made_up(name: Str) -> Bool {
  name.bytes.any(b => b is '0'..='9' | 'A'..='Z') or has_temp_prefix(name)
}

fn has_temp_prefix(name: Str) -> Bool {
  name.starts_with("tmp") or name.starts_with(".tmp") or name.starts_with("pip-")
}

// Returns how many of an absolute path's names are the system's temporary directory.
pub fn temp_dir_size(names: [Str]) -> Size? {
  match names {
    ["", "tmp", ..] | [_, "Temp", ..] => 2
    ["", "var" | "private", "tmp", ..] | [_, "Windows", "Temp", ..] => 3
    ["", "var", "folders", _, _, "T", ..] | [_, "Users", _, "AppData", "Local", "Temp", ..] => 6
    ["", "private", "var", "folders", _, _, "T", ..] => 7
    else => none
  }
}

// If these names begin with a directory that belongs to one build, returns how many it takes up.
fn checkout_size(names: [Str], is_under_jenkins: Bool) -> Size? {
  match names {
    ["jobs", _, "workspace", ..] if is_under_jenkins => 3
    ["workspace", _, ..] if is_under_jenkins => 2
    ["_work", _, _, ..] => 3  // Azure Pipelines, and GitHub's self-hosted runners
    ["_work", id] if is_id(id) => 2
    ["runner", "work", _, _, ..] => 4  // GitHub's own runners
    [word, id, ..] if is_build_word(word) and is_id(id) => 2
    [name, ..] if is_numbered_build(name) => 1
    else => none
  }
}

// Returns how many of an absolute path's `folders` are a build directory that has a usual layout.
// `names` also has the name of the path's file, if it's known to end in one.
fn usual_build_dir_size(folders: [Str], names: [Str]) -> Size? {
  claim if result is some(size) { 0 < size <= folders.size }

  var is_under_jenkins = false, workspace_size: Size? = none
  temp_size = temp_dir_size(names)
  for at, name in folders {
    if checkout_size(folders[at..], is_under_jenkins) is some(size) { return at + size }
    if at == temp_size and at + 1 < names.size and is_made_up(name) {
      return at + 1 + (checkout_size(folders[at + 1..], false) else 0)
    }

    if source_folders.any(folder => folder == name) and names[..at] != ["", "usr"] { break }
    if name.lower_ascii().contains("jenkins") { is_under_jenkins = true }
    if name == "workspace" and workspace_size is none { workspace_size = at + 1 }
  }

  workspace_size
}

// Whether a path's first name stands for some other directory, as `<build>` and `<tmp>` do.
fn is_stand_in(name: Str) -> Bool { name == ".." or name == unknown_dir or name.ends_with(">") }

// `is_rooted` says whether the names are an absolute path's.
pub fn named_build_dir_size(names: [Str], is_rooted: Bool, build_dirs: [BuildDir]) -> Size? {
  claim if result is some(size) { 0 < size <= names.size and not is_stand_in(names[0]) }

  if is_stand_in(try names.first()) { return none }
  for build_dir in build_dirs {
    if is_absolute(build_dir) != is_rooted { continue }
    patterns = names_of(build_dir)
    if patterns.size <= names.size
        and every at, pattern in patterns { glob.matches_wildcard(pattern, names[at]) } {
      return patterns.size
    }
  }

  none
}

// Returns how many of a path's names are its build directory. A file's own name is never part of
// that, even if it looks like one, as `run1` does.
fn build_dir_size(names: [Str], is_rooted: Bool, is_file: Bool, build_dirs: [BuildDir]) -> Size? {
  claim if result is some(size) { 0 < size and (size < names.size or not is_file) }

  if names.is_empty() { return none }
  folders = if is_file { names[..names.size - 1] } else { names }
  named = named_build_dir_size(folders, is_rooted, build_dirs)
  if is_rooted { named else usual_build_dir_size(folders, names) } else { named }
}

// Whether a source file with these names below its build directory has to show a `<build>/`. Under
// `job-*`, a bare `job-runner/a.c` would be cut again, and merge with `a.c`. A folder that's really
// named `<build>` mustn't pass for that mark, so it gets one too.
fn keeps_mark(below: [Str], build_dirs: [BuildDir]) -> Bool {
  has_relative_dir(build_dirs)
    and (below.first() == "<build>" or build_dir_size(below, false, true, build_dirs) is not none)
}

// Joins a source file's names below its build directory.
fn source_path(below: [Str], build_dirs: [BuildDir]) -> Text {
  claim if keeps_mark(below, build_dirs) and every name in below { not name.has('/') } {
    result.trim_prefix("./").parts('/') == ["<build>"] + below
  } by {
    names_read_back(["<build>"] + below)
  }

  if keeps_mark(below, build_dirs) { "<build>/{below.join("/")}" } else { relative_path(below) }
}

// Replaces a name that a program made up, such as `ccOzSyOW.o`, and keeps its extension. A source
// file such as `test1.c` keeps its name, so that it stays apart from `test2.c`.
fn temp_name(name: Str) -> Text {
  claim weight(result) <= weight(name) + 1

  is_replaced = if is_source_file(name) { has_temp_prefix(name) } else { is_made_up(name) }
  if not is_replaced { return name }
  match name.cut_last('.') {
    (stem, some(extension)) if not stem.is_empty() and stem != "tmp" => "*.{extension}"
    else => "*"
  }
}

// A path that differs from build to build, and what's left of it.
type Relocated = in_build(List<Str>) | in_temp(Text)

fn relocate(path: Str, is_file: Bool, build_dirs: [BuildDir]) -> Relocated? {
  from path

  // That leaves room for a `<build>/` in place of what was cut.
  claim if result is some(:in_build(below)) and below.size > 0 {
    weight(below.join("/")) + 11 <= weight(path)
  }

  claim if result is some(:in_temp(rest)) { weight(rest) + 15 <= weight(path) }

  is_rooted = is_absolute(path)
  if not is_rooted and not has_relative_dir(build_dirs) { return none }
  var names = names_of(path)
  if build_dir_size(names, is_rooted, is_file, build_dirs) is some(size) {
    prove if size < names.size { weight(names[size..].join("/")) + 11 <= weight(path) } by {
      cut_is_lighter(names, size)
    }

    names.remove_range(0, size)
    return :in_build(names)
  }

  if not is_rooted { return none }
  size = try temp_dir_size(names)
  prove if size < names.size { weight(names[size..].join("/")) + 20 <= weight(path) } by {
    cut_is_lighter(names, size)
  }

  match names[size..] {
    [] => none
    [name] => :in_temp(temp_name(name))
    rest => :in_temp(rest.join("/"))
  }
}

// Returns a source file's path with forward slashes, and without its build directory.
pub fn normalize(path: Str, build_dirs: [BuildDir]) -> Text {
  spec names = names_of(path)
  spec dir_size = build_dir_size(names, is_absolute(path), true, build_dirs)
  claim if dir_size is some(size) {
    if keeps_mark(names[size..], build_dirs) {
      has_relative_dir(build_dirs)
        and result == "<build>/" + names[size..].join("/")
        and result.trim_prefix("./").parts('/') == ["<build>"] + names[size..]
    } else {
      result == relative_path(names[size..])
        and result.trim_prefix("./").parts('/') == names[size..]
    }
  }

  // Nothing is cut from a path in which nothing is recognized.
  claim if not is_absolute(path) and (dir_size is none or not has_relative_dir(build_dirs)) {
    result == relative_path(names)
  }

  claim if is_absolute(path) and dir_size is none and temp_dir_size(names) is none {
    result == names.join("/")
  }

  claim result == path or file_weight(result) < file_weight(path)
  claim weight(result) <= weight(path) + 9

  // Without this step, the proof needs a much longer search.
  proof weights.tidying_is_lighter(names_of(path).join("/"), path)
  match relocate(path, is_file: true, build_dirs) {
    some(:in_build(below)) => source_path(below, build_dirs)
    some(:in_temp(rest)) => "<tmp>/{rest}"
    none => if is_absolute(path) { names_of(path).join("/") } else { relative_path(names_of(path)) }
  }
}

// Two files in build directories, whether in one or in two, merge exactly if they have the same
// path below them.
pub proof fn only_the_build_dir_is_lost(a: Str, b: Str, build_dirs: [BuildDir]) {
  claim if build_dir_size(names_of(a), is_absolute(a), true, build_dirs) is some(a_size)
      and build_dir_size(names_of(b), is_absolute(b), true, build_dirs) is some(b_size) {
    (normalize(a, build_dirs) == normalize(b, build_dirs))
      == (names_of(a)[a_size..] == names_of(b)[b_size..])
  }
}

// Whether a word of a message may be a path that's still to be rewritten.
pub fn may_be_path(word: Str) -> Bool {
  claim if result { weight(word) >= 10 }

  // This is a comment, or the rest of a URL. But the rest of `file:///a` is a path.
  if word.starts_with("//") and not word.starts_with("///") { return false }

  // A bare `job-812` isn't a path, and one such as `<build>/a.o` has been rewritten already.
  (first, some(_)) = word.cut_in(separators) else return false
  if is_stand_in(first) { return false }

  // Its separator alone outweighs the `<build>/.` that it may become.
  proof weights.separator_adds_weight(word, first.size)
  true
}

// Rewrites a word of a message, if it's a path in a build directory or a temporary one. It may be
// something else that looks like one, so `<build>` shows where anything but a source file was cut.
pub fn normalize_in_message(word: Str, build_dirs: [BuildDir]) -> Text? {
  claim if result is some(rewritten) { weight(rewritten) < weight(word) }

  normalize_under(build_dirs, word, build_dirs)
}

// The same, for text that only the `candidates` among the user's DIRs may match.
pub fn normalize_under(candidates: [BuildDir], word: Str, build_dirs: [BuildDir]) -> Text? {
  claim if result is some(rewritten) { weight(rewritten) < weight(word) }

  if not may_be_path(word) { return none }
  match try relocate(word, is_source_file(word), candidates) {
    :in_build(below) => match below.last() {
      none => "<build>/."
      some(name) if is_source_file(name) => source_path(below, build_dirs)
      else => "<build>/{below.join("/")}"
    }
    :in_temp(rest) => "<tmp>/{rest}"
  }
}
