// Goes through a message word by word, and rewrites its paths and line numbers.
import /src/byte_sets { digits, digits_and_colons }
import /src/locations { positions_size }
import /src/source_paths { BuildDir, path_before }
import /src/weights { discount_between, is_same_or_lighter, weight }
import ./addresses { replacement_for_address }
import ./replacements { Replacement, first_word, without_closing }
import ./spaced_paths { replacement_for_quote }

const kind_bytes = ascii_set_where(c => c is 'a'..='z' | ' ')
const braced_file_end = ascii_set(":\{}")
const bracketed_file_end = ascii_set(":[]")

// Returns what may come before a path in one word: an option, a bracket or a diff's sign.
fn opening_of(word: Str) -> Str {
  claim word.starts_with(result) and discount_between(result, word[result.size..]) == 0

  if word.starts_with("-I") or word.starts_with("-L") { return word[..2] }
  is_end_tag = word.starts_with("</") and word.count("/") == 1
  if word.bytes is ['<' | '@' | '+' | '-', next, ..] and next != '<' and not is_end_tag {
    word[..1]
  } else {
    ""
  }
}

fn has_extension(word: Str) -> Bool {
  (_, some(extension)) = word.cut_last('.') else return false
  not extension.is_empty() and extension.bytes.all(byte => byte.is_letter())
}

// Returns a replacement if `rest`, whose first word is `word`, begins with something that varies.
fn replacement_for_word(word: Str, rest: Str, build_dirs: [BuildDir]) -> Replacement? {
  proved require word == first_word(rest)
  claim if result is some(replacement) { replacement.is_progress(rest) }

  if rest.bytes is ['l', 'i', 'n', 'e', ' ', '0'..='9', ..] {
    return Replacement { size: rest.bytes.skip(5, digits), text: "line N" }
  }

  if source_paths.is_source_file(word) and positions_size(rest[word.size..]) > 0 {
    size = word.size + positions_size(rest[word.size..])
    proof weights.position_adds_weight(word, rest, size)
    return Replacement { size, text: source_paths.normalize(word, build_dirs) }
  }

  replacement_for_path(word, rest, build_dirs)
    else replacement_for_other_file(word, rest)
    else replacement_for_address(word, rest)
}

// Returns a replacement if `word` has a path in a build directory or a temporary one.
fn replacement_for_path(word: Str, rest: Str, build_dirs: [BuildDir]) -> Replacement? {
  proved require word == first_word(rest)
  claim if result is some(replacement) { replacement.is_progress(rest) }

  opening = opening_of(word)
  path = without_closing(word[opening.size..])
  rewritten = try source_paths.normalize_in_message(path, build_dirs)
  taken = rest[..opening.size + path.size]
  size = taken.size + positions_size(rest[taken.size..])
  prove taken == opening + path
  proof weights.position_adds_weight(taken, rest, size)
  Replacement { size, text: "{opening}{rewritten}" }
}

// Drops the position of another kind of file, as in `conf/a.yaml:3` or `a.yaml:3:1`. With neither a
// folder nor a column, it could be a host and its port.
fn replacement_for_other_file(word: Str, rest: Str) -> Replacement? {
  proved require word == first_word(rest)
  claim if result is some(replacement) { replacement.is_progress(rest) }

  if not has_extension(word) { return none }
  size = word.size + positions_size(rest[word.size..])
  has_folder = word.has('/') and not word.starts_with("//")
  if size == word.size or not (has_folder or rest[word.size..size].count(":") > 1) { return none }

  // A number that goes on, as in `a/b.x:1f`, isn't a position.
  if not without_closing(first_word(rest[size..])).is_empty() { return none }
  proof weights.position_adds_weight(word, rest, size)
  Replacement { size, text: word }
}

// Returns the `{closure@` or `{async block@` that `text` begins with. Before Rust 1.74, such a type
// was in square brackets.
fn closure_opening(text: Str) -> Str? {
  claim if result is some(opening) { text.starts_with(opening) and opening.ends_with("@") }

  if text.bytes is not ['{' | '[', ..] { return none }
  end = text.bytes.skip(1, kind_bytes)
  if text.get(end) != '@' { return none }
  kind = text[1..end].words().last()
  if kind is not some("closure" | "block" | "body" | "coroutine" | "generator") { return none }
  text[..end + 1]
}

// Leaves only the file in Rust's `{closure@src/a.rs:2:19: 2:21}`. It takes one that has been
// rewritten whole too, or else `closure@src` could pass for a relative DIR.
fn replacement_for_closure(rest: Str, build_dirs: [BuildDir]) -> Replacement? {
  claim if result is some(replacement) { replacement.is_progress(rest) }

  opening = try closure_opening(rest)
  (file_end, closing) = if rest[0] == '{' {
    (braced_file_end, "}")
  } else {
    (bracketed_file_end, "]")
  }

  place = rest[opening.size..]
  file = path_before(place, file_end)
  end = file.size + positions_size(place[file.size..])
  if not file.ends_with(".rs") or not place[end..].starts_with(closing) { return none }

  is_rewritten = end == file.size or file.starts_with("<")
  path = if is_rewritten { Text(file) } else { source_paths.normalize(file, build_dirs) }
  proof weights.position_adds_weight(file, place, end)
  prove rest[..opening.size + end + 1] == opening + place[..end] + closing
  Replacement { size: opening.size + end + 1, text: "{opening}{path}{closing}" }
}

// Behind a margin, a label can't be told from quoted source, so only its closures are rewritten.
pub fn rewrite_words(line: Str, has_margin: Bool, build_dirs: [BuildDir]) -> Text {
  claim is_same_or_lighter(result, line)

  var rewritten = "", rest = line
  while not rest.is_empty() {
    invariant weight(rewritten) + weight(rest) <= weight(line)
    invariant rewritten + rest == line or weight(rewritten) + weight(rest) < weight(line)

    word = first_word(rest)
    replacement = if has_margin {
      replacement_for_closure(rest, build_dirs)
    } else if word.is_empty() {
      replacement_for_quote(rest, build_dirs) else replacement_for_closure(rest, build_dirs)
    } else {
      replacement_for_word(word, rest, build_dirs)
    }

    size = replacement?.size else max(word.size, 1)
    proof weights.replacing_a_start(rewritten, rest, size, replacement?.text else rest[..size])
    rewritten.add(replacement?.text else rest[..size])
    rest = rest[size..]
  }

  rewritten
}

// A frame ends in its position, even if its file's name doesn't look like a source file's.
pub fn without_frame_position(line: Str) -> Text {
  claim is_same_or_lighter(result, line)

  location = line.trim_suffix(")")
  numbers_start = location.trim_end_chars(digits_and_colons).size
  file = location[..numbers_start + location[numbers_start..].bytes.find_or_end(':')]
  is_frame = line.starts_with("at ") and (file.has('.') or file.has('/'))
  if not is_frame or positions_size(location[file.size..]) == 0 { return line }

  prove line == file + location[file.size..] + line[location.size..]
  file + line[location.size..]
}
