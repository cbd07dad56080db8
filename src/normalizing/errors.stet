// Normalizes an error block.
import unicode
import /src/blocks { Block }
import /src/byte_sets { digits, digits_and_colons, hex_digits }
import /src/locations { after_margin, positions_size, symbol_markers }
import /src/log_lines
import /src/source_paths { BuildDir, Spot, path_before, starts_with_drive }
import /src/weights { discount_between, file_weight, is_same_or_lighter, line_weight, weight }

const lambda_bytes = ascii_set("0123456789abcdefx$/@")
const closing_bytes = ascii_set(">!?")
const underline_bytes = ascii_set(" \t^~|_-")
const kind_bytes = ascii_set_where(c => c is 'a'..='z' | ' ')
const braced_file_end = ascii_set(":\{}")
const bracketed_file_end = ascii_set(":[]")
const word_bytes_end = ascii_set(" \t\"'`()[]\{},;:=")

fn first_word(text: Str) -> Str {
  claim text.starts_with(result)
    and (result.size == text.size or word_bytes_end.has(text[result.size]))

  path_before(text, word_bytes_end)
}

// Text to put in place of the next `size` bytes of a line.
data Replacement { size: Size, text: Text }

// Whether the line is the same or lighter for it, whatever is put in place of what comes next.
spec fn Replacement.is_progress(self, rest: [u8]) -> Bool {
  0 < @size <= rest.size
    and is_same_or_lighter(@text, rest[..@size])
    and discount_between(rest[..@size], rest[@size..]) == 0
}

// Returns what may come before a path in one word: an option, a bracket or a diff's sign.
fn opening_of(word: Str) -> Str {
  claim word.starts_with(result) and discount_between(result, word[result.size..]) == 0

  if word.starts_with("-I") or word.starts_with("-L") { return word[..2] }
  is_end_tag = word.starts_with("</") and word.count("/") == 1
  if word.bytes is ['<' | '@' | '+' | '-', next, ..] and next != '<' and not is_end_tag {
    word[..1]
  } else {
    ""
  }
}

// Takes off a closing bracket, and the end of a sentence.
fn without_closing(word: Str) -> Str {
  claim word.starts_with(result)
    and (result.size == word.size or word[result.size] is '.' | '>' | '!' | '?')

  is_folder = word.ends_with("/.") or word.ends_with("..")
  (if is_folder { word } else { word.trim_suffix(".") }).trim_end_chars(closing_bytes)
}

fn has_extension(word: Str) -> Bool {
  (_, some(extension)) = word.cut_last('.') else return false
  not extension.is_empty() and extension.bytes.all(byte => byte.is_letter())
}

// Returns a replacement if `rest`, whose first word is `word`, begins with something that varies.
fn replacement_for_word(word: Str, rest: Str, build_dirs: [BuildDir]) -> Replacement? {
  proved require word == first_word(rest)
  claim if result is some(replacement) { replacement.is_progress(rest) }

  if rest.bytes is ['l', 'i', 'n', 'e', ' ', '0'..='9', ..] {
    return Replacement { size: rest.bytes.skip(5, digits), text: "line N" }
  }

  // An object's address, as in Python's `<Job object at 0x7fef4fda4870>`.
  if rest.starts_with("at 0x") and rest.bytes.skip(5, hex_digits) >= 5 + 8 {
    return Replacement { size: rest.bytes.skip(5, hex_digits), text: "at <address>" }
  }

  if source_paths.is_source_file(word) and positions_size(rest[word.size..]) > 0 {
    size = word.size + positions_size(rest[word.size..])
    proof weights.position_adds_weight(word, rest, size)
    return Replacement { size, text: source_paths.normalize(word, build_dirs) }
  }

  replacement_for_path(word, rest, build_dirs)
    else replacement_for_other_file(word, rest)
    else replacement_for_lambda(word, rest)
    else replacement_for_mock(rest)
}

// Drops the numbers of a Java lambda, as in `app.Job$$Lambda$1/0x00007fd3dc000a08@7344699f`.
fn replacement_for_lambda(word: Str, rest: Str) -> Replacement? {
  proved require word == first_word(rest)
  claim if result is some(replacement) { replacement.is_progress(rest) }

  (class, some(after)) = word.cut_text("$$Lambda") else return none
  name = word[..class.size + "$$Lambda".size]
  size = name.size + after.bytes.skip(0, lambda_bytes)
  if size < without_closing(word).size or size == name.size or not hex_digits.has(rest[size - 1]) {
    return none
  }

  prove rest[..size] == name + rest[name.size..size]
  Replacement { size, text: name }
}

// Rewrites the address of one of Python's mocks, as in `<Mock id='140066240164944'>`.
fn replacement_for_mock(rest: Str) -> Replacement? {
  claim if result is some(replacement) { replacement.is_progress(rest) }

  if not rest.starts_with("id='") { return none }
  end = rest.bytes.skip(4, digits)
  if end < 4 + 10 or not rest[end..].starts_with("'>") { return none }
  Replacement { size: end + 1, text: "id=<address>" }
}

// Returns a replacement if `word` has a path in a build directory or a temporary one.
fn replacement_for_path(word: Str, rest: Str, build_dirs: [BuildDir]) -> Replacement? {
  proved require word == first_word(rest)
  claim if result is some(replacement) { replacement.is_progress(rest) }

  opening = opening_of(word)
  path = without_closing(word[opening.size..])
  rewritten = try source_paths.normalize_in_message(path, build_dirs)
  taken = rest[..opening.size + path.size]
  size = taken.size + positions_size(rest[taken.size..])
  prove taken == opening + path
  proof weights.position_adds_weight(taken, rest, size)
  Replacement { size, text: "{opening}{rewritten}" }
}

// Drops the position of another kind of file, as in `conf/a.yaml:3` or `a.yaml:3:1`. With neither a
// folder nor a column, it could be a host and its port.
fn replacement_for_other_file(word: Str, rest: Str) -> Replacement? {
  proved require word == first_word(rest)
  claim if result is some(replacement) { replacement.is_progress(rest) }

  if not has_extension(word) { return none }
  size = word.size + positions_size(rest[word.size..])
  has_folder = word.has('/') and not word.starts_with("//")
  if size == word.size or not (has_folder or rest[word.size..size].count(":") > 1) { return none }

  // A number that goes on, as in `a/b.x:1f`, isn't a position.
  if not without_closing(first_word(rest[size..])).is_empty() { return none }
  proof weights.position_adds_weight(word, rest, size)
  Replacement { size, text: word }
}

// Returns a replacement if `rest` begins with a path in quotes, which may have spaces in it.
fn replacement_for_quote(rest: Str, build_dirs: [BuildDir]) -> Replacement? {
  claim if result is some(replacement) { replacement.is_progress(rest) }

  quote = if rest.starts_with("\"") {
    "\""
  } else if rest.starts_with("'") {
    "'"
  } else {
    return none
  }

  (quoted, some(after)) = rest[1..].cut_text(quote) else return none
  if not source_paths.is_source_file(quoted) { return none }
  is_frame = after.starts_with(", line ")  // as in Python's `File "a.py", line 3`
  spot = if is_frame { Spot.frame } else { Spot.delimited }
  path = try source_paths.normalize_in_message(quoted, build_dirs, spot)
  Replacement { size: quoted.size + 2, text: "{quote}{path}{quote}" }
}

// Returns the `{closure@` or `{async block@` that `text` begins with. Before Rust 1.74, such a type
// was in square brackets.
fn closure_opening(text: Str) -> Str? {
  claim if result is some(opening) { text.starts_with(opening) and opening.ends_with("@") }

  if text.bytes is not ['{' | '[', ..] { return none }
  end = text.bytes.skip(1, kind_bytes)
  if text.get(end) != '@' { return none }
  kind = text[1..end].words().last()
  if kind is not some("closure" | "block" | "body" | "coroutine" | "generator") { return none }
  text[..end + 1]
}

// Leaves only the file in Rust's `{closure@src/a.rs:2:19: 2:21}`. It takes one that has been
// rewritten whole too, or else `closure@src` could pass for a relative DIR.
fn replacement_for_closure(rest: Str, build_dirs: [BuildDir]) -> Replacement? {
  claim if result is some(replacement) { replacement.is_progress(rest) }

  opening = try closure_opening(rest)
  (file_end, closing) = if rest[0] == '{' {
    (braced_file_end, "}")
  } else {
    (bracketed_file_end, "]")
  }

  place = rest[opening.size..]
  file = path_before(place, file_end)
  end = file.size + positions_size(place[file.size..])
  if not file.ends_with(".rs") or not place[end..].starts_with(closing) { return none }

  is_rewritten = end == file.size or file.starts_with("<")
  path = if is_rewritten { Text(file) } else { source_paths.normalize(file, build_dirs) }
  proof weights.position_adds_weight(file, place, end)
  prove rest[..opening.size + end + 1] == opening + place[..end] + closing
  Replacement { size: opening.size + end + 1, text: "{opening}{path}{closing}" }
}

// Behind a margin, a label can't be told from quoted source, so only its closures are rewritten.
fn rewrite_words(line: Str, has_margin: Bool, build_dirs: [BuildDir]) -> Text {
  claim is_same_or_lighter(result, line)

  var rewritten = "", rest = line
  while not rest.is_empty() {
    invariant weight(rewritten) + weight(rest) <= weight(line)
    invariant rewritten + rest == line or weight(rewritten) + weight(rest) < weight(line)

    word = first_word(rest)
    replacement = if has_margin {
      replacement_for_closure(rest, build_dirs)
    } else if word.is_empty() {
      replacement_for_quote(rest, build_dirs) else replacement_for_closure(rest, build_dirs)
    } else {
      replacement_for_word(word, rest, build_dirs)
    }

    size = replacement?.size else max(word.size, 1)
    proof weights.replacing_a_start(rewritten, rest, size, replacement?.text else rest[..size])
    rewritten.add(replacement?.text else rest[..size])
    rest = rest[size..]
  }

  rewritten
}

// Returns where a path would begin in a frame, in an item of a list, or in any other line.
fn path_start(line: Str, build_dirs: [BuildDir]) -> Size {
  claim result <= line.size and (result == 0 or line[result - 1] is ' ' | '(')

  if line.starts_with("at ") and line.ends_with(")") {
    for at in 1..line.size {
      if line[at - 1] == '(' and (line[at] == '/' or starts_with_drive(line.bytes[at..])) {
        return at
      }
    }

    // A relative path follows the call's name, or that of the innermost `eval`'s caller.
    if source_paths.has_relative_dir(build_dirs)
        and (line.cut_last_text("(eval at ").1 else line).cut_text(" (") is (_, some(location)) {
      return line.size - location.size
    }
  }

  for start in ["at async "[..], "at ", "- "] {
    if line.starts_with(start) { return start.size }
  }

  0
}

// Whether this is one path, and only its folders have spaces.
fn has_spaced_folder(text: Str) -> Bool {
  (_, some(last_word)) = text.cut_last(' ') else return false
  (last_word.has('/') or last_word.has('\\'))
    and not text.contains(" /")
    and not text.contains("(/")
}

// Whether a word after the first is in a relative DIR, as in `job-1/cc job-1/a.c`.
fn has_later_relative_path(text: Str, build_dirs: [BuildDir]) -> Bool {
  source_paths.has_relative_dir(build_dirs) and (text.cut(' ').1 else "").words().any(word => {
    source_paths.normalize_in_message(word, build_dirs) is not none
  })
}

// Whether a line that begins with `path` is a frame of Go's, which follows a tab, or a linker's
// error.
fn is_location(path: Str, after: Str, is_tabbed: Bool) -> Bool {
  rest = after[positions_size(after)..]
  is_go_frame = is_tabbed
    and path.ends_with(".go")
    and rest.size < after.size
    and (rest.is_empty() or rest.starts_with(" +0x") or rest.starts_with(" fp=0x"))
  is_go_frame or symbol_markers.any(marker => rest.starts_with(marker))
}

// Rewrites a path that has spaces and no quotes, if the line shows where it begins and ends. In
// prose, nothing does.
fn without_spaced_build_dir(line: Str, is_tabbed: Bool, build_dirs: [BuildDir]) -> Text {
  claim is_same_or_lighter(result, line)

  start = path_start(line, build_dirs)
  rest = line[start..]
  path = path_before(rest, ":")
  after = rest[path.size..]
  is_file = source_paths.is_source_file(path) or (start > 0 and positions_size(after) > 0)
  if not is_file or not has_spaced_folder(path) { return line }

  is_frame = line.starts_with("at ")
    and positions_size(after) > 0
    and (line[start - 1] == '(' or positions_size(after) == after.size)
  if not is_frame and has_later_relative_path(path, build_dirs) { return line }
  spot: Spot = if is_frame {
    :frame
  } else if is_location(path, after, is_tabbed) {
    :delimited
  } else {
    :prose
  }

  rewritten = source_paths.normalize_in_message(path, build_dirs, spot) else return line
  prove line == line[..start] + path + after
  line[..start] + rewritten + after
}

// A frame ends in its position, even if its file's name doesn't look like a source file's.
fn without_frame_position(line: Str) -> Text {
  claim is_same_or_lighter(result, line)

  location = line.trim_suffix(")")
  numbers_start = location.trim_end_chars(digits_and_colons).size
  file = location[..numbers_start + location[numbers_start..].bytes.find_or_end(':')]
  is_frame = line.starts_with("at ") and (file.has('.') or file.has('/'))
  if not is_frame or positions_size(location[file.size..]) == 0 { return line }

  prove line == file + location[file.size..] + line[location.size..]
  file + line[location.size..]
}

fn is_name_char(c: Char) -> Bool { unicode.is_letter(c) or c.is_digit() or c is '_' | '$' }

// Whether this ends as `app.Job`, `Job$1` or an array's `[Lapp.Job;` does.
fn ends_with_class_name(text: Str) -> Bool {
  var rest = text.trim_suffix(";"), is_capitalized = false
  while rest.next_back() is some(c) and is_name_char(c) {
    if c != '$' { is_capitalized = unicode.is_upper(c) }
  }

  is_capitalized
}

// Whether a word would go on into `text`, as `decade` does into the `.example` of an email's
// `@decade.example`, and `18` into the `.2.0` of `@18.2.0`.
fn continues_word(text: Str) -> Bool {
  var next = if text.bytes is ['.' | '-' | '/', ..] { text[1..] } else { text }
  next.next_char() is some(c) and is_name_char(c)
}

// Whether what follows `text` would be part of its last word.
fn ends_in_word(text: Str) -> Bool {
  var rest = if text.bytes is [.., '.' | '-' | '/'] { text[..text.size - 1] } else { text }
  rest.next_back() is some(c) and is_name_char(c)
}

// Returns what follows up to eight hex digits, if they end a word.
fn after_address(text: Str) -> Str? {
  rest = text.trim_start_chars(hex_digits)
  if 1 <= text.size - rest.size <= 8 and not continues_word(rest) { rest } else { none }
}

// Rewrites each object that's printed as Java's `app.Job@251a69d7`.
fn without_java_addresses(line: Str) -> Text {
  claim is_same_or_lighter(result, line)

  var rewritten = "", rest = line
  while rest.cut('@') is (before, some(after)) {
    // An address becomes longer but lighter, and the rest of the line stays.
    invariant is_same_or_lighter(rewritten + rest, line)

    spec done = rewritten + before
    prove rewritten + rest == done + "@" + after
    rewritten.add("{before}@")
    rest = after
    if ends_with_class_name(before) and after_address(after) is some(remainder) {
      proof weights.address_is_lighter(done, after, after.size - remainder.size)
      rewritten.add("<address>")
      rest = remainder
    }
  }

  rewritten + rest
}

// Rewrites each whole word such as `0xc000012345`. A log doesn't say what's a pointer, but values
// of 32 or 64 bits are mostly shorter or longer than one.
fn without_pointers(line: Str) -> Text {
  claim is_same_or_lighter(result, line)

  var rewritten = "", rest = line
  while rest.cut_text("0x") is (before, some(after)) {
    prove rewritten + rest == rewritten + before + "0x" + after
    rewritten.add(before)
    size = after.bytes.skip(0, hex_digits)
    if 10 <= size <= 12 and not ends_in_word(rewritten) and not continues_word(after[size..]) {
      proof weights.pointer_is_lighter(rewritten, after, size)
      rewritten.add("<address>")
      rest = after[size..]
    } else {
      rewritten.add("0x")
      rest = after
    }
  }

  rewritten + rest
}

// Returns none for a line that's blank or only underlines another, since that just gives a column.
fn rewrite_line(line: Str, build_dirs: [BuildDir]) -> Text? {
  claim if result is some(rewritten) {
    rewritten == line or line_weight(rewritten) < line_weight(line)
  }

  if line.trim().trim_chars(underline_bytes).is_empty() { return none }
  if after_margin(line) is some(source) {
    proof weights.margin_is_lighter(line, source)
    if not source.has('@') { return "| {source.trim()}" }
    return "| {rewrite_words(source.trim(), has_margin: true, build_dirs)}"
  }

  // GCC's quotes depend on the machine's locale.
  message = line.trim().replace("‘", "'").replace("’", "'")
  prove is_same_or_lighter(message, line) by {
    weights.trimming_is_lighter(line)
    weights.replacing_is_lighter(line.trim(), "‘")
    weights.replacing_is_lighter(line.trim().replace("‘", "'"), "’")
  }

  // Paths come first, since a build directory may have a name such as `Core@2`.
  is_tabbed = line[..log_lines.indent(line)].has('\t')
  unspaced = without_spaced_build_dir(message, is_tabbed, build_dirs)
  with_paths = rewrite_words(unspaced, has_margin: false, build_dirs)
  without_pointers(without_java_addresses(without_frame_position(with_paths)))
}

spec fn lines_weight(lines: [Text]) -> Int { lines.sum(line => line_weight(line)) }

spec fn block_weight(block: Block) -> Int {
  claim result >= 0

  file_weight(block.file else "") + lines_weight(block.lines)
}

fn rewrite(block: Block, build_dirs: [BuildDir]) -> Block {
  claim result == block or block_weight(result) < block_weight(block)

  var lines = List<Text>()
  for at, line in block.lines {
    invariant lines == block.lines[..at] or lines_weight(lines) < lines_weight(block.lines[..at])

    if rewrite_line(line, build_dirs) is some(rewritten) { lines.push(rewritten) }
  }

  Block { file: block.file.map(file => source_paths.normalize(file, build_dirs)), lines }
}

// Rewrites whatever differs between two builds that hit the same mistake.
//
// One rewrite can uncover another, so they're repeated until none applies. That ends, since each
// one makes the block lighter, as weights.stet measures it.
pub fn normalize(block: Block, build_dirs: [BuildDir]) -> Block {
  claim terminates
  claim rewrite(result, build_dirs) == result
  claim if rewrite(block, build_dirs) == block { result == block }

  var current = copy block
  loop {
    decreases block_weight(current)

    next = rewrite(current, build_dirs)
    if next == current { return current }
    current = next
  }
}

pub proof fn normalizing_again_changes_nothing(block: Block, build_dirs: [BuildDir]) {
  claim if normalize(block, build_dirs) returns once {
    if normalize(once, build_dirs) returns twice { twice == once }
  }
}
