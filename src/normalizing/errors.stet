// Normalizes an error block.
import unicode
import /src/blocks { Block }
import /src/byte_sets { hex_digits }
import /src/locations { after_margin, positions_size, symbol_markers }
import /src/log_lines
import /src/source_paths { BuildDir, Spot, path_before, starts_with_drive }
import /src/weights { file_weight, is_same_or_lighter, line_weight }
import ./words { rewrite_words, without_frame_position }

const underline_bytes = ascii_set(" \t^~|_-")

// Returns where a path would begin in a frame, in an item of a list, or in any other line.
fn path_start(line: Str, build_dirs: [BuildDir]) -> Size {
  claim result <= line.size and (result == 0 or line[result - 1] is ' ' | '(')

  if line.starts_with("at ") and line.ends_with(")") {
    for at in 1..line.size {
      if line[at - 1] == '(' and (line[at] == '/' or starts_with_drive(line.bytes[at..])) {
        return at
      }
    }

    // A relative path follows the call's name, or that of the innermost `eval`'s caller.
    if source_paths.has_relative_dir(build_dirs)
        and (line.cut_last_text("(eval at ").1 else line).cut_text(" (") is (_, some(location)) {
      return line.size - location.size
    }
  }

  for start in ["at async "[..], "at ", "- "] {
    if line.starts_with(start) { return start.size }
  }

  0
}

// Whether this is one path, and only its folders have spaces.
fn has_spaced_folder(text: Str) -> Bool {
  (_, some(last_word)) = text.cut_last(' ') else return false
  (last_word.has('/') or last_word.has('\\'))
    and not text.contains(" /")
    and not text.contains("(/")
}

// Whether a word after the first is in a relative DIR, as in `job-1/cc job-1/a.c`.
fn has_later_relative_path(text: Str, build_dirs: [BuildDir]) -> Bool {
  source_paths.has_relative_dir(build_dirs) and (text.cut(' ').1 else "").words().any(word => {
    source_paths.normalize_in_message(word, build_dirs) is not none
  })
}

// Whether a line that begins with `path` is a frame of Go's, which follows a tab, or a linker's
// error.
fn is_location(path: Str, after: Str, is_tabbed: Bool) -> Bool {
  rest = after[positions_size(after)..]
  is_go_frame = is_tabbed
    and path.ends_with(".go")
    and rest.size < after.size
    and (rest.is_empty() or rest.starts_with(" +0x") or rest.starts_with(" fp=0x"))
  is_go_frame or symbol_markers.any(marker => rest.starts_with(marker))
}

// Rewrites a path that has spaces and no quotes, if the line shows where it begins and ends. In
// prose, nothing does.
fn without_spaced_build_dir(line: Str, is_tabbed: Bool, build_dirs: [BuildDir]) -> Text {
  claim is_same_or_lighter(result, line)

  start = path_start(line, build_dirs)
  rest = line[start..]
  path = path_before(rest, ":")
  after = rest[path.size..]
  is_file = source_paths.is_source_file(path) or (start > 0 and positions_size(after) > 0)
  if not is_file or not has_spaced_folder(path) { return line }

  is_frame = line.starts_with("at ")
    and positions_size(after) > 0
    and (line[start - 1] == '(' or positions_size(after) == after.size)
  if not is_frame and has_later_relative_path(path, build_dirs) { return line }
  spot: Spot = if is_frame {
    :frame
  } else if is_location(path, after, is_tabbed) {
    :delimited
  } else {
    :prose
  }

  rewritten = source_paths.normalize_in_message(path, build_dirs, spot) else return line
  prove line == line[..start] + path + after
  line[..start] + rewritten + after
}

fn is_name_char(c: Char) -> Bool { unicode.is_letter(c) or c.is_digit() or c is '_' | '$' }

// Whether this ends as `app.Job`, `Job$1` or an array's `[Lapp.Job;` does.
fn ends_with_class_name(text: Str) -> Bool {
  var rest = text.trim_suffix(";"), is_capitalized = false
  while rest.next_back() is some(c) and is_name_char(c) {
    if c != '$' { is_capitalized = unicode.is_upper(c) }
  }

  is_capitalized
}

// Whether a word would go on into `text`, as `decade` does into the `.example` of an email's
// `@decade.example`, and `18` into the `.2.0` of `@18.2.0`.
fn continues_word(text: Str) -> Bool {
  var next = if text.bytes is ['.' | '-' | '/', ..] { text[1..] } else { text }
  next.next_char() is some(c) and is_name_char(c)
}

// Whether what follows `text` would be part of its last word.
fn ends_in_word(text: Str) -> Bool {
  var rest = if text.bytes is [.., '.' | '-' | '/'] { text[..text.size - 1] } else { text }
  rest.next_back() is some(c) and is_name_char(c)
}

// Returns what follows up to eight hex digits, if they end a word.
fn after_address(text: Str) -> Str? {
  rest = text.trim_start_chars(hex_digits)
  if 1 <= text.size - rest.size <= 8 and not continues_word(rest) { rest } else { none }
}

// Rewrites each object that's printed as Java's `app.Job@251a69d7`.
fn without_java_addresses(line: Str) -> Text {
  claim is_same_or_lighter(result, line)

  var rewritten = "", rest = line
  while rest.cut('@') is (before, some(after)) {
    // An address becomes longer but lighter, and the rest of the line stays.
    invariant is_same_or_lighter(rewritten + rest, line)

    spec done = rewritten + before
    prove rewritten + rest == done + "@" + after
    rewritten.add("{before}@")
    rest = after
    if ends_with_class_name(before) and after_address(after) is some(remainder) {
      proof weights.address_is_lighter(done, after, after.size - remainder.size)
      rewritten.add("<address>")
      rest = remainder
    }
  }

  rewritten + rest
}

// Rewrites each whole word such as `0xc000012345`. A log doesn't say what's a pointer, but values
// of 32 or 64 bits are mostly shorter or longer than one.
fn without_pointers(line: Str) -> Text {
  claim is_same_or_lighter(result, line)

  var rewritten = "", rest = line
  while rest.cut_text("0x") is (before, some(after)) {
    prove rewritten + rest == rewritten + before + "0x" + after
    rewritten.add(before)
    size = after.bytes.skip(0, hex_digits)
    if 10 <= size <= 12 and not ends_in_word(rewritten) and not continues_word(after[size..]) {
      proof weights.pointer_is_lighter(rewritten, after, size)
      rewritten.add("<address>")
      rest = after[size..]
    } else {
      rewritten.add("0x")
      rest = after
    }
  }

  rewritten + rest
}

// Returns none for a line that's blank or only underlines another, since that just gives a column.
fn rewrite_line(line: Str, build_dirs: [BuildDir]) -> Text? {
  claim if result is some(rewritten) {
    rewritten == line or line_weight(rewritten) < line_weight(line)
  }

  if line.trim().trim_chars(underline_bytes).is_empty() { return none }
  if after_margin(line) is some(source) {
    proof weights.margin_is_lighter(line, source)
    if not source.has('@') { return "| {source.trim()}" }
    return "| {rewrite_words(source.trim(), has_margin: true, build_dirs)}"
  }

  // GCC's quotes depend on the machine's locale.
  message = line.trim().replace("‘", "'").replace("’", "'")
  prove is_same_or_lighter(message, line) by {
    weights.trimming_is_lighter(line)
    weights.replacing_is_lighter(line.trim(), "‘")
    weights.replacing_is_lighter(line.trim().replace("‘", "'"), "’")
  }

  // Paths come first, since a build directory may have a name such as `Core@2`.
  is_tabbed = line[..log_lines.indent(line)].has('\t')
  unspaced = without_spaced_build_dir(message, is_tabbed, build_dirs)
  with_paths = rewrite_words(unspaced, has_margin: false, build_dirs)
  without_pointers(without_java_addresses(without_frame_position(with_paths)))
}

spec fn lines_weight(lines: [Text]) -> Int { lines.sum(line => line_weight(line)) }

spec fn block_weight(block: Block) -> Int {
  claim result >= 0

  file_weight(block.file else "") + lines_weight(block.lines)
}

fn rewrite(block: Block, build_dirs: [BuildDir]) -> Block {
  claim result == block or block_weight(result) < block_weight(block)

  var lines = List<Text>()
  for at, line in block.lines {
    invariant lines == block.lines[..at] or lines_weight(lines) < lines_weight(block.lines[..at])

    if rewrite_line(line, build_dirs) is some(rewritten) { lines.push(rewritten) }
  }

  Block { file: block.file.map(file => source_paths.normalize(file, build_dirs)), lines }
}

// Rewrites whatever differs between two builds that hit the same mistake.
//
// One rewrite can uncover another, so they're repeated until none applies. That ends, since each
// one makes the block lighter, as weights.stet measures it.
pub fn normalize(block: Block, build_dirs: [BuildDir]) -> Block {
  claim terminates
  claim rewrite(result, build_dirs) == result
  claim if rewrite(block, build_dirs) == block { result == block }

  var current = copy block
  loop {
    decreases block_weight(current)

    next = rewrite(current, build_dirs)
    if next == current { return current }
    current = next
  }
}

pub proof fn normalizing_again_changes_nothing(block: Block, build_dirs: [BuildDir]) {
  claim if normalize(block, build_dirs) returns once {
    if normalize(once, build_dirs) returns twice { twice == once }
  }
}
