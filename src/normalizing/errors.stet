// Normalizes an error block.
import /src/blocks { Block }
import /src/locations { after_margin, positions_size, symbol_markers }
import /src/log_lines
import /src/source_paths { BuildDir, Spot, path_before, starts_with_drive }
import /src/weights { file_weight, is_same_or_lighter, line_weight }
import ./addresses { without_inner_addresses }
import ./words { rewrite_words, without_frame_position }

const underline_bytes = ascii_set(" \t^~|_-")

// Returns where a path would begin in a frame, in an item of a list, or in any other line.
fn path_start(line: Str, build_dirs: [BuildDir]) -> Size {
  claim result <= line.size and (result == 0 or line[result - 1] is ' ' | '(')

  if line.starts_with("at ") and line.ends_with(")") {
    for at in 1..line.size {
      if line[at - 1] == '(' and (line[at] == '/' or starts_with_drive(line.bytes[at..])) {
        return at
      }
    }

    // A relative path follows the call's name, or that of the innermost `eval`'s caller.
    if source_paths.has_relative_dir(build_dirs)
        and (line.cut_last_text("(eval at ").1 else line).cut_text(" (") is (_, some(location)) {
      return line.size - location.size
    }
  }

  for start in ["at async "[..], "at ", "- "] {
    if line.starts_with(start) { return start.size }
  }

  0
}

// Whether this is one path, and only its folders have spaces.
fn has_spaced_folder(text: Str) -> Bool {
  (_, some(last_word)) = text.cut_last(' ') else return false
  (last_word.has('/') or last_word.has('\\'))
    and not text.contains(" /")
    and not text.contains("(/")
}

// Whether a word after the first is in a relative DIR, as in `job-1/cc job-1/a.c`.
fn has_later_relative_path(text: Str, build_dirs: [BuildDir]) -> Bool {
  source_paths.has_relative_dir(build_dirs) and (text.cut(' ').1 else "").words().any(word => {
    source_paths.normalize_in_message(word, build_dirs) is not none
  })
}

// Whether a line that begins with `path` is a frame of Go's, which follows a tab, or a linker's
// error.
fn is_location(path: Str, after: Str, is_tabbed: Bool) -> Bool {
  rest = after[positions_size(after)..]
  is_go_frame = is_tabbed
    and path.ends_with(".go")
    and rest.size < after.size
    and (rest.is_empty() or rest.starts_with(" +0x") or rest.starts_with(" fp=0x"))
  is_go_frame or symbol_markers.any(marker => rest.starts_with(marker))
}

// Rewrites a path that has spaces and no quotes, if the line shows where it begins and ends. In
// prose, nothing does.
fn without_spaced_build_dir(line: Str, is_tabbed: Bool, build_dirs: [BuildDir]) -> Text {
  claim is_same_or_lighter(result, line)

  start = path_start(line, build_dirs)
  rest = line[start..]
  path = path_before(rest, ":")
  after = rest[path.size..]
  is_file = source_paths.is_source_file(path) or (start > 0 and positions_size(after) > 0)
  if not is_file or not has_spaced_folder(path) { return line }

  is_frame = line.starts_with("at ")
    and positions_size(after) > 0
    and (line[start - 1] == '(' or positions_size(after) == after.size)
  if not is_frame and has_later_relative_path(path, build_dirs) { return line }
  spot: Spot = if is_frame {
    :frame
  } else if is_location(path, after, is_tabbed) {
    :delimited
  } else {
    :prose
  }

  rewritten = source_paths.normalize_in_message(path, build_dirs, spot) else return line
  prove line == line[..start] + path + after
  line[..start] + rewritten + after
}

// Returns none for a line that's blank or only underlines another, since that just gives a column.
fn rewrite_line(line: Str, build_dirs: [BuildDir]) -> Text? {
  claim if result is some(rewritten) {
    rewritten == line or line_weight(rewritten) < line_weight(line)
  }

  if line.trim().trim_chars(underline_bytes).is_empty() { return none }
  if after_margin(line) is some(source) {
    proof weights.margin_is_lighter(line, source)
    if not source.has('@') { return "| {source.trim()}" }
    return "| {rewrite_words(source.trim(), has_margin: true, build_dirs)}"
  }

  // GCC's quotes depend on the machine's locale.
  message = line.trim().replace("‘", "'").replace("’", "'")
  prove is_same_or_lighter(message, line) by {
    weights.trimming_is_lighter(line)
    weights.replacing_is_lighter(line.trim(), "‘")
    weights.replacing_is_lighter(line.trim().replace("‘", "'"), "’")
  }

  is_tabbed = line[..log_lines.indent(line)].has('\t')
  unspaced = without_spaced_build_dir(message, is_tabbed, build_dirs)
  with_paths = rewrite_words(unspaced, has_margin: false, build_dirs)
  without_inner_addresses(without_frame_position(with_paths))
}

spec fn lines_weight(lines: [Text]) -> Int { lines.sum(line => line_weight(line)) }

spec fn block_weight(block: Block) -> Int {
  claim result >= 0

  file_weight(block.file else "") + lines_weight(block.lines)
}

fn rewrite(block: Block, build_dirs: [BuildDir]) -> Block {
  claim result == block or block_weight(result) < block_weight(block)

  var lines = List<Text>()
  for at, line in block.lines {
    invariant lines == block.lines[..at] or lines_weight(lines) < lines_weight(block.lines[..at])

    if rewrite_line(line, build_dirs) is some(rewritten) { lines.push(rewritten) }
  }

  Block { file: block.file.map(file => source_paths.normalize(file, build_dirs)), lines }
}

// Rewrites whatever differs between two builds that hit the same mistake.
//
// One rewrite can uncover another, so they're repeated until none applies. That ends, since each
// one makes the block lighter, as weights.stet measures it.
pub fn normalize(block: Block, build_dirs: [BuildDir]) -> Block {
  claim terminates
  claim rewrite(result, build_dirs) == result
  claim if rewrite(block, build_dirs) == block { result == block }

  var current = copy block
  loop {
    decreases block_weight(current)

    next = rewrite(current, build_dirs)
    if next == current { return current }
    current = next
  }
}

pub proof fn normalizing_again_changes_nothing(block: Block, build_dirs: [BuildDir]) {
  claim if normalize(block, build_dirs) returns once {
    if normalize(once, build_dirs) returns twice { twice == once }
  }
}
