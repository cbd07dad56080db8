// Normalizes an error block.
import /src/blocks { Block }
import /src/locations { after_margin }
import /src/log_lines { indent }
import /src/source_paths { BuildDir }
import /src/weights { file_weight, is_same_or_lighter, line_weight }
import ./addresses { without_inner_addresses }
import ./spaced_paths { without_spaced_build_dir }
import ./words { rewrite_words, without_frame_position }

const underline_bytes = ascii_set(" \t^~|_-")

// Returns none for a line that's blank or only underlines another, since that just gives a column.
fn rewrite_line(line: Str, build_dirs: [BuildDir]) -> Text? {
  claim if result is some(rewritten) {
    rewritten == line or line_weight(rewritten) < line_weight(line)
  }

  if line.trim().trim_chars(underline_bytes).is_empty() { return none }
  if after_margin(line) is some(source) {
    proof weights.margin_is_lighter(line, source)
    if not source.has('@') { return "| {source.trim()}" }
    return "| {rewrite_words(source.trim(), has_margin: true, build_dirs)}"
  }

  // GCC's quotes depend on the machine's locale.
  message = line.trim().replace("‘", "'").replace("’", "'")
  prove is_same_or_lighter(message, line) by {
    weights.trimming_is_lighter(line)
    weights.replacing_is_lighter(line.trim(), "‘")
    weights.replacing_is_lighter(line.trim().replace("‘", "'"), "’")
  }

  unspaced = without_spaced_build_dir(message, line[..indent(line)], build_dirs)
  with_paths = rewrite_words(unspaced, has_margin: false, build_dirs)
  without_inner_addresses(without_frame_position(with_paths))
}

spec fn lines_weight(lines: [Text]) -> Int { lines.sum(line => line_weight(line)) }

spec fn block_weight(block: Block) -> Int {
  claim result >= 0

  file_weight(block.file else "") + lines_weight(block.lines)
}

fn rewrite(block: Block, build_dirs: [BuildDir]) -> Block {
  claim result == block or block_weight(result) < block_weight(block)

  var lines = List<Text>()
  for at, line in block.lines {
    invariant lines == block.lines[..at] or lines_weight(lines) < lines_weight(block.lines[..at])

    if rewrite_line(line, build_dirs) is some(rewritten) { lines.push(rewritten) }
  }

  Block { file: block.file.map(file => source_paths.normalize(file, build_dirs)), lines }
}

// Rewrites whatever differs between two builds that hit the same mistake.
//
// One rewrite can uncover another, so they're repeated until none applies. That ends, since each
// one makes the block lighter, as weights.stet measures it.
pub fn normalize(block: Block, build_dirs: [BuildDir]) -> Block {
  claim terminates
  claim rewrite(result, build_dirs) == result
  claim if rewrite(block, build_dirs) == block { result == block }

  var current = copy block
  loop {
    decreases block_weight(current)

    next = rewrite(current, build_dirs)
    if next == current { return current }
    current = next
  }
}

pub proof fn normalizing_again_changes_nothing(block: Block, build_dirs: [BuildDir]) {
  claim if normalize(block, build_dirs) returns once {
    if normalize(once, build_dirs) returns twice { twice == once }
  }
}
