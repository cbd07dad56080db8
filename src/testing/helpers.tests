// Runs a log or a line through the program, for the tests of the parsers and of normalizing.
import /src/blocks { Block }
import /src/extract { Extractor }
import /src/normalizing/errors
import /src/source_paths { BuildDir }

// Returns each normalized block on a line, as `file => first line / second line`.
pub fn errors_in(log: [Str], build_dirs: [BuildDir] = []) -> List<Text> {
  Extractor.new().blocks(log.join("\n")).map(block => {
    error = errors.normalize(block, build_dirs)
    "{error.file else "-"} => {error.lines.join(" / ")}"
  })
}

// Returns one line of a message as it's normalized.
pub fn normalized(line: Str, build_dirs: [BuildDir] = []) -> Text {
  errors.normalize(Block { file: none, lines: [line] }, build_dirs).lines.join("\n")
}
