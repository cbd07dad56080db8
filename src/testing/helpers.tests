// Runs the program's parts, for the tests of several modules.
import /src/blocks { Block }
import /src/digest { Digest }
import /src/extract { Extractor }
import /src/normalizing/errors
import /src/reports { Report }
import /src/source_paths { BuildDir }

// Returns each normalized block on a line, as `file => first line / second line`.
pub fn errors_in(log: [Str], build_dirs: [BuildDir] = []) -> List<Text> {
  Extractor.new().blocks(log.join("\n")).map(block => {
    error = errors.normalize(block, build_dirs)
    "{error.file else "-"} => {error.lines.join(" / ")}"
  })
}

// Returns one line of a message as it's normalized.
pub fn normalized(line: Str, build_dirs: [BuildDir] = []) -> Text {
  errors.normalize(Block { file: none, lines: [line] }, build_dirs).lines.join("\n")
}

// A drawn value that stands for a report. `number` is its position, counting from 1.
pub trait DrawnReport { report(self, number: Int) -> Report }

pub fn digest_of<T: DrawnReport>(drawn: [T]) -> Digest {
  var summary = Digest.new()
  for index, item in drawn { summary.add(item.report(index + 1), []) }
  summary
}
