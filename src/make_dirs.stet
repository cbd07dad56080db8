// Follows make from directory to directory. Under a recursive make, `util.c` may be net/util.c in
// one place and db/util.c in another.
import ./source_paths

const quotes = ascii_set("`'\"")

pub type MakeDirs { entered: List<Text> = [] }

pub fn MakeDirs.new() -> MakeDirs { MakeDirs {} }

// Reads a line such as `make[1]: Entering directory '/src/net'`, and ignores any other.
pub fn MakeDirs.follow(edit self, line: Str) {
  (program, some(message)) = line.trim().cut_text(": ") else return
  (action, some(quoted)) = message.cut_text(" directory ") else return
  if not program.cut('[').0.trim_suffix(".exe").ends_with("make") { return }

  dir = quoted.trim_chars(quotes)
  if action == "Entering" {
    @entered.push(dir)
  } else if action == "Leaving" and @entered.find_last_where(open => open == dir) is some(at) {
    _ = @entered.remove(at)  // Parallel jobs may leave in any order.
  }
}

pub fn MakeDirs.resolve(self, file: Str) -> Text {
  dir = @entered.last() else return file
  if source_paths.is_absolute(file) { file } else { "{dir}/{file}" }
}
