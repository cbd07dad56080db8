// Follows make from directory to directory. Under a recursive make, `util.c` may be net/util.c in
// one place and db/util.c in another.
import /src/source_paths { unknown_dir }

const quotes = ascii_set("`'\"")

// `level` is the 1 of `make[1]`, and is empty for the outermost make.
data Visit { level: Text, dir: Text }

pub type MakeDirs {
  entered: List<Visit> = [],

  // For each level, its open directories, and how many makes are in each.
  by_level: Map<Text, Map<Text, Int>> = Map(),

  // The levels that have more than one. Under `make -j`, a line may then come from any of them.
  mixed_levels: Set<Text> = Set(),
}

pub fn MakeDirs.new() -> MakeDirs { MakeDirs {} }

// Reads a line such as `make[1]: Entering directory '/src/net'`, and ignores any other.
pub fn MakeDirs.follow(edit self, line: Str) {
  (program, some(message)) = line.trim().cut_text(": ") else return
  (action, some(quoted)) = message.cut_text(" directory ") else return
  (name, level) = program.cut('[')
  if not name.trim_suffix(".exe").ends_with("make") { return }

  visit = Visit { level: (level else "").trim_suffix("]"), dir: quoted.trim_chars(quotes) }
  if action == "Entering" {
    @count(visit, 1)
    @entered.push(visit)
  } else if action == "Leaving" and @entered.find_last_where(open => open == visit) is some(at) {
    @count(visit, -1)
    _ = @entered.remove(at)  // Parallel jobs may leave in any order.
  }
}

fn MakeDirs.count(edit self, visit: Visit, change: Int) {
  edit dirs = @by_level.get_or_insert(visit.level, Map())
  dirs.get_or_insert(visit.dir, 0) += change
  if dirs.get(visit.dir) == 0 { _ = dirs.swap_remove(visit.dir) }
  if dirs.size > 1 {
    @mixed_levels.add(visit.level)
  } else {
    _ = @mixed_levels.swap_remove(visit.level)
  }
}

// Returns the path of a relative file, if make has entered a directory.
pub fn MakeDirs.resolve(self, file: Str) -> Text? {
  last = try @entered.last()
  if source_paths.is_absolute(file) { return none }
  if @mixed_levels.is_empty() { "{last.dir}/{file}" } else { "{unknown_dir}/{file}" }
}
