// Follows the go command from package to package. In a package's own folder it prints `./a.go`, and
// only the `# example.com/m/net` above says which a.go that is.
import /src/log_lines { is_indented }
import ./bookmarks { Bookmark }
import ./parsing { run_end }

// `end` is the first line after the package's output.
type PackageOutput { package: Text, end: Bookmark }

pub type GoPackage { latest: PackageOutput? = none }

pub fn GoPackage.new() -> GoPackage { GoPackage {} }

// Vet follows a heading with `# [example.com/m/net]`.
fn is_second_heading(line: Str) -> Bool { line.trim_start().starts_with("# [") }

fn is_heading(line: Str) -> Bool {
  line.trim_start().starts_with("# ") and not is_second_heading(line)
}

// Nothing marks the end of a package's output, and another job's line may fall inside it. So this
// looks for a sign that the command is over, or that the next has begun.
fn ends_output(line: Str) -> Bool {
  if is_heading(line) or line.is_empty() { return true }
  if is_indented(line) or line.contains(".go:") { return false }
  ["FAIL", "ok ", "+ ", "$ ", "make"].any(start => line.starts_with(start))
    or line.words().has("go")
}

// Reads `# example.com/m/net` or `# example.com/m/net [example.com/m/net.test]`.
pub fn GoPackage.follow(edit self, lines: [Str]) {
  if not is_heading(lines[0]) { return }
  (name, variant) = lines[0].trim().trim_prefix("# ").cut(' ')
  if not (variant else "[").starts_with("[") { return }

  // A comment of one word looks the same.
  next = lines.get(1) else return
  if not (name.has('/') or next.contains(".go:") or is_second_heading(next)) { return }
  if name.trim_suffix("_test") == "command-line-arguments" { return }

  // Outside any module, a package's name is `_` and its directory.
  @latest = PackageOutput {
    package: if name.starts_with("_/") { name[1..] } else { name },
    end: Bookmark(lines, run_end(lines, 1, line => not ends_output(line))),
  }
}

// Returns the path of `file`, for an error that `lines` begin with.
pub fn GoPackage.resolve(self, file: Str, lines: [Str]) -> Text {
  output = @latest else return file
  name = file.trim_prefix("./").trim_prefix(`.\`)
  is_bare = name.ends_with(".go") and not name.has('/') and not name.has('\\')
  if is_bare and output.end.is_ahead(lines) { "{output.package}/{name}" } else { file }
}
