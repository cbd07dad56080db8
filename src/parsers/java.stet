// Parses javac's errors under Maven, and finds the file in one of Java's frames. compilers.stet
// reads javac's errors as it prints them itself, and exceptions.stet reads Java's exceptions.
import /src/locations { before_number, file_at }
import /src/log_lines { is_indented }
import /src/source_paths
import ./libraries { is_java_library }
import ./parsing { Found, found, run_end }

const java_details: List<Text> = ["symbol:", "location:", "required:", "found:", "reason:"]

pub fn is_java_detail(line: Str) -> Bool {
  is_indented(line) and java_details.any(label => line.trim_start().starts_with(label))
}

// javac's errors as Maven prints them: `[ERROR] /src/A.java:[12,5] cannot find symbol`.
pub fn maven_error(lines: [Str]) -> Found? {
  (file, some(rest)) = (try lines[0].strip_prefix("[ERROR] ")).cut_text(":[") else return none
  (_, some(message)) = rest.cut_text("] ") else return none

  // Maven prints each error twice, and only the second time is there a prefix on its details.
  end = run_end(lines, 1, line => is_java_detail(line.trim_prefix("[ERROR]")))
  found(file, [message] + lines[1..end].map(line => line.trim_prefix("[ERROR]")), end)
}

// Node puts a space before a frame's bracket, if it has one.
pub fn is_java_call(line: Str) -> Bool {
  (method, some(_)) = line.trim().trim_prefix("at ").cut('(') else return false
  not method.has(' ') and before_number(line) is none
}

// Without debugging information, `place` has no line number, or no file.
pub fn own_java_file(qualified: Str, place: Str) -> Text? {
  method = qualified.cut_last('/').1 else qualified  // A module or a class loader may come first.
  if is_java_library(method) { return none }

  owner = method.cut_last('.').0
  (package, class) = owner.cut_last('.')
  file = if place == "Unknown Source" and not libraries.is_generated_class(qualified) {
    "{(class else owner).cut('$').0}.java"
  } else if source_paths.is_source_file(place) {
    Text(place)
  } else {
    Text(try file_at(place))
  }

  if class is none { file } else { "{package.replace(".", "/")}/{file}" }
}
