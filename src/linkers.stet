// Parses the GNU linker's errors.
import ./parsing { Found, file_at, found }
import ./source_paths

// Returns the line without `/usr/bin/ld: `, whose path differs from machine to machine.
fn after_linker(line: Str) -> Str? {
  (program, some(rest)) = line.trim().trim_prefix("= note: ").cut_text(": ") else return none
  if ["ld", "ld.exe", "ld.bfd", "ld.gold"].any(name => program.ends_with(name)) {
    rest
  } else {
    none
  }
}

// Removes each `:(.text+0x5)`, which moves with the code as a line number does.
fn without_offsets(line: Str) -> Text {
  var text = ""
  for index, piece in line.split_text(":(.") {
    text.add(if index == 0 { piece } else { piece.cut(')').1 else piece })
  }

  text
}

// Returns a line such as "a.c: undefined reference to `f'", and the source file that it names.
fn symbol_error(line: Str) -> (Text, Text?)? {
  message = without_offsets(after_linker(line) else line)
  for marker in [": undefined reference to ", ": multiple definition of "] {
    (location, some(_)) = message.cut_text(marker) else continue
    source = location.cut_text(".o:").1 else location
    file = file_at(source) else source
    return (message, if source_paths.is_source_file(file) { Text(file) } else { none })
  }

  none
}

// Such an error isn't in a function, so the lines above it are about something else.
fn names_its_object(message: Str) -> Bool {
  location = message.cut(' ').0
  [".o:", ".o):", ".so"].any(object => location.contains(object))
}

// Without debugging information, the linker gives a source file's name and not its directory. So
// each block also has the line above, whose object file tells two files of that name apart.
pub fn linker_errors(lines: [Str]) -> Found? {
  first = after_linker(lines[0]) else lines[0]
  if first.size < lines[0].size and first.starts_with("cannot find ") {
    return found(none, ["ld: {first}"], 1)
  }

  if not first.lower_ascii().contains(": in function `") {
    (message, file) = try symbol_error(lines[0])
    return found(file, [message], 1)
  }

  var all = Found { blocks: [], size: 1 }
  while all.size < lines.size and symbol_error(lines[all.size]) is some((message, file)) {
    if names_its_object(message) { break }
    all.blocks.append(found(file, [first, message], 1).blocks)
    all.size += 1
  }

  if all.blocks.is_empty() { none } else { all }
}
