// Parses the errors of the GNU linker and LLD.
import /src/blocks { Block }
import /src/locations { file_at, symbol_markers }
import /src/source_paths { is_source_file }
import ./parsing { Found, block_of, found, run_end, taking }

// rustc quotes its linker's output in a note.
pub fn without_rustc_note(line: Str) -> Str { line.trim().trim_prefix("= note: ") }

// Returns the line without `/usr/bin/ld: `, whose path differs from machine to machine.
fn after_linker(line: Str) -> Str? {
  (program, some(rest)) = without_rustc_note(line).cut_text(": ") else return none
  if ["ld", "ld.exe", "ld.bfd", "ld.gold"].any(name => program.ends_with(name)) {
    rest
  } else {
    none
  }
}

// Removes each `:(.text+0x5)`, which moves with the code as a line number does.
fn without_offsets(line: Str) -> Text {
  var text = ""
  for index, piece in line.split_text(":(.") {
    text.add(if index == 0 { piece } else { piece.cut(')').1 else piece })
  }

  text
}

// Returns the source file of a place such as `a.c:3`, `a.o:a.c` or `a.o`, or else its object file.
fn file_of(place: Str) -> Text? {
  source = (place.cut_text(".o:").1 else place).cut_text(":function ").0  // gold adds the function.
  file = file_at(source) else source
  if file.is_empty() or file.starts_with("(") { none } else { Text(file) }
}

// Returns a line such as "a.c: undefined reference to `f'", and the file that it names.
fn symbol_error(line: Str) -> (Text, Text?)? {
  message = without_offsets(after_linker(line) else line)
  for marker in symbol_markers {
    (location, some(symbol)) = message.cut_text(marker) else continue

    // Normalizing wouldn't know `a.S:3` for a file and its line.
    place = if file_at(location) is some(file) and not is_source_file(file) {
      file
    } else {
      location
    }

    return ("{place}{marker}{symbol}", file_of(location))
  }

  none
}

fn names_function(line: Str) -> Bool { line.lower_ascii().contains(": in function `") }

// Such an error isn't in a function, so the lines above it are about something else.
fn names_its_object(message: Str) -> Bool {
  location = message.cut(' ').0
  [".o:", ".o):", ".so"].any(object => location.contains(object))
}

// Without debugging information, the linker gives a source file's name and not its directory. So
// each block also has the line above, whose object file tells two files of that name apart.
pub fn linker_errors(lines: [Str]) -> Found? {
  first = after_linker(lines[0]) else lines[0]
  if first.size < lines[0].size and first.starts_with("cannot find ") {
    return found(none, ["ld: {first}"], 1)
  }

  if not names_function(first) {
    (message, file) = try symbol_error(lines[0])
    return found(file, [message], 1)
  }

  var blocks = List<Block>(), size = 1
  for at in 1..lines.size {
    if lines[at].contains(": warning: ") and not names_function(lines[at]) { continue }
    (message, file) = symbol_error(lines[at]) else break
    if names_its_object(message) { break }
    blocks.push(block_of(file, [first, message]))
    size = at + 1
  }

  if blocks.is_empty() { none } else { Found { blocks, holds: taking(size) } }
}

// Returns the file of `>>> referenced by a.c:2 (/src/a.c:2)`, `>>> defined at a.c` and the like.
fn lld_file(reference: Str) -> Text? {
  text = reference.trim_start()
  place = try (text.strip_prefix(">>> referenced by ") else text.strip_prefix(">>> defined at "))
  file_of(place.cut_text(" (").1?.trim_suffix(")") else place.cut_text(":(").0)
}

// An error that begins with a program's name. LLD goes on to say where a symbol was used.
pub fn program_error(message: Str, lines: [Str]) -> Found {
  end = run_end(lines, 1, line => line.trim_start().starts_with(">>> "))

  // rustc makes up the names of its object files.
  references = lines[1..end]
    .filter(line => not line.contains(".rcgu.o") and not line.contains("-cgu."))
    .map(line => without_offsets(line))
  files = references.filter_map(line => lld_file(line))
  found(files.first(), [message] + references.map(line => line[..]), end)
}
