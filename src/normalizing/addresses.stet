// Drops objects' addresses, which differ from run to run. Each form of address has a function that
// returns its replacement.
//
// Three forms begin where a word does, and words.stet asks for them as it goes. The other two may
// be inside a word. Those wait until the line's paths are rewritten, since a build directory may
// have a name such as `Core@2`.
import unicode
import /src/byte_sets { digits, hex_digits }
import /src/weights { is_same_or_lighter }
import ./replacements { Replacement, first_word, without_closing }

const lambda_bytes = ascii_set("0123456789abcdefx$/@")

// Returns a replacement if `rest`, whose first word is `word`, begins with an address.
pub fn replacement_for_address(word: Str, rest: Str) -> Replacement? {
  proved require word == first_word(rest)
  claim if result is some(replacement) { replacement.is_progress(rest) }

  replacement_for_python_object(rest)
    else replacement_for_lambda(word, rest)
    else replacement_for_mock(rest)
}

// Rewrites the end of Python's `<Job object at 0x7fef4fda4870>`.
fn replacement_for_python_object(rest: Str) -> Replacement? {
  claim if result is some(replacement) { replacement.is_progress(rest) }

  if not rest.starts_with("at 0x") { return none }
  size = rest.bytes.skip(5, hex_digits)
  if size < 5 + 8 { return none }
  Replacement { size, text: "at <address>" }
}

// Drops the numbers of a Java lambda, as in `app.Job$$Lambda$1/0x00007fd3dc000a08@7344699f`.
fn replacement_for_lambda(word: Str, rest: Str) -> Replacement? {
  proved require word == first_word(rest)
  claim if result is some(replacement) { replacement.is_progress(rest) }

  (class, some(after)) = word.cut_text("$$Lambda") else return none
  name = word[..class.size + "$$Lambda".size]
  size = name.size + after.bytes.skip(0, lambda_bytes)
  if size < without_closing(word).size or size == name.size or not hex_digits.has(rest[size - 1]) {
    return none
  }

  prove rest[..size] == name + rest[name.size..size]
  Replacement { size, text: name }
}

// Rewrites the address of one of Python's mocks, as in `<Mock id='140066240164944'>`.
fn replacement_for_mock(rest: Str) -> Replacement? {
  claim if result is some(replacement) { replacement.is_progress(rest) }

  if not rest.starts_with("id='") { return none }
  end = rest.bytes.skip(4, digits)
  if end < 4 + 10 or not rest[end..].starts_with("'>") { return none }
  Replacement { size: end + 1, text: "id=<address>" }
}

// The forms that may be inside a word, and what each begins with.
table InnerForm | marker: Str {
  java_object   | "@"
  pointer       | "0x"
}

pub fn without_inner_addresses(take line: Text) -> Text {
  claim is_same_or_lighter(result, line)

  without_each(without_each(line, :java_object), :pointer)
}

// A search for one byte is quicker than one for text.
inline fn InnerForm.find_in(self, text: [u8]) -> Size? {
  claim if result is some(at) { at <= text.size and text[at..].starts_with(@marker) }

  if @marker.bytes is [byte] { text.find(byte) } else { text.find_bytes(@marker) }
}

inline fn without_each(take line: Text, form: InnerForm) -> Text {
  claim is_same_or_lighter(result, line)

  if form.find_in(line) is none { return line }  // Most lines have none, and aren't copied.
  var rewritten = "", rest = line[..]
  while form.find_in(rest) is some(at) {
    // An address may become longer but is lighter, and the rest of the line stays.
    invariant is_same_or_lighter(rewritten + rest, line)

    rewritten.add(rest[..at])
    rest = rest[at..]
    replacement = match form {
      :java_object => replacement_for_java_object(rewritten, rest)
      :pointer => replacement_for_pointer(rewritten, rest)
    }

    if replacement is some(address) {
      proof weights.replacing_an_address(rewritten, rest, address.size, address.text)
      rewritten.add(address.text)
      rest = rest[address.size..]
    } else {
      rewritten.add(form.marker)
      rest = rest[form.marker.size..]
    }
  }

  rewritten + rest
}

// Rewrites the end of an object that's printed as Java's `app.Job@251a69d7`.
fn replacement_for_java_object(before: Str, rest: Str) -> Replacement? {
  proved require rest.starts_with("@")
  claim if result is some(replacement) { replacement.is_progress(rest) }

  size = rest.bytes.skip(1, hex_digits)
  if not (1 <= size - 1 <= 8) or continues_word(rest[size..]) or not ends_with_class_name(before) {
    return none
  }

  Replacement { size, text: "@<address>" }
}

// Rewrites a whole word such as `0xc000012345`. A log doesn't say what's a pointer, but values of
// 32 or 64 bits are mostly shorter or longer than one.
fn replacement_for_pointer(before: Str, rest: Str) -> Replacement? {
  proved require rest.starts_with("0x")
  claim if result is some(replacement) { replacement.is_progress(rest) }

  size = rest.bytes.skip(2, hex_digits)
  if not (10 <= size - 2 <= 12) or ends_in_word(before) or continues_word(rest[size..]) {
    return none
  }

  Replacement { size, text: "<address>" }
}

fn is_name_char(c: Char) -> Bool { unicode.is_letter(c) or c.is_digit() or c is '_' | '$' }

// Whether this ends as `app.Job`, `Job$1` or an array's `[Lapp.Job;` does.
fn ends_with_class_name(text: Str) -> Bool {
  var rest = text.trim_suffix(";"), is_capitalized = false
  while rest.next_back() is some(c) and is_name_char(c) {
    if c != '$' { is_capitalized = unicode.is_upper(c) }
  }

  is_capitalized
}

// Whether a word would go on into `text`, as `decade` does into the `.example` of an email's
// `@decade.example`, and `18` into the `.2.0` of `@18.2.0`.
fn continues_word(text: Str) -> Bool {
  var next = if text.bytes is ['.' | '-' | '/', ..] { text[1..] } else { text }
  next.next_char() is some(c) and is_name_char(c)
}

// Whether what follows `text` would be part of its last word.
fn ends_in_word(text: Str) -> Bool {
  var rest = if text.bytes is [.., '.' | '-' | '/'] { text[..text.size - 1] } else { text }
  rest.next_back() is some(c) and is_name_char(c)
}
