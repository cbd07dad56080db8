// A measure of text that every rewrite lowers, which is why normalizing ends. Only proofs use it.
//
// A rewrite may make a text longer, as `/ci1` becomes `<build>/.` and `Job@1` becomes
// `Job@<address>`. So a slash and an `@` are heavy, except where such a rewrite has left them. A
// `./` outweighs the `<build>/.` that `./a` may become, and a position makes up for gaining one.

pub spec fn byte_weight(byte: u8) -> Int {
  match byte {
    '/' => 20
    '\\' | '@' => 21
    ':' | '(' => 10
    '0'..='9' => 2
    else => 1
  }
}

// What two neighbors weigh less than they would apart.
pub spec fn discount(left: u8, right: u8) -> Int {
  match (left, right) {
    ('>', '/' | '\\') | ('@', '<') => 19
    ('.', '/' | '\\') => 11
    else => 0
  }
}

pub spec fn discount_between(left: [u8], right: [u8]) -> Int {
  if left.size > 0 and right.size > 0 { discount(left[left.size - 1], right[0]) } else { 0 }
}

pub spec fn weight(text: [u8]) -> Int {
  claim result >= text.size + if text.last() == '@' { 20 } else { 0 }

  last = text.last() else return 0
  before = text[..text.size - 1]
  weight(before) + byte_weight(last) - discount_between(before, [last])
}

pub spec fn is_same_or_lighter(after: [u8], before: [u8]) -> Bool {
  after == before or weight(after) < weight(before)
}

pub proof fn weight_of_pair(left: [u8], right: [u8]) {
  about weight(left + right)
  claim weight(left + right) == weight(left) + weight(right) - discount_between(left, right)

  if right.size > 0 { weight_of_pair(left, right[..right.size - 1]) }
}

// A relative path may gain a `./`, but only by losing something else.
pub spec fn file_weight(path: [u8]) -> Int {
  claim 0 <= result <= 2 * weight(path)

  if path.starts_with("./") { 2 * weight(path[2..]) + 1 } else { 2 * weight(path) }
}

// A path that has lost its `.`, `..` and backslashes is lighter, even with a `./` before it.
pub proof fn tidying_is_lighter(tidy: [u8], path: [u8]) {
  require is_same_or_lighter(tidy, path.strip_prefix("./") else path)
  claim tidy == path or file_weight(tidy) < file_weight(path)
  claim tidy == path or "./" + tidy == path or file_weight("./" + tidy) < file_weight(path)
}

// Cutting a path's first names takes away at least the slash after the first.
pub proof fn cut_is_lighter(names: [[u8]], count: Int) {
  require 1 <= count < names.size
  claim weight(names[count..].join("/")) + weight(names[0] + "/") <= weight(names.join("/"))
}

// A word that has a slash or a backslash outweighs `<build>/.`, unless a rewrite has left it.
pub proof fn separator_adds_weight(word: [u8], at: Int) {
  require 0 <= at < word.size and word[at] is '/' | '\\' and not word[..at].ends_with(">")
  claim weight(word) >= 10

  prove word == word[..at] + [word[at]] + word[at + 1..]
}

// A quoted source line may gain the space after its `|`.
pub spec fn line_weight(line: [u8]) -> Int {
  claim result > 0

  weight(line) + if line.starts_with("| ") { 0 } else { 2 }
}

pub proof fn trimming_is_lighter(text: [u8]) {
  claim is_same_or_lighter(text.trim(), text)
  claim if text.starts_with(" ") { is_same_or_lighter(text.trim(), text[1..]) }
}

pub proof fn replacing_is_lighter(text: [u8], part: [u8]) {
  require part == "‘" or part == "’"
  claim is_same_or_lighter(text.replace(part, "'"), text)

  if text.find_bytes(part) is some(at) {
    prove text == text[..at] + part + text[at + part.size..]
    replacing_is_lighter(text[at + part.size..], part)
  }
}

// What follows a word adds to its weight, if it begins as a position such as `:12` does.
pub proof fn position_adds_weight(word: [u8], rest: [u8], size: Int) {
  require rest.starts_with(word) and word.size <= size <= rest.size
  require size == word.size or rest[word.size] is ':' | '('
  claim weight(word) + (if size > word.size { 10 } else { 0 }) <= weight(rest[..size])
}

// One step of rewriting a line, which puts `text` in place of the next `size` bytes.
pub proof fn replacing_a_start(done: [u8], rest: [u8], size: Int, text: [u8]) {
  require 0 < size <= rest.size and discount_between(rest[..size], rest[size..]) == 0
  require is_same_or_lighter(text, rest[..size])
  claim weight(done + text) + weight(rest[size..]) <= weight(done) + weight(rest)
  claim done + text + rest[size..] == done + rest
    or weight(done + text) + weight(rest[size..]) < weight(done) + weight(rest)
}

// The `size` bytes of an address inside a line become `text`.
pub proof fn replacing_an_address(done: [u8], rest: [u8], size: Int, text: [u8]) {
  require 0 < size <= rest.size and discount_between(rest[..size], rest[size..]) == 0
  require rest[0] is '@' | '0' and is_same_or_lighter(text, rest[..size])
  claim is_same_or_lighter(done + text + rest[size..], done + rest)
}

// A line such as `12 |  f();` becomes `| f();`.
pub proof fn margin_is_lighter(line: [u8], source: [u8]) {
  require line.ends_with("|" + source)
  require if line.starts_with("| ") { source == line[1..] }
  claim "| " + source.trim() == line or line_weight("| " + source.trim()) < line_weight(line)

  trimming_is_lighter(source)
  spec margin = line[..line.size - source.size]
  weight_of_pair(margin, source)
  prove if line.starts_with("| ") { line == "| " + source[1..] }
}
