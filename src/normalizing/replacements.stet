// What the rewrites within a line have in common: where a word ends, and what takes its place.
import /src/source_paths { path_before }
import /src/weights { discount_between, is_same_or_lighter }

const closing_bytes = ascii_set(">!?")
const word_bytes_end = ascii_set(" \t\"'`()[]\{},;:=")

// Text to put in place of the next `size` bytes of a line.
pub data Replacement { size: Size, text: Text }

// Whether the line is the same or lighter for it, whatever is put in place of what comes next.
pub spec fn Replacement.is_progress(self, rest: [u8]) -> Bool {
  0 < @size <= rest.size
    and is_same_or_lighter(@text, rest[..@size])
    and discount_between(rest[..@size], rest[@size..]) == 0
}

pub fn first_word(text: Str) -> Str {
  claim text.starts_with(result)
    and (result.size == text.size or word_bytes_end.has(text[result.size]))

  path_before(text, word_bytes_end)
}

// Takes off a closing bracket, and the end of a sentence.
pub fn without_closing(word: Str) -> Str {
  claim word.starts_with(result)
    and (result.size == word.size or word[result.size] is '.' | '>' | '!' | '?')

  is_folder = word.ends_with("/.") or word.ends_with("..")
  (if is_folder { word } else { word.trim_suffix(".") }).trim_end_chars(closing_bytes)
}
