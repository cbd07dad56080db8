// Lets a parser remember a line from one call to the next.
//
// A parser is given the lines from its own to the log's end, and isn't told how many came before.
// So a line's index differs from call to call, but its distance from the end doesn't.

pub type Bookmark { lines_to_end: Size }

// Marks `lines[at]`, or the log's end if `at` is `lines.size`.
pub fn Bookmark.new(lines: [Str], at: Size) -> Bookmark {
  require at <= lines.size

  Bookmark { lines_to_end: lines.size - at }
}

// Returns the marked line's index in `lines`, which is negative if they begin below it.
pub fn Bookmark.index_in(self, lines: [Str]) -> Int { lines.size - @lines_to_end }

// Whether the marked line comes after the first of `lines`.
pub fn Bookmark.is_ahead(self, lines: [Str]) -> Bool { @index_in(lines) > 0 }

test "a bookmark finds its line from anywhere in the log" {
  log: List<Str> = ["a", "b", "c"]
  (start, marked) = (each(0..=3), each(1..=3))
  bookmark = Bookmark(log[1..], marked - 1)
  expect bookmark.index_in(log[start..]) == marked - start
  expect bookmark.is_ahead(log[start..]) == (marked > start)
}
