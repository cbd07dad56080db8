// One error: what a parser finds in a log, and what's left of that once it's normalized.

// `file` is none for an error that names no source file, such as a missing library.
pub data Block { file: Text?, lines: List<Text> }
