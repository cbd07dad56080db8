import /src/testing/helpers { normalized }

test "a block loses its build directory, line numbers and underlines" {
  block = Block {
    file: "/ci/builds/12/src/a.c",
    lines: ["error: ‘x’ undeclared", "    6 |   return x", "      |          ^", ""],
  }

  expect normalize(block, [])
    == Block { file: "src/a.c", lines: ["error: 'x' undeclared", "| return x"] }
}

test "what tells two mistakes apart is kept" {
  line = each(
    "expected 12, got 13",
    "dial example.com:8080 failed",
    "GET https://example.com/jobs/12/log",
    "counter.inc(2)",
    `print("a\n") // a / b`,
    "bad opcode at 0x1f",
    "pipeline 12 failed",
    "react@18 myJob@18 App.job@18 React@18.2.0",
    "ann@decade.example Ann@decade.example Ann@dead-beef.example",
    "Job@123456789 Job@12g Job@12_a Job@ @12",
    "/// a comment",
    `| open("/tmp/x1")`,
  )
  expect normalized(line) == line
}

// Pieces of paths and positions, which random text would seldom have.
table Piece | text: Str {
  slash     | "/"
  backslash | `\`
  drive     | "C:"
  temp      | "/tmp/"
  build     | "build-1"
  parent    | ".."
  source    | "a.c"
  made_up   | "tmpX1"
  colon     | ":"
  number    | "12"
  columns   | "(1,2)"
  line      | "line "
  address   | "at 0x12345678"
  pointer   | "0x1234567890"
  object    | "Job@"
  brackets  | ":[1,2]"
  closure   | `{closure@`
  span      | `a.rs:1:2: 1:3}`
  option    | "-I"
  bar       | "|"
  space     | " "
  quote     | "'"
  curly     | "‘"
}

fn joined(pieces: [Piece]) -> Text { pieces.map(piece => piece.text).join("") }

test "normalizing twice changes nothing" (file: List<Piece>, lines: List<List<Piece>>) {
  once = normalize(Block { file: joined(file), lines: lines.map(line => joined(line)) }, [])
  expect normalize(once, []) == once
}

test "normalizing twice changes nothing under relative DIRs" (
  file: List<Piece>,
  lines: List<List<Piece>>,
) {
  build_dirs: List<BuildDir> = ["*build*", "*tmp*/*", "*.*", "*1*"]
  block = Block { file: joined(file), lines: lines.map(line => joined(line)) }
  once = normalize(block, build_dirs)
  expect normalize(once, build_dirs) == once
}

test "any text can be normalized" (block: Block, build_dirs: List<Text>) {
  valid_dirs = build_dirs.flat_map(dir => ["/{dir}", dir]).filter_map(dir => BuildDir.of(dir))
  once = normalize(block, valid_dirs)
  expect normalize(once, valid_dirs) == once
}
