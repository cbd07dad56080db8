test "timestamps and step numbers are taken off, and indentation stays" {
  prefix = each(
    "",
    "09:00:01  ",
    "[09:00:01] ",
    "2027-01-04T09:00:01.2500000Z ",
    "[2027-01-04 09:00:01,250+01:00] ",
    "#12 10.52 ",
    "[09:00:01] 3>",
    "    [javac] ",
  )
  expect clean("{prefix}  a.c:1: error: x") == "  a.c:1: error: x\n"
}

test "a tool's own numbers stay" {
  line = each("12 | x", "10:20: error", "#1 0x4005d0 in main", "12:30:45abc", "é0:00:00 x")
  expect clean(line) == "{line}\n"
}

expect clean("\u{1b}[01m\u{1b}[Ka.c:1:\u{1b}[m \u{1b}[01;31merror:\u{1b}[m x")
  == "a.c:1: error: x\n"

expect clean("50%\r99%\r\nb") == "50%\n99%\nb\n"
expect clean("[09:00:01]") == "\n"

test "the mark that GitHub and Azure put before an error is taken off" {
  expect clean("2027-01-04T09:00:01.2500000Z ##[error]./a.go:1:1: x") == "./a.go:1:1: x\n"
}

test "Docker's summary only skips a line that's above it with the same seconds" {
  above = "#8 0.412 a\n#8 0.412\n#8 0.413 b"
  summary = "0.412 a\n0.412 \n0.412 b\n0.412  a\n0.5 c\n0.5 c\nd\n0.6 ------\n0.413 b"
  expect clean("{above}\n------\n > [4/4] RUN x:\n{summary}\n------\n0.412 a\n#8 0.412 a")
    == "a\n\nb\n------\n > [4/4] RUN x:\nb\n a\nc\nc\nd\n------\n------\n0.412 a\na\n"
}

test "a line outside Docker's summary keeps its number" {
  above = each("------", " > [4/4] RUN x:", "------\n> Ann wrote:", "-------\n > [4/4] RUN x:")
  expect clean("{above}\n0.412 a") == "{above}\n0.412 a\n"
}
