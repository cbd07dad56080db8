// Adds to a log what terminals and build systems do: timestamps, step numbers and colors.

pub type Stamp = no_stamp | jenkins | teamcity | github | zoned

pub table Runner | prefix: Str {
  no_runner      | ""
  docker         | "#12 10.52 "
  msbuild        | "  3>"
  ant            | "    [javac] "
  actions        | "##[error]"
  actions_warned | "##[warning]"
}

// What comes before and after a colored word.
pub table Color | start: Str                    | end: Str {
  no_color      | ""                            | ""
  basic         | "\u{1b}[31m"                  | "\u{1b}[0m"
  gcc           | "\u{1b}[01;31m\u{1b}[K"       | "\u{1b}[m\u{1b}[K"
  cursor        | "\u{1b}[?25l"                 | "\u{1b}[?25h"
  palette       | "\u{1b}[38:5:196m"            | "\u{1b}[m"
  terminfo      | "\u{1b}[1m"                   | "\u{1b}(B\u{1b}[m"
  link          | "\u{1b}]8;;file:///a\u{7}"    | "\u{1b}]8;;\u{7}"
  strict_link   | "\u{1b}]8;;file:///a\u{1b}\\" | "\u{1b}]8;;\u{1b}\\"
}

pub data Screen { stamp: Stamp = :no_stamp, runner: Runner = :no_runner, color: Color = :no_color }

fn Stamp.text(self, second: Int) -> Text {
  clock = "09:00:{(second % 60).zero_pad(2)}"
  match self {
    :no_stamp => ""
    :jenkins => "{clock}  "
    :teamcity => "[{clock}] "
    :github => "2027-01-04T{clock}.2500000Z "
    :zoned => "[2027-01-04 {clock},250+01:00] "
  }
}

pub fn Screen.show(self, log: [Text]) -> List<Text> {
  List.filled_by(log.size, at => {
    line = "{@stamp.text(at)}{@runner.prefix}{log[at]}"
    line.split(' ').map(word => "{@color.start}{word}{@color.end}").join(" ")
  })
}

// How Docker starts a line of its summary, before the seconds.
pub table Repeat | prefix: Str {
  bare           | ""
  numbered       | "#8 "
  older          | "#0 "
}

// Some lines share their seconds, as a tool's do when it prints them at once.
fn timed(log: [Text], at: Size) -> Text { "{at / 8}.{(at / 2 % 4).zero_pad(3)} {log[at]}" }

// What Docker prints while a step runs.
pub fn docker_step(log: [Text]) -> List<Text> {
  ["#8 [4/4] RUN make"] + List.filled_by(log.size, at => "#8 {timed(log, at)}") + [""]
}

// What it prints once the step has failed, which repeats its lines from `start` on.
pub fn docker_summary(log: [Text], start: Size, repeat: Repeat) -> List<Text> {
  lines = List.filled_by(log.size, at => "{repeat.prefix}{timed(log, at)}")
  ["------", " > [4/4] RUN make:"] + lines[start..] + ["------"]
}
