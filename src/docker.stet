// Follows Docker's output. It puts a step's number and its seconds before each line, and repeats a
// failed step's last lines in a summary:
//
//     #8 0.412 a.c:1:1: error: x
//     ------
//      > [4/4] RUN make:
//     0.412 a.c:1:1: error: x
//     ------
import ./byte_sets { digits }

const rule = "------"

type Place = outside | below_rule | in_summary

pub type Docker {
  may_have_summary: Bool,  // If it has none, no lines need to be kept.
  place: Place = :outside,

  // Lines with their seconds. `latest` collects them, and they go into `above` as a summary begins.
  latest: Text = "",
  above: Set<Text> = Set(),
}

pub fn Docker.new(log: Str) -> Docker { Docker { may_have_summary: log.contains(rule) } }

fn after_digits(text: Str) -> Str? {
  rest = text.trim_start_chars(digits)
  if rest.size < text.size { rest } else { none }
}

// Returns what follows `#12 `.
fn after_step_number(line: Str) -> Str? {
  (try after_digits(try line.strip_prefix("#"))).strip_prefix(" ")
}

// Returns what follows `0.52 `.
fn after_seconds(timed: Str) -> Str? {
  (try (try after_digits(timed)).strip_prefix(".")).trim_start_chars(digits).trim_prefix(" ")
}

fn Docker.follow(edit self, line: Str) {
  if line == rule {
    @place = :below_rule
  } else if @place is :below_rule {
    is_heading = line.trim_start().starts_with("> [") and line.ends_with(":")
    @place = if is_heading { :in_summary } else { :outside }
    if is_heading {
      for timed in @latest.split('\n') { @above.add(timed) }
      @latest.clear()
    }
  }
}

// `printed` is a line as its tool printed it.
pub type Line = printed(Str) | repeated | other

pub fn Docker.read(edit self, line: Str) -> Line {
  from line

  @follow(line)

  // Older versions give the step's number in a summary too.
  timed = after_step_number(line) else {
    if @place is not :in_summary or after_seconds(line.cut(' ').0) != "" { return :other }
    line
  }

  text = after_seconds(timed) else return :other
  if @place is :in_summary and @above.has(timed) { return :repeated }
  if @may_have_summary {
    @latest.add(timed)
    @latest.push('\n')
  }

  :printed(text)
}
