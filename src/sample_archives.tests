// Writes drawn reports as an archive, and works out their digest slowly from the spec's words. It
// shares no code with the program.
import ./sample_mails { Envelope, Few }

// `file` is none for an error that names no source file.
pub data Mistake { file: Few?, message: Few }

// Each is a day. The separator line has the date of delivery.
pub data Dates { sent: Few?, delivered: Few? }

pub data Mail { envelope: Envelope, dates: Dates, mistakes: List<Mistake>, zip_count: Few }

// The build directory and the line number are different in each report.
fn Mistake.log(self, number: Int) -> Text {
  file = @file else return "/usr/bin/ld: cannot find -l{@message}\n"
  "/builds/{number}/dir{file}/a.c:{number}:1: error: no {@message}\n  {number} | f();\n"
}

// `number` is the report's position, counting from 1.
pub fn Mail.text(self, number: Int) -> Text {
  var text = "From bot@example.com"
  if @dates.delivered is some(day) { text.add(" Mon Jan 1{day} 07:05:00 2027") }
  if @dates.sent is some(day) { text.add("\nDate: 1{day} Jan 2027 09:05:00 +0200") }
  for line in @envelope.headers() { text.add("\n{line}") }
  text.add("\nContent-Type: multipart/mixed; boundary=b\n\n--b\n\n")
  for mistake in @mistakes { text.add(mistake.log(number)) }
  for zip in 0..@zip_count {
    text.add("\n--b\nContent-Type: application/zip; name={zip}.zip\n\nPK\u{0}")
  }

  text + "\n--b--\n\n"
}

fn Mail.day(self) -> Few? { @dates.sent else @dates.delivered }

fn label(mails: [Mail], at: Size) -> Text {
  date = mails[at].day().map(day => "2027-01-1{day} 07:05 UTC") else "(no date)"
  subject = mails[at].envelope.subject_text()
  "{date}  {if subject == "" { "(no subject)" } else { subject }}  (report {at + 1})"
}

fn is_one_build(mails: [Mail], a: Size, b: Size) -> Bool {
  a == b or mails[a].envelope.is_same_build(mails[b].envelope)
}

// Returns the position of each build's earliest report, from the first build to the last.
fn builds_by_date(mails: [Mail]) -> List<Size> {
  var builds = List<Size>()
  days: List<Few?> = [0, 1, 2, none]
  for day in days {
    for at, mail in mails {
      is_new = not builds.any(build => is_one_build(mails, build, at))
      if mail.day() == day and is_new { builds.push(at) }
    }
  }

  builds
}

fn builds_with(mails: [Mail], mistake: Mistake) -> List<Size> {
  builds_by_date(mails).filter(build => {
    any at, mail in mails {
      is_one_build(mails, build, at) and mail.mistakes.has(mistake)
    }
  })
}

fn counted(count: Int, noun: Str) -> Text { "{count} {noun}{if count == 1 { "" } else { "s" }}" }

fn entry(mails: [Mail], mistake: Mistake) -> Text {
  builds = builds_with(mails, mistake)
  (file, lines) = match mistake.file {
    some(dir) => ("dir{dir}/a.c", "error: no {mistake.message}\n    | f();")
    none => (Text("(no source file)"), "ld: cannot find -l{mistake.message}")
  }

  """

    {file}: {counted(builds.size, "build")}
      first: {label(mails, builds[0])}
      last:  {label(mails, builds[builds.size - 1])}
        {lines}

    """
}

fn section(heading: Str, items: [Text]) -> Text {
  if items.is_empty() { "" } else { "\n{heading}: {items.size}\n{items.join("")}" }
}

pub fn expected_digest(mails: [Mail]) -> Text {
  var mistakes = List<Mistake>(), without_errors = List<Text>(), partly_read = List<Text>()
  for at, mail in mails {
    for mistake in mail.mistakes { _ = mistakes.push_unique(mistake) }
    if mail.mistakes.is_empty() { without_errors.push("  {label(mails, at)}\n") }
    problems = List.filled_by(mail.zip_count, zip => "    the attachment {zip}.zip isn't text\n")
    if mail.zip_count > 0 {
      partly_read.push("  {label(mails, at)}\n{problems.join("")}")
    }
  }

  builds = counted(builds_by_date(mails).size, "build")
  var text = "{counted(mistakes.size, "distinct error")} in {builds}, "
  text.add("from {counted(mails.size, "report")}\n")
  for mistake in mistakes.sorted_by(mistake => -builds_with(mails, mistake).size) {
    text.add(entry(mails, mistake))
  }

  text
    + section("Reports with no recognizable error", without_errors)
    + section("Reports that were only partly read", partly_read)
}
