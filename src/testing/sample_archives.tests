// Writes drawn reports as an archive, and works out their digest slowly from the spec's words. It
// shares no code with the program.
import ./sample_mails { Envelope }
import ./small_numbers { Few }

// `file` is none for an error that names no source file.
pub data MailedError { file: Few?, message: Few }

// Each is a day. The separator line has the date of delivery.
pub data Dates { sent: Few?, delivered: Few? }

pub data Mail { envelope: Envelope, dates: Dates, mistakes: List<MailedError>, zip_count: Few }

// What a bot prints before a file. `#` stands for the report's number. Under `checkout_options`,
// they all give the same digest.
pub table Checkout | prefix: Str {
  usual            | "/builds/#/"
  named            | "/srv/bot#/"
  relative         | "job-#/"
  dotted           | `.\job-#\`
  deeper           | "out/linux#/"
  inside           | ""
}

pub const checkout_options = "--build-dir 'job-*' --build-dir '/srv/*' --build-dir './out/*/'"

// The build directory and the line number are different in each report.
fn MailedError.log(self, number: Int, checkout: Checkout) -> Text {
  file = @file else return "/usr/bin/ld: cannot find -l{@message}\n"
  prefix = checkout.prefix.replace("#", "{number}")
  "{prefix}dir{file}/a.c:{number}:1: error: no {@message}\n  {number} | f();\n"
}

// `number` is the report's position, counting from 1.
pub fn Mail.text(self, number: Int, checkout: Checkout = :usual) -> Text {
  var text = "From bot@example.com"
  if @dates.delivered is some(day) { text.add(" Mon Jan 1{day} 07:05:00 2027") }
  if @dates.sent is some(day) { text.add("\nDate: 1{day} Jan 2027 09:05:00 +0200") }
  for line in @envelope.headers() { text.add("\n{line}") }
  text.add("\nContent-Type: multipart/mixed; boundary=b\n\n--b\n\n")
  for mistake in @mistakes { text.add(mistake.log(number, checkout)) }
  for zip in 0..@zip_count {
    text.add("\n--b\nContent-Type: application/zip; name={zip}.zip\n\nPK\u{0}")
  }

  text + "\n--b--\n\n"
}

fn Mail.day(self) -> Few? { @dates.sent else @dates.delivered }

fn label(mails: [Mail], at: Size) -> Text {
  date = mails[at].day().map(day => "2027-01-1{day} 07:05 UTC") else "(no date)"
  subject = mails[at].envelope.subject_text()
  "{date}  {if subject == "" { "(no subject)" } else { subject }}  (report {at + 1})"
}

fn is_one_build(mails: [Mail], a: Size, b: Size) -> Bool {
  a == b or mails[a].envelope.is_same_build(mails[b].envelope)
}

// Returns the position of each build's earliest report, from the first build to the last.
fn builds_by_date(mails: [Mail]) -> List<Size> {
  var builds = List<Size>()
  days: List<Few?> = [0, 1, 2, none]
  for day in days {
    for at, mail in mails {
      is_new = not builds.any(build => is_one_build(mails, build, at))
      if mail.day() == day and is_new { builds.push(at) }
    }
  }

  builds
}

fn builds_with(mails: [Mail], mistake: MailedError) -> List<Size> {
  builds_by_date(mails).filter(build => {
    any at, mail in mails {
      is_one_build(mails, build, at) and mail.mistakes.has(mistake)
    }
  })
}

fn counted(count: Int, noun: Str) -> Text { "{count} {noun}{if count == 1 { "" } else { "s" }}" }

fn entry(mails: [Mail], mistake: MailedError, note: Str) -> Text {
  builds = builds_with(mails, mistake)
  (file, lines) = match mistake.file {
    some(dir) => ("dir{dir}/a.c", "error: no {mistake.message}\n    | f();")
    none => (Text("(no source file)"), "ld: cannot find -l{mistake.message}")
  }

  """

    {file}: {counted(builds.size, "build")}{note}
      first: {label(mails, builds[0])}
      last:  {label(mails, builds[builds.size - 1])}
        {lines}

    """
}

fn section(heading: Str, items: [Text]) -> Text {
  if items.is_empty() { "" } else { "\n{heading}: {items.size}\n{items.join("")}" }
}

// The most frequent come first, and otherwise the first to be read.
fn mistakes_by_count(mails: [Mail]) -> List<MailedError> {
  var mistakes = List<MailedError>()
  for mail in mails {
    for mistake in mail.mistakes { _ = mistakes.push_unique(mistake) }
  }

  mistakes.sorted_by(mistake => -builds_with(mails, mistake).size)
}

fn totals(mails: [Mail]) -> Text {
  errors = counted(mistakes_by_count(mails).size, "distinct error")
  builds = counted(builds_by_date(mails).size, "build")
  "{errors} in {builds}, from {counted(mails.size, "report")}\n"
}

fn without_errors(mails: [Mail], is_wanted: fn(Size) -> Bool) -> List<Text> {
  var lines = List<Text>()
  for at, mail in mails {
    if mail.mistakes.is_empty() and is_wanted(at) { lines.push("  {label(mails, at)}\n") }
  }

  lines
}

fn partly_read(mails: [Mail]) -> Text {
  var items = List<Text>()
  for at, mail in mails {
    problems = List.filled_by(mail.zip_count, zip => "    the attachment {zip}.zip isn't text\n")
    if mail.zip_count > 0 { items.push("  {label(mails, at)}\n{problems.join("")}") }
  }

  section("Reports that were only partly read", items)
}

pub fn expected_digest(mails: [Mail]) -> Text {
  totals(mails)
    + mistakes_by_count(mails).map(mistake => entry(mails, mistake, "")).join("")
    + section("Reports with no recognizable error", without_errors(mails, _ => true))
    + partly_read(mails)
}

// Each cut-off is at the time of day that every report has, so builds often fall exactly on it.
pub type Since = day(Few) | day_after(Few) | days_back(Few) | hours_back(Few)

pub fn Since.text(self) -> Text {
  match self {
    :day(day) => "2027-01-1{day} 07:05"
    :day_after(day) => "2027-01-1{day} 23:05 -0800"
    :days_back(count) => "{count + 1}d"
    :hours_back(count) => "{24 * (count + 1)}h"
  }
}

// Day 0 is January 10.
fn Since.first_day(self, mails: [Mail]) -> Int? {
  match self {
    :day(day) => Int(day)
    :day_after(day) => day + 1
    :days_back(count) | :hours_back(count) => {
      latest = try builds_by_date(mails).filter_map(build => mails[build].day()).max()
      latest - (count + 1)
    }
  }
}

// A build is earlier if any report of it is.
fn Since.is_recent(self, mails: [Mail], report: Size) -> Bool {
  first_day = @first_day(mails) else return true
  not any at, mail in mails {
    is_one_build(mails, report, at) and mail.day() is some(day) and day < first_day
  }
}

fn Since.is_new(self, mails: [Mail], mistake: MailedError) -> Bool {
  builds_with(mails, mistake).all(build => @is_recent(mails, build))
}

pub fn Since.has_new_error(self, mails: [Mail]) -> Bool {
  mistakes_by_count(mails).any(mistake => @is_new(mails, mistake))
}

pub fn expected_digest_since(mails: [Mail], since: Since) -> Text {
  // Each entry follows the number that it's sorted by.
  var new = List<(Int, Text)>(), continuing = List<(Int, Text)>(), not_seen = List<(Int, Text)>()
  for mistake in mistakes_by_count(mails) {
    builds = builds_with(mails, mistake)
    recent = builds.count(build => since.is_recent(mails, build))
    text = entry(mails, mistake, ", {recent} recent")
    if since.is_new(mails, mistake) {
      new.push((recent, text))
    } else if recent > 0 {
      continuing.push((recent, text))
    } else {
      not_seen.push((mails[builds[builds.size - 1]].day() else panic("earlier, so dated"), text))
    }
  }

  cut_off = since.first_day(mails).map(day => "2027-01-{(10 + day).zero_pad(2)} 07:05 UTC")
  recent = builds_by_date(mails).count(build => since.is_recent(mails, build))
  earlier = builds_by_date(mails).count(build => not since.is_recent(mails, build))
  recent_reports = without_errors(mails, at => since.is_recent(mails, at))
  earlier_reports = without_errors(mails, at => not since.is_recent(mails, at))
  totals(mails)
    + "Since {cut_off else "(no date)"}: {counted(recent, "recent build")}, {earlier} earlier\n"
    + section("New errors", highest_first(new))
    + section("Continuing errors", highest_first(continuing))
    + section("Recent reports with no recognizable error", recent_reports)
    + section("Errors not seen since", highest_first(not_seen))
    + section("Earlier reports with no recognizable error", earlier_reports)
    + partly_read(mails)
}

fn highest_first(entries: [(Int, Text)]) -> List<Text> {
  entries.sorted_by(pair => -pair.0).map(pair => pair.1)
}
