// Writes the digest as text.
import printf
import ./digest { Digest, Group, Listed }
import ./reports { Label, date_text }
import ./sections { Entry, Sections }

const no_error_title = "Reports with no recognizable error"
const partly_read_title = "Reports that were only partly read"

// Anyone can send an email, so what it says mustn't be able to control the terminal.
fn shown(text: Str) -> Text { printf.replace_control_chars(text.replace("\t", " ")) }

fn optional_date_text(date: Moment?) -> Text {
  date.map(moment => date_text(moment)) else "(no date)"
}

fn label_text(label: Label) -> Text {
  claim result.ends_with("(report {label.number})")

  date = optional_date_text(label.sent_at)
  subject = if label.subject.is_empty() { "(no subject)" } else { shown(label.subject) }
  "{date}  {subject}  (report {label.number})"
}

fn indented(lines: [Text]) -> Text {
  claim result == lines.flat_map(line => "    {shown(line)}\n".bytes)

  var text = ""
  for line in lines { text.add("    {shown(line)}\n") }
  text
}

// `note` follows the count of builds.
fn group_text(group: Group, note: Str = "") -> Text {
  claim if group.error.file is some(file) { result.starts_with("\n{shown(file)}: ") }
  claim result.contains(": {group.build_count.with_noun("build", "builds")}{note}\n")
  claim result.contains("  first: {label_text(group.first)}\n")
  claim result.contains("  last:  {label_text(group.last)}\n")
  claim result.ends_with(indented(group.error.lines))

  file = group.error.file else "(no source file)"
  var text = "\n{shown(file)}: {group.build_count.with_noun("build", "builds")}{note}\n"
  text.add("  first: {label_text(group.first)}\n")
  text.add("  last:  {label_text(group.last)}\n")
  text + indented(group.error.lines)
}

fn totals(summary: Digest, group_count: Size) -> Text {
  errors = group_count.with_noun("distinct error", "distinct errors")
  builds = summary.build_count().with_noun("build", "builds")
  "{errors} in {builds}, from {summary.report_count.with_noun("report", "reports")}\n"
}

fn groups_text(groups: [Group]) -> Text {
  claim result == groups.flat_map(group => group_text(group).bytes)

  var text = ""
  for group in groups { text.add(group_text(group)) }
  text
}

// `details` says what was wrong with the report, if anything.
fn report_text(label: Label, details: [Text]) -> Text {
  claim result.starts_with("  {label_text(label)}\n") and result.ends_with(indented(details))

  "  {label_text(label)}\n{indented(details)}"
}

fn heading(title: Str, count: Size) -> Text {
  if count == 0 { "" } else { "\n{title}: {count}\n" }
}

fn without_errors_text(title: Str, reports: [Listed]) -> Text {
  claim result
    == heading(title, reports.size).bytes
      + reports.flat_map(report => report_text(report.label, []).bytes)

  var text = ""
  for report in reports { text.add(report_text(report.label, [])) }
  heading(title, reports.size) + text
}

fn partly_read_text(reports: [(Label, List<Text>)]) -> Text {
  claim result
    == heading(partly_read_title, reports.size).bytes
      + reports.flat_map(report => report_text(report.0, report.1).bytes)

  var text = ""
  for (label, problems) in reports { text.add(report_text(label, problems)) }
  heading(partly_read_title, reports.size) + text
}

fn entry_text(entry: Entry) -> Text {
  claim result == group_text(entry.group, ", {entry.recent_count.with_commas()} recent")

  group_text(entry.group, ", {entry.recent_count.with_commas()} recent")
}

fn entries_text(title: Str, entries: [Entry]) -> Text {
  claim result
    == heading(title, entries.size).bytes + entries.flat_map(entry => entry_text(entry).bytes)

  var text = ""
  for entry in entries { text.add(entry_text(entry)) }
  heading(title, entries.size) + text
}

fn since_line(summary: Digest, sorted: Sections) -> Text {
  recent = sorted.recent_build_count.with_noun("recent build", "recent builds")
  earlier = (summary.build_count() - sorted.recent_build_count).with_commas()
  "Since {optional_date_text(sorted.cut_off)}: {recent}, {earlier} earlier\n"
}

fn sections_text(summary: Digest, sorted: Sections) -> Text {
  // Each section is shown once, under its own title.
  claim result.ends_with(
    entries_text("New errors", sorted.new)
      + entries_text("Continuing errors", sorted.continuing)
      + without_errors_text("Recent reports with no recognizable error", sorted.recent_reports)
      + entries_text("Errors not seen since", sorted.not_seen)
      + without_errors_text("Earlier reports with no recognizable error", sorted.earlier_reports)
      + partly_read_text(summary.partly_read)
  )

  totals(summary, sorted.new.size + sorted.continuing.size + sorted.not_seen.size)
    + since_line(summary, sorted)
    + entries_text("New errors", sorted.new)
    + entries_text("Continuing errors", sorted.continuing)
    + without_errors_text("Recent reports with no recognizable error", sorted.recent_reports)
    + entries_text("Errors not seen since", sorted.not_seen)
    + without_errors_text("Earlier reports with no recognizable error", sorted.earlier_reports)
    + partly_read_text(summary.partly_read)
}

// `sorted` is none without `--since`.
pub fn render(summary: Digest, sorted: Sections?) -> Text {
  // Each group and each listed report is shown once, and nothing else is.
  claim if sorted is none {
    result
      == totals(summary, summary.groups().size)
        + groups_text(summary.groups())
        + without_errors_text(no_error_title, summary.without_errors)
        + partly_read_text(summary.partly_read)
  }

  claim if sorted is some(by_date) { result == sections_text(summary, by_date) }

  if sorted is some(by_date) { return sections_text(summary, by_date) }
  groups = summary.groups()
  totals(summary, groups.size)
    + groups_text(groups)
    + without_errors_text(no_error_title, summary.without_errors)
    + partly_read_text(summary.partly_read)
}
