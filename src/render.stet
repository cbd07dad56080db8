// Writes the digest as text.
import printf
import time
import ./digest { Digest, Group }
import ./reports { Label }

// Anyone can send an email, so what it says mustn't be able to control the terminal.
fn shown(text: Str) -> Text { printf.replace_control_chars(text.replace("\t", " ")) }

fn date_text(moment: Moment) -> Text {
  clock = time.time_of_day(moment)
  "{time.date(moment)} {clock.hour.zero_pad(2)}:{clock.minute.zero_pad(2)} UTC"
}

fn label_text(label: Label) -> Text {
  date = label.sent_at.map(moment => date_text(moment)) else "(no date)"
  subject = if label.subject.is_empty() { "(no subject)" } else { shown(label.subject) }
  "{date}  {subject}  (report {label.number})"
}

fn group_text(group: Group) -> Text {
  file = group.error.file else "(no source file)"
  var text = "{shown(file)}: {group.build_count.with_noun("build", "builds")}\n"
  text.add("  first: {label_text(group.first)}\n")
  text.add("  last:  {label_text(group.last)}\n")
  for line in group.error.lines { text.add("    {shown(line)}\n") }
  text
}

pub fn render(summary: Digest) -> Text {
  groups = summary.groups()
  errors = groups.size.with_noun("distinct error", "distinct errors")
  builds = summary.build_count().with_noun("build", "builds")
  var text = "{errors} in {builds}, from {summary.report_count.with_noun("report", "reports")}\n"
  for group in groups { text.add("\n{group_text(group)}") }

  if not summary.without_errors.is_empty() {
    text.add("\nReports with no recognizable error: {summary.without_errors.size}\n")
    for label in summary.without_errors { text.add("  {label_text(label)}\n") }
  }

  if not summary.partly_read.is_empty() {
    text.add("\nReports that were only partly read: {summary.partly_read.size}\n")
    for (label, problems) in summary.partly_read {
      text.add("  {label_text(label)}\n")
      for problem in problems { text.add("    {shown(problem)}\n") }
    }
  }

  text
}
