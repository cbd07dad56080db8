import random
import ./blocks { Block }
import ./reports { Label, Report }
import ./testing/helpers { DrawnReport, digest_of }
import ./testing/small_numbers { Several }

data MailByHour { build: Several, hour: Several?, files: List<Several> }

fn moment(hour: Int) -> Moment { Moment.epoch() + 1h * hour }

MailByHour is DrawnReport {
  fn report(self, number: Int) -> Report {
    Report {
      build: :declared("{@build}"),
      label: Label { number, subject: "", sent_at: @hour.map(hour => moment(hour)) },
      blocks: @files.map(file => Block { file: "{file}.c", lines: ["error"] }),
    }
  }
}

fn since(hour: Several, is_span: Bool) -> When {
  if is_span { :hours(hour + 1) } else { :at(moment(hour)) }
}

fn counts(entries: [Entry]) -> List<(Text, Int)> {
  entries.map(entry => (entry.group.error.file else "", Int(entry.recent_count)))
}

test "nothing is lost, repeated or changed" (
  mails: List<MailByHour>,
  hour: Several,
  is_span: Bool,
) {
  summary = digest_of(mails)
  sorted = Sections.of(summary, since(hour, is_span))
  entries = sorted.new + sorted.continuing + sorted.not_seen
  expect entries.size == summary.groups().size
  expect summary.groups().all(group => entries.any(entry => entry.group == group))
  expect (sorted.recent_reports + sorted.earlier_reports).sorted_by(report => report.label.number)
    == summary.without_errors
}

test "an error is new exactly when none of its builds has a report before the cut-off" (
  mails: List<MailByHour>,
  cut_off: Several,
) {
  earlier = mails.filter(mail => mail.hour is some(hour) and hour < cut_off).map(mail => mail.build)
  new = Sections.of(digest_of(mails), :at(moment(cut_off))).new
  for file in 0..=4 {
    hits = mails.filter(mail => mail.files.has(file))
    expect new.any(entry => entry.group.error.file == "{file}.c")
      == (not hits.is_empty() and not hits.any(mail => earlier.has(mail.build)))
  }
}

test "the reports' order never changes an error's section or its recent builds" (
  mails: List<MailByHour>,
  hour: Several,
  is_span: Bool,
  seed: u64,
) {
  var shuffled = mails, rng = random.new(seed)
  rng.shuffle(edit shuffled)
  a = Sections.of(digest_of(mails), since(hour, is_span))
  b = Sections.of(digest_of(shuffled), since(hour, is_span))
  expect a.cut_off == b.cut_off and a.recent_build_count == b.recent_build_count
  expect counts(a.new).sorted() == counts(b.new).sorted()
  expect counts(a.continuing).sorted() == counts(b.continuing).sorted()
  expect counts(a.not_seen).sorted() == counts(b.not_seen).sorted()
}

test "a late or undated resend doesn't make an old error look alive, or move a span" {
  resend = MailByHour { build: 0, hour: each<Several?>(4, none), files: [1] }
  mails = [
    resend,
    MailByHour { build: 0, hour: 0, files: [] },
    MailByHour { build: 1, hour: 2, files: [] },
  ]

  sorted = Sections.of(digest_of(mails), :hours(1))
  expect sorted.cut_off == moment(1) and sorted.recent_build_count == 1
  expect counts(sorted.not_seen) == [("1.c", 0)]
}

test "errors last seen at one time keep their order, whichever report was read last" {
  mails = [
    MailByHour { build: 0, hour: 1, files: [0] },
    MailByHour { build: 1, hour: 1, files: [1] },
    MailByHour { build: 2, hour: 1, files: [2] },
    MailByHour { build: 3, hour: 0, files: [1] },
    MailByHour { build: 4, hour: 2, files: [3] },
  ]

  not_seen = Sections.of(digest_of(mails), :at(moment(3))).not_seen
  expect counts(not_seen) == [("3.c", 0), ("1.c", 0), ("0.c", 0), ("2.c", 0)]
}
