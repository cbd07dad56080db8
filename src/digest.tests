import ./testing/helpers { DrawnReport, digest_of }
import ./testing/small_numbers { Few }

data DrawnError { file: Few, message: Few, line: u8 }
data MailByDay { build: Few, day: Few?, mistakes: List<DrawnError> }

fn label_of(number: Int, mail: MailByDay) -> Label {
  Label {
    number,
    subject: "#{mail.build}",
    sent_at: mail.day.map(day => Moment.epoch() + 24h * day),
  }
}

MailByDay is DrawnReport {
  fn report(self, number: Int) -> Report {
    blocks = @mistakes.map(mistake => Block {
      file: "/ci/build-{number}/dir{mistake.file}/a.c",
      lines: ["error {mistake.message}", "{mistake.line} | source"],
    })

    Report { build: :declared("{@build}"), label: label_of(number, self), blocks }
  }
}

fn indexes_by_date(mails: [MailByDay]) -> List<Int> {
  var indexes = List<Int>()
  days: List<Few?> = [0, 1, 2, none]
  for day in days {
    for index, mail in mails {
      if mail.day == day { indexes.push(index) }
    }
  }

  indexes
}

// Works out one group slowly, from the spec's words.
fn expected_group(mails: [MailByDay], file: Few, message: Few) -> Group? {
  var builds = List<Int>(), labels = List<Label>()
  for index in indexes_by_date(mails) {
    build = mails[index].build
    was_hit = mails.any(mail => {
      mail.build == build
        and mail.mistakes.any(found => found.file == file and found.message == message)
    })

    if was_hit and not builds.has(build) {
      builds.push(build)
      labels.push(label_of(index + 1, mails[index]))
    }
  }

  error = Block { file: "dir{file}/a.c", lines: ["error {message}", "| source"] }
  Group { error, build_count: builds.size, first: try labels.first(), last: try labels.last() }
}

test "the groups match a slow model" (mails: List<MailByDay>) {
  groups = digest_of(mails).groups()
  var expected_count = 0
  for file in 0..=2 {
    for message in 0..=2 {
      expected = expected_group(mails, file, message) else continue
      expect groups.has(expected)
      expected_count += 1
    }
  }

  expect groups.size == expected_count
  expect groups.map(group => -group.build_count).is_sorted()
}

test "every report without an error is listed" (mails: List<MailByDay>) {
  var expected = List<(Label, BuildId)>()
  for index, mail in mails {
    if mail.mistakes.is_empty() {
      expected.push((label_of(index + 1, mail), :declared("{mail.build}")))
    }
  }

  digest = digest_of(mails)
  ids = digest.builds.keys()
  expect digest.without_errors.map(report => (report.label, copy ids[report.build])) == expected
  expect digest.report_count == mails.size
  expect digest.build_count() == Set.of(mails.map(mail => mail.build)).size
}
