import codec
import time
import ./normalizing/errors
import ./testing/sample_bodies { Carrier, Charset, Encoding, Packing, multipart }
import ./testing/sample_consoles { Color, Runner, Screen, Stamp }
import ./testing/sample_logs { Step, log_of, steps_of_every_tool }
import ./testing/sample_mails { Bot, Envelope, Mark, Spelling, Subject }
import ./testing/small_numbers { Few }

fn report_of(lines: [Str], number: Int = 1) -> Report {
  bytes = copy lines.join("\r\n").bytes
  read_report(mbox.Message { bytes, received_at: Moment.epoch() }, number, Extractor.new())
}

fn is_same_build(first: [Str], second: [Str]) -> Bool {
  report_of(first, 1).build == report_of(second, 2).build
}

fn files_of(report: Report) -> List<Text> { report.blocks.map(block => block.file else "-") }

test "a subject with a build number names the build" {
  subject = each(
    "Build failed in Jenkins: core #12",
    "core - Build # 12 - Failure!",
    "Failed: team/core#12 (main)",
    "[nightly] build 12 failed",
    "PR #7: build #12 failed",
  )
  first: List<Str> = ["From: Bot <bot@example.com>", "Subject: {subject}", "Message-ID: <1@x>"]
  expect is_same_build(first, ["From: BOT@example.com", "Subject: Re: {subject}"])
  expect not is_same_build(first, ["From: other@example.com", "Subject: {subject}"])
  expect not is_same_build(first, ["From: bot@example.com", "Subject: web {subject}"])
}

test "without a build number, only copies of one message are the same build" {
  subject = each(
    "Subject: Nightly failed",
    "Subject: PR #12 failed",
    "Subject: Failed: Add a cache (#12)",
    "Subject: Build 64-bit failed",
  )
  expect is_same_build([subject, "Message-ID: <1@x>"], [subject, "Message-ID: <1@x>"])
  expect not is_same_build([subject, "Message-ID: <1@x>"], [subject, "Message-ID: <2@x>"])
  expect not is_same_build([subject, "Message-ID: "], [subject, "Message-ID: "])
}

test "the X-Build-Id header comes first" {
  expect is_same_build(["X-Build-Id: a", "Subject: #1 link"], ["X-Build-Id: a", "Subject: #1 test"])
  expect not is_same_build(["X-Build-Id: a", "Subject: #1"], ["X-Build-Id: b", "Subject: #1"])
}

// Expects that two of these reports are one build exactly when the rule says so.
fn expect_builds(envelopes: [Envelope]) {
  builds = List.filled_by(envelopes.size, at => {
    report_of([envelopes[at].headers().join("\n")], at + 1).build
  })

  for at, envelope in envelopes {
    for earlier, other in envelopes[..at] {
      expect (builds[at] == builds[earlier]) == envelope.is_same_build(other)
    }
  }
}

test "drawn reports are one build exactly when the rule says so" (envelopes: List<Envelope>) {
  expect_builds(envelopes)
}

test "any two kinds of report are one build exactly when the rule says so" {
  ids: List<Few?> = [none, 0, 1]
  var envelopes = List<Envelope>()
  for build_id in ids {
    for message_id in ids {
      for bot in Bot.all {
        for subject in Subject.all {
          envelope = Envelope {
            build_id,
            bot,
            mark: :original,
            subject,
            message_id,
            spelling: :plain,
          }

          envelopes.push(envelope)
        }
      }
    }
  }

  (mark, spelling) = (each(Mark.all), each(Spelling.all))
  expect_builds(envelopes + envelopes.map(envelope => Envelope { ..envelope, mark, spelling }))
}

test "the date is the header's, or else the archive's" {
  sent = report_of(["Date: Mon, 4 Jan 2027 10:00:00 +0100"]).label.sent_at
  expect sent.map(moment => time.format(moment)) == "2027-01-04T09:00:00.000Z"
  expect report_of(["Date: soon"]).label.sent_at == Moment.epoch()
}

test "a quoted-printable body and an encoded subject are decoded" {
  report = report_of([
    "Subject: =?utf-8?Q?caf=C3=A9?=",
    " #1",
    "Content-Type: text/plain; charset=iso-8859-1",
    "Content-Transfer-Encoding: quoted-printable",
    "",
    "caf=E9.c:1:2: err=",
    "or: a =3D b",
  ])
  expect report.label.subject == "café #1"
  expect files_of(report) == ["café.c"] and report.blocks[0].lines == ["error: a = b"]
}

fn attachment(content_type: Str, name: Str, base64: Str) -> Text {
  "Content-Type: {content_type}; name={name}\nContent-Transfer-Encoding: base64\n\n{base64}"
}

test "errors are found in the body, in attached logs and in attached messages" {
  report = report_of([
    multipart("mixed", [
      multipart("alternative", [
        "\na.c:1: error: x",
        "Content-Type: text/html\n\n<p>a.c:1: error: x",
      ]),
      attachment("application/octet-stream", "build.log", codec.base64("b.c:1: error: x")),
      attachment("image/png", "logo.png", "AAAA"),
      "Content-Type: message/rfc822\n\nSubject: inner\n\nc.c:1: error: x",
    ]),
  ])
  expect files_of(report) == ["a.c", "b.c", "c.c"] and report.problems.is_empty()
}

test "the HTML version is read if there's no other, or the plain one has no error" {
  page = "Content-Type: text/html\n\n<pre>a.c:1: <b>error</b>: &lt;x&gt;</pre>"
  report = report_of([each(page, multipart("alternative", ["\nSee the HTML version.", page]))])
  expect report.blocks == [Block { file: "a.c", lines: ["error: <x>"] }]
}

test "what can't be read is noted, and the rest is still read" {
  log = "\na.c:1: error: x"
  report = report_of([
    each(
      multipart("mixed", [log, attachment("application/zip", "log.zip", "UEsDBAAA")]),
      multipart("mixed", [log, attachment("text/plain", "log.txt", "Y*?")]),
      multipart("mixed", [log, attachment("message/rfc822", "a.eml", "Cgp4*?")]),
      multipart("mixed", [log]).trim_suffix("--mixed--\n"),
    ),
  ])
  expect files_of(report) == ["a.c"] and report.problems.size == 1
}

test "messages that are attached too deeply are noted, encoded or not" {
  encoding = each("8bit", "quoted-printable")
  wrapper = "Content-Type: message/rfc822\nContent-Transfer-Encoding: {encoding}\n\n"
  shallow = report_of(["{wrapper.repeat(50)}\na.c:1: error: x"])
  expect files_of(shallow) == ["a.c"] and shallow.problems.is_empty()
  expect report_of(["{wrapper.repeat(300)}\na.c:1: error: x"]).problems.size == 1
}

// Errors that are only right if their blank lines, and the characters that mail escapes, survive.
const fragile_log: List<Text> = [
  "café.cc:1:2: error: no ‘a<b> && c=3D’ for \"&lt;\" in a line that is longer than a line of mail",
  "a_test.cc:1: Failure",
  "From here",
  ">From there",
  "",
  "not part of the failure",
]

fn normalized(blocks: [Block]) -> List<Block> { blocks.map(block => errors.normalize(block, [])) }

// Expects that a log has the same errors after it has been shown, mailed and archived like this.
fn expect_same_errors(steps: [Step], screen: Screen, packing: Packing) {
  log = fragile_log + log_of(steps)
  expected = normalized(Extractor.new().blocks(log.join("\n")))
  expect expected.size == 2 + steps.size

  var archive = List<u8>()
  mbox.write(mbox.Message { bytes: packing.message(screen.show(log)) }, edit archive)
  report = read_report(mbox.parse(archive)[0], 1, Extractor.new())
  expect normalized(report.blocks) == expected
  expect report.problems.is_empty()
}

test "a drawn log has the same errors however it's shown and mailed" (
  steps: List<Step>,
  screen: Screen,
  packing: Packing,
) {
  expect_same_errors(steps, screen, packing)
}

test "every tool's error survives every way of mailing it" {
  packing = Packing {
    carrier: each(Carrier.all),
    encoding: each(Encoding.all),
    charset: each(Charset.all),
    has_crlf: each(false, true),
  }

  expect_same_errors(steps_of_every_tool(), Screen {}, packing)
}

test "every tool's error survives every kind of timestamp, step number and color" {
  screen = Screen { stamp: each(Stamp.all), runner: each(Runner.all), color: each(Color.all) }
  packing = Packing { carrier: :plain_body, encoding: :eight_bit, charset: :utf8, has_crlf: false }
  expect_same_errors(steps_of_every_tool(), screen, packing)
}

test "a compressed log is noted even if it's labeled as text" {
  gzipped = attachment("text/plain", "log.txt.gz", "H4sIAAAAAAACA6sAAIMW3IwBAAAA")
  expect report_of([gzipped]).problems == ["the attachment log.txt.gz isn't text"]
}

// How gzip, zip, bzip2, xz, zstd and 7-Zip begin a file.
const compressed_starts: List<Text> = [
  "1f8b08", "504b0304", "425a6839314159265359", "fd377a585a00", "28b52ffd", "377abcaf271c",
]

test "a compressed log is noted whatever its type and its contents" (
  contents: List<u8>,
  is_wide: Bool,
) {
  for content_type in ["text/plain", "text/x-log", "text/html", "application/octet-stream"] {
    for start in compressed_starts {
      bytes = (codec.from_hex(start) else panic("it's hex")) + contents
      labeled = if is_wide { "{content_type}; charset=utf-16" } else { Text(content_type) }
      report =
        report_of([multipart("mixed", ["\nx", attachment(labeled, "log", codec.base64(bytes))])])
      expect report.problems == ["the attachment log isn't text"]
    }
  }
}

test "a flowed body's long lines are joined again" {
  report = report_of([
    "Content-Type: text/plain; format=flowed",
    "",
    "net/a.c:1:1: ",
    "error: too few ",
    "arguments",
  ])
  expect report.blocks == [Block { file: "net/a.c", lines: ["error: too few arguments"] }]
}

test "two builds of a commit that resolves an issue are two builds" {
  subject = "Subject: Failed: Resolves #12"
  expect not is_same_build([subject, "Message-ID: <1@x>"], [subject, "Message-ID: <2@x>"])
}

test "no word by which GitHub or GitLab links an issue makes a build number" {
  word = each(
    "Close",
    "Closes",
    "Closed",
    "Closing",
    "Fix",
    "Fixes",
    "Fixed",
    "Fixing",
    "Resolve",
    "Resolves",
    "Resolved",
    "Resolving",
    "Implement",
    "Implements",
    "Implemented",
    "Implementing",
    "Ref",
    "Refs",
  )
  gap = each(" ", ": ")
  expect not has_build_number("Failed: {word}{gap}#12")
  expect has_build_number("{word}{gap}#12: core #7 failed")
}

table Gap | text: Str {
  space   | " "
  colon   | ":"
  comma   | ","
  dash    | "-"
  opening | "("
  closing | ")"
  left    | "["
  right   | "]"
  word    | "x"
}

fn expect_number_after(gaps: [Gap]) {
  gap = gaps.map(part => part.text).join("")
  is_number = not gap.is_empty() and gaps.all(part => part is :space)
  for subject in ["Build@12", "[ci:build@12]", "(build@12.) x", "build: 2, build@12: failed"] {
    expect has_build_number(subject.replace("@", gap)) == is_number
  }
}

test "a number with no # is a build's only if just spaces part it from `build`" (gaps: List<Gap>) {
  expect_number_after(gaps)
}

test "no short gap but spaces makes a build number" {
  expect_number_after([each(Gap.all), each(Gap.all)][..each(0..=2)])
}

test "a number with a # counts, even if it may be no build's" {
  expect has_build_number(each("Build failed on agent #2", "Revert #12", "build: #12"))
}
