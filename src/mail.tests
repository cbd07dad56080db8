import time

fn report_of(lines: [Str], number: Int = 1) -> Report {
  bytes = copy lines.join("\r\n").bytes
  read_report(mbox.Message { bytes, received_at: Moment.epoch() }, number, Extractor.new())
}

fn is_same_build(first: [Str], second: [Str]) -> Bool {
  report_of(first, 1).build == report_of(second, 2).build
}

fn files_of(report: Report) -> List<Text> { report.blocks.map(block => block.file else "-") }

test "a subject with a build number names the build" {
  subject = each(
    "Build failed in Jenkins: core #12",
    "core - Build # 12 - Failure!",
    "Failed: team/core#12 (main)",
    "[nightly] build 12 failed",
    "PR #7: build #12 failed",
  )
  first: List<Str> = ["From: Bot <bot@example.com>", "Subject: {subject}", "Message-ID: <1@x>"]
  expect is_same_build(first, ["From: BOT@example.com", "Subject: Re: {subject}"])
  expect not is_same_build(first, ["From: other@example.com", "Subject: {subject}"])
  expect not is_same_build(first, ["From: bot@example.com", "Subject: web {subject}"])
}

test "without a build number, only copies of one message are the same build" {
  subject = each(
    "Subject: Nightly failed",
    "Subject: PR #12 failed",
    "Subject: Failed: Add a cache (#12)",
    "Subject: Build 64-bit failed",
  )
  expect is_same_build([subject, "Message-ID: <1@x>"], [subject, "Message-ID: <1@x>"])
  expect not is_same_build([subject, "Message-ID: <1@x>"], [subject, "Message-ID: <2@x>"])
  expect not is_same_build([subject, "Message-ID: "], [subject, "Message-ID: "])
}

test "the X-Build-Id header comes first" {
  expect is_same_build(["X-Build-Id: a", "Subject: #1 link"], ["X-Build-Id: a", "Subject: #1 test"])
  expect not is_same_build(["X-Build-Id: a", "Subject: #1"], ["X-Build-Id: b", "Subject: #1"])
}

test "the date is the header's, or else the archive's" {
  sent = report_of(["Date: Mon, 4 Jan 2027 10:00:00 +0100"]).label.sent_at
  expect sent.map(moment => time.format(moment)) == "2027-01-04T09:00:00.000Z"
  expect report_of(["Date: soon"]).label.sent_at == Moment.epoch()
}

test "a quoted-printable body and an encoded subject are decoded" {
  report = report_of([
    "Subject: =?utf-8?Q?caf=C3=A9?=",
    " #1",
    "Content-Type: text/plain; charset=iso-8859-1",
    "Content-Transfer-Encoding: quoted-printable",
    "",
    "caf=E9.c:1:2: err=",
    "or: a =3D b",
  ])
  expect report.label.subject == "café #1"
  expect files_of(report) == ["café.c"] and report.blocks[0].lines == ["error: a = b"]
}
