// These tests run the real main on a simulated machine.
import server/scenarios { CommandResult, run_command, start_command, write_file }
import ./testing/sample_archives {
  Checkout, Mail, Since, checkout_options, expected_digest, expected_digest_since,
}

fn email(build: Int, day: Int, body: Str) -> Text {
  """
    From bot@example.com Fri Jan  8 00:00:00 2027
    From: bot@example.com
    Subject: core #{build} failed
    Date: {day} Jan 2027 09:00:00 +0000

    {body}


    """
}

// Out of order, and with one report twice.
fn week() -> Text {
  email(12, 5, "/ci/build-12/db/util.c:1:1: error: oops\n/ci/build-12/net/util.c:9:1: error: oops")
    + email(11, 4, "/ci/build-11/net/util.c:7:3: error: oops")
    + email(13, 6, "The agent went offline.")
    + email(11, 4, "/ci/build-11/net/util.c:7:3: error: oops")
}

const week_digest = """
  2 distinct errors in 3 builds, from 4 reports

  net/util.c: 2 builds
    first: 2027-01-04 09:00 UTC  core #11 failed  (report 2)
    last:  2027-01-05 09:00 UTC  core #12 failed  (report 1)
      error: oops

  db/util.c: 1 build
    first: 2027-01-05 09:00 UTC  core #12 failed  (report 1)
    last:  2027-01-05 09:00 UTC  core #12 failed  (report 1)
      error: oops

  Reports with no recognizable error: 1
    2027-01-06 09:00 UTC  core #13 failed  (report 3)

  """

fn with_tool(scene: fn()) {
  scenarios.run(main, autostart: false, files: [("week", week()), ("notes", "hello\n")], scene)
}

const golden = embed "golden/"

fn golden_text(name: Str) -> Text {
  (golden.first_where(file => file.0 == name) else panic("no such file in golden/")).1.utf8_lossy()
}

// Expects the digest of golden/NAME.mbox to be golden/NAME.txt.
fn expect_golden(name: Str, arguments: Str = "", exit_code: u8 = 0) {
  with_tool(() => {
    expect run_command(arguments, input: golden_text("{name}.mbox"))
      == CommandResult { exit_code, stdout: golden_text("{name}.txt") }
  })
}

const scheduled_check = "--since 2027-01-05 --fail-on-new"

// Archives and the digest

test "a week's digest, from a file or from standard input" with scenarios {
  with_tool(() => {
    expect run_command("week") == CommandResult { stdout: week_digest }
    expect run_command("", input: week()) == CommandResult { stdout: week_digest }
    expect run_command("-", input: week()) == CommandResult { stdout: week_digest }
    expect run_command("", input: "")
      == CommandResult { stdout: "0 distinct errors in 0 builds, from 0 reports\n" }
  })
}

test "files and standard input are read in the order that they're named" with scenarios {
  with_tool(() => {
    write_file("new.mbox", golden_text("archives_new.mbox"))
    write_file("old/week.mbox", golden_text("archives_old.mbox"))
    expect run_command("new.mbox - old/week.mbox", input: golden_text("archives.mbox"))
      == CommandResult { stdout: golden_text("archives.txt") }
  })
}

test "archives that overlap don't count a build twice" with scenarios {
  with_tool(() => {
    stdout = run_command("week week").stdout
    expect stdout.starts_with(
      "2 distinct errors in 3 builds, from 8 reports\n\nnet/util.c: 2 builds"
    )
  })
}

test "a mail server's own data in an archive isn't a report" with scenarios {
  folder_data = """
    From MAILER-DAEMON Fri Jan  8 00:00:00 2027
    Subject: DON'T DELETE THIS MESSAGE -- FOLDER INTERNAL DATA
    X-IMAP: 1799366400 0000000004


    """
  with_tool(() => {
    expect run_command("", input: folder_data + week()) == CommandResult { stdout: week_digest }
  })
}

test "the digest of drawn archives matches a slow model" (in_file: List<Mail>, piped: List<Mail>)
    with scenarios {
  mails = in_file + piped
  texts = List.filled_by(mails.size, at => mails[at].text(at + 1))
  with_tool(() => {
    write_file("drawn", texts[..in_file.size].join(""))
    ran = run_command("drawn -", input: texts[in_file.size..].join(""))
    expect ran.stdout == expected_digest(mails)
    expect ran.exit_code == if mails.any(mail => mail.zip_count > 0) { 1 } else { 0 }
  })
}

test "a report can't control the terminal" with scenarios {
  input =
    "From a@b Fri Jan  8 00:00:00 2027\nSubject: =?utf-8?Q?a=1Bb?=\n\na\u{7}.c:1: error: \u{8}"
  with_tool(() => {
    stdout = run_command("", input: input).stdout
    expect stdout.starts_with("1 distinct error") and not stdout.replace("\n", "").has_controls()
  })
}

test "dates at the ends of the calendar can be shown" with scenarios {
  date = each("31 Dec 9999 23:59:59 -1200", "1 Jan 0000 00:00:00 +1200", "1 Jan 99999 00:00 +0000")
  input = "From a@b Fri Jan  8 00:00:00 2027\nDate: {date}\n\na.c:1: error: x"
  with_tool(() => {
    expect run_command("", input: input).stdout.contains("\na.c: 1 build\n")
  })
}

// Mail and builds

test "one error is the same as plain text, quoted-printable, HTML or an attachment" with scenarios {
  expect_golden("mail_forms")
}

test "X-Build-Id settles which reports are one build, whatever their subjects" with scenarios {
  expect_golden("build_ids")
}

test "a count in a subject doesn't make its reports one build" with scenarios {
  expect_golden("subject_counts", scheduled_check, exit_code: 4)
}

// What can't be read or written

test "no digest is printed if an archive can't be read" with scenarios {
  with_tool(() => {
    expect run_command("week x")
      == CommandResult { exit_code: 2, stderr: "mail-digest: \"x\": no such file or folder\n" }

    not_mbox = run_command("notes")
    expect not_mbox.exit_code == 2 and not_mbox.stdout == ""
    expect not_mbox.stderr.starts_with("mail-digest: notes: the file isn't an mbox")
  })
}

test "a report that's only partly read is listed, and the exit code says so" with scenarios {
  input =
    "From a@b Fri Jan  8 00:00:00 2027\nContent-Type: application/zip; name=log.zip\n\nPK\u{0}"
  with_tool(() => {
    expect run_command("", input: input) == CommandResult {
      exit_code: 1,
      stdout: """
        0 distinct errors in 1 build, from 1 report

        Reports with no recognizable error: 1
          2027-01-08 00:00 UTC  (no subject)  (report 1)

        Reports that were only partly read: 1
          2027-01-08 00:00 UTC  (no subject)  (report 1)
            the attachment log.zip isn't text

        """,
      stderr: "mail-digest: 1 report was only partly read\n",
    }
  })
}

test "a reader that goes away ends the tool with 141" with scenarios {
  with_tool(() => {
    process = start_command("week")
    process.close_output()
    expect process.wait_for_exit(1m) == 141
  })
}

// --build-dir

test "--build-dir merges what's under directories that aren't recognized" with scenarios {
  input = email(1, 4, "/srv/ann/a.c:1:1: error: x") + email(2, 5, "/srv/bob/a.c:2:1: error: x")
  with_tool(() => {
    expect run_command("", input: input).stdout.starts_with("2 distinct errors")
    expect run_command("--build-dir /srv/*", input: input).stdout.contains("\na.c: 2 builds\n")
  })
}

test "a relative DIR is refused if it has no name, a .., or only stars first" with scenarios {
  dir = each("", ".", "./", `.\.`, "../job-*", "a/../b", `a\..`, "*/core", "**", "./*/", `.\*\a`)
  with_tool(() => {
    refused = run_command("--build-dir '{dir}' week")
    expect refused.exit_code == 2 and refused.stdout == ""
    expect refused.stderr.contains("--build-dir")
  })
}

test "a relative DIR is dropped from the start of a relative path" with scenarios {
  expect_golden("relative_files", "--build-dir 'job-*'")
  expect_golden("relative_start", "--build-dir './out/*/'")
}

test "relative and absolute DIRs may be mixed, and the first that matches counts" with scenarios {
  expect_golden(
    "relative_mixed",
    "--build-dir 'co/*/core' --build-dir '/srv/bots/*' --build-dir 'co/*'",
  )
}

test "a relative DIR isn't dropped from a path that's in make's directory" with scenarios {
  expect_golden("relative_make", "--build-dir 'co-*'")
}

test "an error isn't new just because its relative directory is" with scenarios {
  expect_golden("relative_since", "--build-dir 'job-*' --since 2027-01-05 --fail-on-new")
}

test "a relative DIR is rewritten in messages" with scenarios {
  expect_golden("relative_messages", "--build-dir 'job-*'")
}

test "the digest of builds in any mix of checkouts matches a slow model" (
  drawn: List<(Mail, Checkout)>,
  since: Since,
) with scenarios {
  mails = drawn.map(pair => pair.0)
  input = List.filled_by(drawn.size, at => mails[at].text(at + 1, drawn[at].1)).join("")
  with_tool(() => {
    expect run_command(checkout_options, input: input).stdout == expected_digest(mails)

    ran = run_command("{checkout_options} --since '{since.text()}' --fail-on-new", input: input)
    expect ran.stdout == expected_digest_since(mails, since)
    expect (ran.exit_code == 4) == since.has_new_error(mails)
  })
}

// --since

test "--since sorts errors into new, continuing and not seen since" with scenarios {
  expect_golden("since_date", "--since 2027-01-06")
}

test "errors go by their recent builds, or else by when they were last seen" with scenarios {
  expect_golden("since_order", "--since '2027-01-06 09:00 UTC'")
}

test "a build's reports all go by its earliest, and one with no date is recent" with scenarios {
  expect_golden("since_resend", "--since '2027-01-05 16:00 -0800'")
}

test "a span counts back from the latest dated build, if there is one" with scenarios {
  expect_golden("since_days", "--since 2d")
  expect_golden("since_undated", "--since 7d")
}

test "a span counts back from the latest build in any archive" with scenarios {
  with_tool(() => {
    stdout = run_command("--since 2d {each("week -", "- week")}", input: email(14, 7, "")).stdout
    expect stdout.lines()[1] == "Since 2027-01-05 09:00 UTC: 3 recent builds, 1 earlier"
  })
}

test "an empty archive has a cut-off and no sections" with scenarios {
  totals = "0 distinct errors in 0 builds, from 0 reports"
  with_tool(() => {
    expect run_command("--since 1h", input: "")
      == CommandResult { stdout: "{totals}\nSince (no date): 0 recent builds, 0 earlier\n" }

    expect run_command("--since 2027-01-06", input: "").stdout
      == "{totals}\nSince 2027-01-06 00:00 UTC: 0 recent builds, 0 earlier\n"
  })
}

test "a cut-off beyond the calendar is shown at its end" with scenarios {
  with_tool(() => {
    expect run_command("week --since '0000-01-01 00:00 +1200'").stdout.lines()[1]
      == "Since 0000-01-01 00:00 UTC: 3 recent builds, 0 earlier"

    expect run_command("week --since '9999-12-31 23:59 -1200'").stdout.lines()[1]
      == "Since 9999-12-31 23:59 UTC: 0 recent builds, 3 earlier"
  })
}

test "a wrong WHEN is refused by a message that names --since" with scenarios {
  when = each("2027-02-30", "'2027-01-06 24:00'", "0h", "10000d", "-3d", "today", "''", "")
  with_tool(() => {
    refused = run_command("week --since {when}")
    expect refused.exit_code == 2 and refused.stdout == "" and refused.stderr.contains("--since")
  })
}

test "the digest around a cut-off matches a slow model" (mails: List<Mail>, since: Since)
    with scenarios {
  input = List.filled_by(mails.size, at => mails[at].text(at + 1)).join("")
  with_tool(() => {
    ran = run_command("--since '{since.text()}'", input: input)
    expect ran.stdout == expected_digest_since(mails, since)
    expect ran.exit_code == if mails.any(mail => mail.zip_count > 0) { 1 } else { 0 }

    exit_code = if since.has_new_error(mails) { 4 } else { ran.exit_code }
    expect run_command("--since '{since.text()}' --fail-on-new", input: input)
      == CommandResult { ..ran, exit_code }
  })
}

// --fail-on-new

test "--fail-on-new exits with 4 for a new error, even if a report was only partly read"
    with scenarios {
  expected = CommandResult {
    exit_code: 4,
    stdout: golden_text("since_hours.txt"),
    stderr: "mail-digest: 1 report was only partly read\n",
  }

  with_tool(() => {
    input = golden_text("since_hours.mbox")
    expect run_command("--since 24h --fail-on-new", input: input) == expected
    expect run_command("--since 24h", input: input) == CommandResult { ..expected, exit_code: 1 }
    expect run_command("--since 2027-01-08 --fail-on-new", input: input).exit_code == 1
    expect run_command("--since 2027-01-05 --fail-on-new week").exit_code == 4
  })
}

test "neither a continuing error nor a report with no error is a new error" with scenarios {
  expect_golden("since_days", "--fail-on-new --since 2d")
}

test "an archive that can't be read outranks a new error" with scenarios {
  with_tool(() => {
    expect run_command("--since 2027-01-05 --fail-on-new week x")
      == CommandResult { exit_code: 2, stderr: "mail-digest: \"x\": no such file or folder\n" }

    write_file("week.mbox", email(11, 4, "/builds/11/src/a.c:3:5: error: 'port' undeclared"))
    ran = run_command("--since 2027-01-04 --fail-on-new week.mbox gone.mbox")
    expect ran.exit_code == 2 and ran.stdout == "" and ran.stderr.contains("gone.mbox")
  })
}

test "--fail-on-new is refused without --since" with scenarios {
  with_tool(() => {
    refused = run_command("--fail-on-new week")
    expect refused.exit_code == 2 and refused.stdout == "" and refused.stderr.contains("--since")
  })
}

// Normalizing

test "one Java failure is listed once, whatever its objects' addresses" with scenarios {
  expect_golden("java_addresses")
}

test "a failure that prints a pointer is listed once" with scenarios { expect_golden("pointers") }

test "a Rust error that names a closure is the same in every build" with scenarios {
  expect_golden("rust_closures", "--build-dir 'job-*' {scheduled_check}")
}

test "a message keeps the words between two paths" with scenarios {
  expect_golden("spaced_temp")
  expect_golden("spaced_star", "--build-dir '/srv/*'")
}

// Compilers, linkers and GoogleTest

test "a template's error in a system header is listed under the file that used it" with scenarios {
  expect_golden("templates")
  expect_golden("template_chains")
}

test "an inlined or constexpr call's error is listed under the file that made it" with scenarios {
  expect_golden("inlined")
}

test "the errors of MSVC, TypeScript and Maven are each listed once" with scenarios {
  expect_golden("msvc_typescript_maven")
}

test "a linker's symbols are kept apart by their source or object files" with scenarios {
  expect_golden("linker_symbols")
}

test "GoogleTest's failures in an unknown file are listed by their test" with scenarios {
  expect_golden("google_tests")
}

// make and Docker

test "under make -j, no file is listed in a folder that the log can't settle" with scenarios {
  expect_golden("parallel_make")
}

test "an error that Docker's summary repeats is listed once" with scenarios {
  expect_golden("docker_summaries", scheduled_check)
}

// Go

test "Go's compile errors are listed under their package" with scenarios {
  expect_golden("go_packages")
}

test "Go's fatal errors are listed as its panics are" with scenarios { expect_golden("go_fatal") }

// Java and Node

test "an exception whose message has several lines is found" with scenarios {
  expect_golden("node_messages")
  expect_golden("java_messages")
}

test "Node's syntax errors are listed under the file that it names" with scenarios {
  expect_golden("node_syntax")
}

test "each failure of node --test is listed under its own file" with scenarios {
  expect_golden("node_tests")
  expect_golden("node_subtests")
}

test "a test file's crash under node --test is listed as its trace" with scenarios {
  expect_golden("node_crashes", scheduled_check, exit_code: 4)
  expect_golden("node_crash_kinds")
}

test "an unhandled 'error' event under node --test is listed as its trace" with scenarios {
  expect_golden("node_events", scheduled_check, exit_code: 4)
  expect_golden("node_events_plain", scheduled_check)
  expect_golden("node_events_own", scheduled_check, exit_code: 4)
  expect_golden("node_events_files")
}

test "a crash whose stack was added to is listed as its trace under node --test" with scenarios {
  expect_golden("node_additions", scheduled_check, exit_code: 4)
}

test "a `not ok` with no trace stays, and a passing test's trace is no error" with scenarios {
  expect_golden("node_events_kept")
}

// Python

test "pytest's failures are listed under their files" with scenarios { expect_golden("pytest") }

test "each traceback in a Python exception group is listed" with scenarios {
  expect_golden("python_groups")
}

// Rust

test "a Rust test that fails without a panic is listed" with scenarios {
  expect_golden("rust_tests")
}

test "doctests are listed under their files, and Cargo's summaries aren't" with scenarios {
  expect_golden("rust_doctests", scheduled_check, exit_code: 4)
}
