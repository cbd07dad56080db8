// mail-digest [--build-dir DIR]... [--since WHEN [--fail-on-new]] [ARCHIVE]...
import cli
import io
import system
import extra/mbox
import ./cut_offs { When }
import ./digest { Digest }
import ./extract { Extractor }
import ./mail
import ./render
import ./sections { Sections }
import ./source_paths { BuildDir }

const exit_partly_read: u8 = 1
const exit_unreadable: u8 = 2
const exit_output_lost: u8 = 3
const exit_new_error: u8 = 4

// Prints each distinct error in mbox archives of build failure reports, with the builds that hit
// it.
//
// DIR may be absolute ('/srv/bots/*') or relative ('job-*'). A relative one is only dropped from
// the start of a relative path.
//
// WHEN is a date (2027-01-06), a time in UTC ('2027-01-06 14:30', which UTC or an offset such as
// -0800 may follow), or 1 to 9999 hours or days back from the latest dated build (24h, 3d).
//
// Example: mail-digest --since '2027-01-06 14:30' --fail-on-new week.mbox
data Options {
  archives: List<cli.FileOrDash>,  // an mbox file (default: standard input)
  build_dirs: List<BuildDir>,      // drop this directory from paths; * matches any part of a name
  since: When?,                    // sort the errors into new, continuing and not seen since WHEN
  fail_on_new: Bool,               // with --since, exit with 4 if there's a new error
} where since is not none or not fail_on_new, "--fail-on-new needs --since"

Options is cli.Cli {
  archives as "ARCHIVE", build_dirs as "--build-dir DIR", since as "--since WHEN"
}

type UnreadableArchive { message: Text }

// Reads standard input if there's no path. Only one message is in memory at a time.
fn add_archive(edit summary: Digest, path: Path?, build_dirs: [BuildDir]) {
  // No report is dropped between the archive and the digest.
  claim if succeeds { last mbox.Reader.next returned none }
  claim after mbox.Reader.next(_, _) returned some(email) {
    email.is_folder_data() or mail.read_report(message: email) called
  }

  claim after mail.read_report(_, _, _) returned read { Digest.add(report: read) called }
  claim summary.report_count == old summary.report_count + mail.read_report.calls.size

  extractor = Extractor.new()
  var input = io.reader_or_stdin(path) catch e { fail UnreadableArchive { message: "{e}" } }
  var messages = mbox.Reader.new()
  messages.max_message_bytes = system.no_limit
  loop {
    next = messages.next(() => input.next()) catch e {
      fail UnreadableArchive {
        message: match e {
          io.Error(reason) => "{reason}"
          else => "{input.name}: {e}"
        },
      }
    }

    message = next else return
    if message.is_folder_data() { continue }
    summary.add(mail.read_report(message, summary.report_count + 1, extractor), build_dirs)
  }
}

fn read_archives(options: Options) -> Digest {
  claim if succeeds { add_archive never failed }
  claim if succeeds { add_archive.calls.size == max(options.archives.size, 1) }

  var summary = Digest.new()
  if options.archives.is_empty() { add_archive(edit summary, none, options.build_dirs) }
  for archive in options.archives {
    add_archive(edit summary, archive.path(), options.build_dirs)
  }

  summary
}

fn main() -> u8 {
  // What's printed is the whole digest and nothing else, unless the exit code says it was lost.
  claim every read_archives(options) returned summary {
    sorted = options.since.map(since => Sections.of(summary, since))
    has_new_error = sorted is some(by_date) and by_date.new.size > 0
    result == exit_output_lost
      or (io.printed() == render.render(summary, sorted).bytes
        and result
          == if options.fail_on_new and has_new_error {
            exit_new_error
          } else if summary.partly_read.is_empty() {
            0
          } else {
            exit_partly_read
          })
  }

  // A digest that lacks an archive is never passed off as complete.
  claim if read_archives failed _ { result == exit_unreadable and render.render never called }

  options = cli.read<Options>("mail-digest") catch e { return cli.report(e) }
  summary = read_archives(options) catch e {
    return io.report(exit_unreadable, "mail-digest: {system.unquoted_line(e.message)}")
  }

  sorted = options.since.map(since => Sections.of(summary, since))
  io.with_stdout(print => print(render.render(summary, sorted))) catch e {
    return io.report(exit_output_lost, "mail-digest: the output is incomplete: {e}")
  }

  fails_check = options.fail_on_new and sorted is some(by_date) and not by_date.new.is_empty()
  if summary.partly_read.is_empty() {
    return if fails_check { exit_new_error } else { 0 }
  }

  code = if fails_check { exit_new_error } else { exit_partly_read }
  count = summary.partly_read.size.with_noun("report was", "reports were")
  io.report(code, "mail-digest: {system.unquoted_line(count)} only partly read")
}
