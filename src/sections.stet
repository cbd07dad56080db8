// Sorts a digest's errors and reports around a cut-off.
import ./cut_offs { When }
import ./digest { Digest, Group, Listed }

// One distinct error, and how many of its builds are recent.
pub data Entry { group: Group, recent_count: Size }

pub data Sections {
  cut_off: Moment?,  // none if a span had no dated build to count from
  recent_build_count: Size,
  new: List<Entry>,
  continuing: List<Entry>,
  not_seen: List<Entry>,
  recent_reports: List<Listed>,  // these and the earlier ones have no recognizable error
  earlier_reports: List<Listed>,
}

type Status = new | continuing | not_seen

fn Entry.status(self) -> Status {
  if @recent_count == @group.build_count {
    :new
  } else if @recent_count > 0 {
    :continuing
  } else {
    :not_seen
  }
}

spec fn goes_by_recent_builds(entries: [Entry]) -> Bool {
  every at in 1..entries.size { entries[at - 1].recent_count >= entries[at].recent_count }
}

fn most_recent_builds_first(entries: [Entry]) -> List<Entry> {
  entries.sorted_by(entry => -entry.recent_count)
}

// Only the dates are compared, so that ties keep their order and not that of their last reports.
fn last_seen_first(take entries: List<Entry>) -> List<Entry> {
  entries.sort_with((a, b) => {
    a.group.last.sent_at is some(mine) and b.group.last.sent_at is some(theirs) and mine > theirs
  })

  entries
}

fn entries_of(summary: Digest, cut_off: Moment?) -> List<Entry> {
  claim identical(result.map(entry => entry.group), summary.groups())
  claim every entry in result {
    error = entry.group.error
    entry.recent_count == summary.recent_hit_count(error, cut_off)
      and (entry.status() is :new) == (not summary.has_earlier_hit(error, cut_off))
      and (entry.recent_count > 0) == summary.has_recent_hit(error, cut_off)
  }

  summary.groups()
    .map(group => Entry { group, recent_count: summary.recent_hit_count(group.error, cut_off) })
}

// Returns the new errors, the continuing ones and those not seen since, each in their order.
fn split(entries: [Entry]) -> (List<Entry>, List<Entry>, List<Entry>) {
  claim is_permutation(result.0 + result.1 + result.2, entries)
  claim every entry in result.0 { entries.has(entry) and entry.status() is :new }
  claim every entry in result.1 { entries.has(entry) and entry.status() is :continuing }
  claim every entry in result.2 { entries.has(entry) and entry.status() is :not_seen }
  claim goes_by_recent_builds(result.0) and goes_by_recent_builds(result.1)

  var new = List<Entry>(), continuing = List<Entry>(), not_seen = List<Entry>()
  for at, entry in entries {
    invariant is_permutation(new + continuing + not_seen, entries[..at])

    match entry.status() {
      :new => new.push(entry)
      :continuing => continuing.push(entry)
      :not_seen => not_seen.push(entry)
    }
  }

  (most_recent_builds_first(new), most_recent_builds_first(continuing), last_seen_first(not_seen))
}

pub fn Sections.of(summary: Digest, since: When) -> Sections {
  claim result.cut_off == since.cut_off(summary.latest_date())
  claim result.recent_build_count == summary.recent_build_count(result.cut_off)

  // Each group is in exactly one section, as it is without `--since`.
  claim is_permutation(
    (result.new + result.continuing + result.not_seen).map(entry => entry.group),
    summary.groups(),
  )

  claim every entry in result.new + result.continuing + result.not_seen {
    entry.recent_count == summary.recent_hit_count(entry.group.error, result.cut_off)
  }

  // An error is new exactly when no earlier build hit it, and is never put aside while it goes on.
  claim every entry in result.new {
    not summary.has_earlier_hit(entry.group.error, result.cut_off)
  }

  claim every entry in result.continuing + result.not_seen {
    summary.has_earlier_hit(entry.group.error, result.cut_off)
  }

  claim every entry in result.continuing {
    summary.has_recent_hit(entry.group.error, result.cut_off)
  }

  claim every entry in result.not_seen {
    not summary.has_recent_hit(entry.group.error, result.cut_off)
  }

  claim goes_by_recent_builds(result.new) and goes_by_recent_builds(result.continuing)

  // Each report with no error goes with its build, and they keep their order.
  claim result.recent_reports == summary.without_errors.filter(
    report => not summary.is_earlier_at(report.build, result.cut_off)
  )
  claim result.earlier_reports
    == summary.without_errors.filter(report => summary.is_earlier_at(report.build, result.cut_off))

  cut_off = since.cut_off(summary.latest_date())
  (new, continuing, not_seen) = split(entries_of(summary, cut_off))

  Sections {
    cut_off,
    recent_build_count: summary.recent_build_count(cut_off),
    new,
    continuing,
    not_seen,
    recent_reports: summary.without_errors.filter(
      report => summary.is_recent(report.build, cut_off)
    ),
    earlier_reports: summary.without_errors.filter(
      report => not summary.is_recent(report.build, cut_off)
    ),
  }
}
