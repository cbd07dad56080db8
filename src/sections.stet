// Sorts a digest's errors and reports around a cut-off.
import ./cut_offs { When }
import ./digest { Digest, Group }
import ./reports { Label }

// One distinct error, and how many of its builds are recent.
pub data Entry { group: Group, recent_count: Size }

pub data Sections {
  cut_off: Moment?,  // none if a span had no dated build to count from
  recent_build_count: Size,
  new: List<Entry>,
  continuing: List<Entry>,
  not_seen: List<Entry>,
  recent_reports: List<Label>,  // these and the earlier ones have no recognizable error
  earlier_reports: List<Label>,
}

type Status = new | continuing | not_seen

fn Entry.status(self) -> Status {
  if @recent_count == @group.build_count {
    :new
  } else if @recent_count > 0 {
    :continuing
  } else {
    :not_seen
  }
}

fn most_recent_builds_first(entries: [Entry]) -> List<Entry> {
  entries.sorted_by(entry => -entry.recent_count)
}

// Only the dates are compared, so that ties keep their order and not that of their last reports.
fn last_seen_first(take entries: List<Entry>) -> List<Entry> {
  entries.sort_with((a, b) => {
    a.group.last.sent_at is some(mine) and b.group.last.sent_at is some(theirs) and mine > theirs
  })

  entries
}

pub fn Sections.of(summary: Digest, since: When) -> Sections {
  cut_off = since.cut_off(summary.latest_date())
  entries = summary.groups()
    .map(group => Entry { group, recent_count: summary.recent_hit_count(group.error, cut_off) })

  var recent_reports = List<Label>(), earlier_reports = List<Label>()
  for (label, build) in summary.without_errors {
    if summary.is_recent(build, cut_off) {
      recent_reports.push(label)
    } else {
      earlier_reports.push(label)
    }
  }

  Sections {
    cut_off,
    recent_build_count: summary.recent_build_count(cut_off),
    new: most_recent_builds_first(entries.filter(entry => entry.status() is :new)),
    continuing: most_recent_builds_first(entries.filter(entry => entry.status() is :continuing)),
    not_seen: last_seen_first(entries.filter(entry => entry.status() is :not_seen)),
    recent_reports,
    earlier_reports,
  }
}
