// Groups the reports' errors, and counts the builds that hit each one.
import ./blocks { Block }
import ./cut_offs
import ./normalizing/errors
import ./reports { BuildId, Label, Report }
import ./source_paths { BuildDir }

// One distinct error.
pub data Group { error: Block, build_count: Size, first: Label, last: Label }

// A report with no error block, and the position of its build, whose date may still change.
pub data Listed { label: Label, build: Size }

pub type Digest {
  // Each build's earliest report. A build keeps its position here for good.
  builds: Map<BuildId, Label> = Map(),

  // For each normalized error, the positions of the builds that hit it.
  hits: Map<Block, Set<Int>> = Map(),

  pub readonly without_errors: List<Listed> = [],
  pub readonly partly_read: List<(Label, List<Text>)> = [],
  pub readonly report_count: Size = 0,
}
  claim every _, builds in @hits { builds.size > 0 }
  claim every _, builds in @hits {
    every build in builds { 0 <= build < @builds.size }
  }
  claim every report in @without_errors { report.build < @builds.size }

// Whether this build is counted for this normalized error.
spec fn Digest.has_hit(self, error: Block, id: BuildId) -> Bool {
  @builds.position(id) is some(build) and @hits.get(error) is some(builds) and builds.has(build)
}

pub fn Digest.new() -> Digest {
  claim result.hits.is_empty() and result.builds.is_empty() and result.without_errors.is_empty()
  claim result.partly_read.is_empty() and result.report_count == 0

  Digest {}
}

pub fn Digest.build_count(self) -> Size { @builds.size }

pub fn Digest.add(edit self, report: Report, build_dirs: [BuildDir]) {
  // The report's build is counted for each of its errors, and nothing else changes.
  claim every error: Block {
    every id: BuildId {
      @has_hit(error, id)
        == ((old self).has_hit(error, id)
          or (id == report.build
            and any block in report.blocks { errors.normalize(block, build_dirs) == error }))
    }
  }

  // A build is known by the earliest of its reports.
  claim every id: BuildId {
    earlier = (old @builds).get(id)
    is_earliest = id == report.build
      and (earlier is none or earlier is some(label) and report.label.is_before(label))
    if is_earliest { @builds.get(id) == report.label } else { @builds.get(id) == earlier }
  }

  // A build keeps its position, so a listed report stays with it.
  claim every id: BuildId {
    (old @builds).position(id) is not some(build) or @builds.position(id) == build
  }

  // A report with no error block is listed, and stays listed.
  claim @builds.position(report.build) is some(build)
    and @without_errors
      == old @without_errors
        + if report.blocks.is_empty() { [Listed { label: report.label, build }] } else { [] }

  // So is one that was only partly read, with the reasons.
  claim @partly_read
    == old @partly_read
      + if report.problems.is_empty() { [] } else { [(report.label, report.problems)] }

  claim @report_count == old @report_count + 1

  @report_count += 1
  if not report.problems.is_empty() { @partly_read.push((report.label, report.problems)) }

  build = @builds.position_or_insert(report.build, report.label)
  if report.label.is_before(@builds.value_at(build)) { @builds[report.build] = report.label }
  if report.blocks.is_empty() { @without_errors.push(Listed { label: report.label, build }) }

  for block in report.blocks {
    @hits.get_or_insert(errors.normalize(block, build_dirs), Set()).add(build)
  }
}

// Whether the group counts exactly these builds, and names the earliest and the latest of them.
spec fn Digest.describes(self, group: Group, builds: Set<Int>) -> Bool {
  labels = @builds.values()
  group.build_count == builds.size
    and (any build in builds { labels.get(build) == group.first })
    and (any build in builds { labels.get(build) == group.last })
    and every build in builds {
      labels.get(build) is some(label)
        and not label.is_before(group.first)
        and not group.last.is_before(label)
    }
}

fn Digest.group(self, error: Block, builds: Set<Int>) -> Group {
  proved require builds.size > 0 and every build in builds { 0 <= build < @builds.size }
  claim result.error == error and @describes(result, builds)

  var first = builds.key_at(0), last = builds.key_at(0)
  for build in builds {
    label = @builds.value_at(build)
    if label.is_before(@builds.value_at(first)) { first = build }
    if @builds.value_at(last).is_before(label) { last = build }
  }

  Group {
    error,
    build_count: builds.size,
    first: @builds.value_at(first),
    last: @builds.value_at(last),
  }
}

// Returns the errors that hit the most builds first, and otherwise in the order they were read.
pub fn Digest.groups(self) -> List<Group> {
  // Each error has one group, and there are no others.
  claim is_permutation(result.map(group => group.error), @hits.keys())
  claim every group in result {
    @hits.get(group.error) is some(builds) and @describes(group, builds)
  }

  claim every at in 1..result.size { result[at - 1].build_count >= result[at].build_count }

  var groups = @hits.map((error, builds) => @group(error, builds))
  groups.sort_by(group => -group.build_count)
  groups
}

// Returns the date of the latest dated build. A late resend isn't one.
pub fn Digest.latest_date(self) -> Moment? {
  claim result is none or any _, label in @builds { label.sent_at == result }
  claim every _, label in @builds {
    label.sent_at is not some(date) or result is some(latest) and date <= latest
  }

  @builds.filter_map((_, label) => label.sent_at).max()
}

// The claims say "earlier" in their own words, and don't share the code's `is_recent`.
spec fn is_dated_before(label: Label, cut_off: Moment?) -> Bool {
  label.sent_at is some(date) and cut_off is some(start) and date < start
}

pub spec fn Digest.is_earlier_at(self, build: Int, cut_off: Moment?) -> Bool {
  @builds.values().get(build) is some(label) and is_dated_before(label, cut_off)
}

spec fn Digest.is_earlier(self, id: BuildId, cut_off: Moment?) -> Bool {
  @builds.get(id) is some(label) and is_dated_before(label, cut_off)
}

// Whether the build at this position is recent. It goes by the date of its earliest report.
pub fn Digest.is_recent(self, build: Int, cut_off: Moment?) -> Bool {
  require 0 <= build < @builds.size

  cut_offs.is_recent(@builds.value_at(build).sent_at, cut_off)
}

pub fn Digest.recent_build_count(self, cut_off: Moment?) -> Size {
  claim result == @builds.count((_, label) => not is_dated_before(label, cut_off))

  @builds.count((_, label) => cut_offs.is_recent(label.sent_at, cut_off))
}

pub spec fn Digest.has_earlier_hit(self, error: Block, cut_off: Moment?) -> Bool {
  any id, _ in @builds { @has_hit(error, id) and @is_earlier(id, cut_off) }
}

pub spec fn Digest.has_recent_hit(self, error: Block, cut_off: Moment?) -> Bool {
  any id, _ in @builds { @has_hit(error, id) and not @is_earlier(id, cut_off) }
}

// Returns the number of recent builds that hit this normalized error.
pub fn Digest.recent_hit_count(self, error: Block, cut_off: Moment?) -> Size {
  claim if @hits.get(error) is some(builds) {
    result == builds.keys().count(build => not @is_earlier_at(build, cut_off))
  }

  claim (result > 0) == @has_recent_hit(error, cut_off)
  claim if @hits.get(error) is some(builds) {
    (result != builds.size) == @has_earlier_hit(error, cut_off)
  }

  builds = @hits.get(error) else return 0
  count = builds.keys().count(build => @is_recent(build, cut_off))
  proof count_range(builds.keys(), build => not @is_earlier_at(build, cut_off))
  prove every build in builds {
    @has_hit(error, @builds.key_at(build))
      and @is_earlier(@builds.key_at(build), cut_off) == @is_earlier_at(build, cut_off)
  }

  count
}
