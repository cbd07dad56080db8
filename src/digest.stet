// Groups the reports' errors, and counts the builds that hit each one.
import ./errors { Block }
import ./reports { BuildId, Label, Report }
import ./source_paths { BuildDir }

// One distinct error.
pub data Group { error: Block, build_count: Size, first: Label, last: Label }

pub type Digest {
  // Each build's earliest report. A build keeps its position here for good.
  builds: Map<BuildId, Label> = Map(),

  // For each normalized error, the positions of the builds that hit it.
  hits: Map<Block, Set<Int>> = Map(),

  pub readonly without_errors: List<Label> = [],
  pub readonly partly_read: List<(Label, List<Text>)> = [],
  pub readonly report_count: Size = 0,
}

pub fn Digest.new() -> Digest { Digest {} }

pub fn Digest.build_count(self) -> Size { @builds.size }

pub fn Digest.add(edit self, report: Report, build_dirs: [BuildDir]) {
  @report_count += 1
  if report.blocks.is_empty() { @without_errors.push(report.label) }
  if not report.problems.is_empty() { @partly_read.push((report.label, report.problems)) }

  build = @builds.position_or_insert(report.build, report.label)
  if report.label.is_before(@builds.value_at(build)) { @builds[report.build] = report.label }

  for block in report.blocks {
    @hits.get_or_insert(errors.normalize(block, build_dirs), Set()).add(build)
  }
}

fn Digest.group(self, error: Block, builds: Set<Int>) -> Group {
  var first = builds.key_at(0), last = builds.key_at(0)
  for build in builds {
    label = @builds.value_at(build)
    if label.is_before(@builds.value_at(first)) { first = build }
    if @builds.value_at(last).is_before(label) { last = build }
  }

  Group {
    error,
    build_count: builds.size,
    first: @builds.value_at(first),
    last: @builds.value_at(last),
  }
}

// Returns the errors that hit the most builds first, and otherwise in the order they were read.
pub fn Digest.groups(self) -> List<Group> {
  var groups = @hits.map((error, builds) => @group(error, builds))
  groups.sort_by(group => -group.build_count)
  groups
}
