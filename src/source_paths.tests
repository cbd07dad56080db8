fn plain(path: Str) -> Text { normalize(path, []) }

test "usual build directories are dropped" {
  build_dir = each(
    "/home/ci/builds/1234",
    "/srv/build-77",
    "/srv/Build77",
    "/usr/src/build-77",
    "/ci/linux-job-3f2a1bc",
    "/data/runs/2027-01-04_1200",
    "/var/lib/jenkins/workspace/core@2",
    "/var/lib/jenkins/jobs/core/workspace",
    "/home/bot3/workspace",
    "/home/bot3/workspace/core/build-9",
    "/home/runner/work/core/core",
    "/agent/_work/14/s",
    "/opt/agent/work/9f86d081884c7d65",
    "/tmp/tmp.Xk29aQ",
    "/tmp/tmpabcdefgh/build-4",
    "/private/var/folders/zz/a1b2/T/go-build99",
    `C:\Users\bot\AppData\Local\Temp\b41x`,
    `D:\builds\55`,
  )
  expect plain("{build_dir}/src/net/util.c") == "src/net/util.c"
}

test "a directory that may tell two source files apart is kept" {
  path = each(
    "/home/ci/core/client/main.c",
    "/home/ci/core/cases/01/main.c",
    "/home/ci/core/tests/run-1/main.c",
    "/home/ci/core/lab-2/main.c",
    "/builds/linux/main.c",
    "/usr/include/c++/12/vector",
    "build-12/main.c",
    "../../src/main.c",
  )
  expect plain(path) == path
}

expect plain("/ci/build-1/tests/run-2/a.c") == "tests/run-2/a.c"
expect plain("/workspace/client/main.c") == "client/main.c"
expect plain("/var/lib/jenkins/workspace/a.c") == "a.c"
expect plain("/var/lib/jenkins/workspace/a.S") == "a.S"
expect plain("/agent/_work/14/a.c") == "a.c"
expect plain("/ci/build-1") == "/ci/build-1"
expect normalize_in_message("/ci/build-1", []) == "<build>/."
expect plain(plain("/ci/build-1/C:/build-2/a.c")) == "./C:/build-2/a.c"

expect plain("./src//net/../util.c") == "src/util.c"
expect plain(`src\net\util.c`) == "src/net/util.c"
expect plain("/ci/build-1/obj/../src/a.c") == "src/a.c"

expect plain("/tmp/ccOzSyOW.o") == "<tmp>/*.o"
expect plain("/tmp/tmp.Xk29aQ") == "<tmp>/*"
expect plain("/tmp/tmpq1w2.py") == "<tmp>/*.py"
expect plain("/tmp/test1.c") == "<tmp>/test1.c"
expect plain("/tmp/client/main.c") == "<tmp>/client/main.c"
expect plain("/tmp/pytest-of-ci/pytest-12/test_a0/x.txt") == "test_a0/x.txt"

test "a build directory that the user names comes before the usual ones" {
  build_dirs: List<BuildDir> = ["/srv/bot*/core/", "/ci/build-*/checkout", `C:\b\*`]
  expect normalize("/srv/bot7/core/a/b.c", build_dirs) == "a/b.c"
  expect normalize("/ci/build-2/checkout/a/b.c", build_dirs) == "a/b.c"
  expect normalize(`C:\b\x\a\b.c`, build_dirs) == "a/b.c"
  expect normalize("/srv/bot7/core2/a/b.c", build_dirs) == "/srv/bot7/core2/a/b.c"
}

table OddFolder | text: Str {
  src           | "src"
  net           | "net"
  build         | "build"
  numbered      | "build-1"
  one           | "1"
  tmp           | "tmp"
  space         | "workspace"
  jenkins       | "jenkins"
}

test "nothing below the build directory is lost" (folders: List<OddFolder>, number: u32) {
  below = folders.map(folder => "{folder.text}/").join("") + "a.c"
  expect plain("/ci/builds/{number}/{below}") == below
}

// How far a checkout's own directory can be told from the folders inside it.
type Knowledge =
  | exact       // it has a usual layout, which says where it ends
  | open_ended  // it has a usual layout, but a build's directory may follow it
  | unknown

// `#` stands for the build's number.
table Layout  | dir: Str                                 | pattern: Str                   | knowledge: Knowledge {
  builds      | "/home/ci/builds/#"                      | "/home/ci/builds/*"            | :exact
  hashed      | "/ci/linux-job-3f2a1bc#"                 | "/ci/linux-job-*"              | :exact
  jenkins     | "/var/lib/jenkins/workspace/core@#"      | "/var/*/jenkins/workspace/*"   | :exact
  jenkins_job | "/var/lib/jenkins/jobs/core#/workspace"  | "/*/*/*/jobs/*/workspace"      | :exact
  github      | "/home/runner/work/core#/core#"          | "/home/runner/work/*/*/"       | :exact
  azure       | "/agent/_work/#/s"                       | "/agent/_work/*/s"             | :exact
  windows     | `D:\builds\#`                            | `D:\builds\*`                  | :exact
  workspace   | "/home/bot#/workspace"                   | "/home/bot*/workspace"         | :open_ended
  temp        | "/tmp/tmp.Xk#"                           | "/tmp/tmp.*"                   | :open_ended
  var_temp    | "/var/tmp/b#x"                           | "/var/tmp/*"                   | :open_ended
  mac_temp    | "/private/var/folders/zz/a1/T/go-build#" | "/private/var/folders/*/*/T/*" | :open_ended
  user_temp   | `C:\Users\bot\AppData\Local\Temp\b#x`    | "C:/Users/*/*/*/Temp/*"        | :open_ended
  system_temp | `C:\Windows\Temp\b#x`                    | `C:\Windows\Temp\*`            | :open_ended
  home        | "/home/ci/core"                          | "/home/*/core"                 | :unknown
  bot_home    | "/home/jenkins/core"                     | "/home/jenkins/*"              | :unknown
  drive       | `C:\code\core`                           | `C:\code\c*e`                  | :unknown
  named_temp  | "/tmp/core"                              | "/tmp/core"                    | :unknown
}

// A project's folders. Some look just like a build's directory, and many others nearly do.
table Name   | text: Str      | is_like_build_dir: Bool {
  net        | "net"          | false
  upper_case | "Net"          | false
  spaced     | "my net"       | false
  src        | "src"          | false
  tests      | "tests"        | false
  build      | "build"        | false
  jobs       | "jobs/nightly" | false
  version    | "build/v1"     | false
  case       | "cases/01"     | false
  lab        | "lab-2"        | false
  rebuild    | "rebuild-1"    | false
  workspaces | "workspaces"   | false
  jenkins    | "jenkins"      | false
  tmp        | "tmp/X1"       | false
  first_run  | "run-1"        | true
  second_run | "run-2"        | true
  job        | "jobs/1"       | true
  workspace  | "workspace"    | true
  agent      | "_work/a/b"    | true
}

// The last ones have no known extension, or look like a build's directory.
table FileName | text: Str {
  a            | "a.c"
  b            | "b.c"
  header       | "a.h"
  numbered     | "0001_add.cc"
  assembly     | "a.S"
  script       | "run1"
  script2      | "run2"
}

data Source { folders: List<Name>, name: FileName }

fn Source.path(self) -> Text {
  (@folders.map(folder => folder.text) + [@name.text]).join("/")
}

// Whether a folder of it may be taken for a build's directory, as NOTES.md says.
fn Source.is_ambiguous(self) -> Bool {
  sources_at = @folders.find_where(folder => folder is :src | :tests) else @folders.size
  @folders[..sources_at].any(folder => folder.is_like_build_dir)
}

fn Layout.path(self, build: u32, source: Source) -> Text {
  path = "{@dir.replace("#", "{build}")}/{source.path()}"
  if @dir.has('\\') { path.replace("/", `\`) } else { path }
}

// Expects that two files of a checkout, each from any build, merge exactly if they're one file.
fn expect_apart(layout: Layout, files: [(u32, Source)]) {
  named: List<BuildDir> = ["/elsewhere/*", layout.pattern]
  var sources = Map<Text, Text>()
  for (build, source) in files {
    path = layout.path(build, source)
    expect normalize(path, named) == source.path()
    if layout.knowledge is not :exact and source.is_ambiguous() { continue }

    normalized = plain(path)
    expect sources.get_or_insert(normalized, source.path()) == source.path()
    if layout.knowledge is :unknown {
      expect normalized.ends_with("/core/{source.path()}")
    } else {
      expect normalized == source.path()
    }
  }
}

test "drawn files stay apart in any checkout" (layout: Layout, files: List<(u32, Source)>) {
  expect_apart(layout, files)
}

test "all files up to two folders deep stay apart in every checkout" {
  var folders: List<List<Name>> = [[]]
  for outer in Name.all {
    folders.push([outer])
    for inner in Name.all { folders.push([outer, inner]) }
  }

  files =
    folders.flat_map(above => FileName.all.map(name => (u32(12), Source { folders: above, name })))
  expect_apart(each(Layout.all), files)
}

test "source files right in the temporary directory stay apart" {
  extension = each("c", "cc", "c++", "cppm", "cs", "go", "rs", "java", "py", "js", "cjs", "mts")
  expect plain("/tmp/Test1.{extension}") == "<tmp>/Test1.{extension}"
}

test "a relative DIR may be written in any way, and so may the path" {
  dir = each("out/j*", "./out/j*", `.\out\j*`, "out/j*/", `out\j*\`, "*t/*", "out//./j1")
  path = each("out/j1/a/b.c", "./out/j1/a/b.c", `.\out\j1\a\b.c`, "x/../out/j1/a/b.c")
  expect normalize(path, [dir]) == "a/b.c"
}

test "a relative DIR only takes folders at the start of a relative path" {
  build_dirs: List<BuildDir> = ["job-*", "out/*", "*:", ".*", "?/job-*", "*mp*", "*uild*"]
  path = each(
    "job-1.c",
    "out/a.c",
    "lib/job-1/a.c",
    "/job-a/a.c",
    "C:/job-a/a.c",
    "../job-1/a.c",
    "?/job-1/a.c",
    "<tmp>/job-1/a.c",
    "<build>/job-1/a.c",
    "x/Temp/A1/a.c",
    "runs/12/a.c",
    "",
  )
  expect normalize(path, build_dirs) == path
}

expect normalize("./C:/b/a.c", [`C:\b`, "job-*"]) == "./C:/b/a.c"
expect normalize("job-1/C:/b/a.c", [`C:\b`, "job-*"]) == "./C:/b/a.c"
expect normalize("job-1./a.c", ["job-*"]) == "a.c"

test "a folder that looks like the relative DIR is kept, behind a <build>" {
  checkout = each("job-812", "/builds/12", "/srv/bot")
  build_dirs: List<BuildDir> = ["job-*", "/srv/*"]
  expect normalize("{checkout}/job-runner/a.c", build_dirs) == "<build>/job-runner/a.c"
  expect normalize("{checkout}/job-runner.c", build_dirs) == "job-runner.c"
  expect normalize("{checkout}/<build>/a.c", build_dirs) == "<build>/<build>/a.c"
}

// A project's folders, of which several begin as one of its relative DIRs does.
table Inner | text: Str {
  src       | "src"
  runner    | "job-runner"
  numbered  | "job-1"
  spaced    | "job-a b"
  out       | "out"
  mark      | "<build>"
  drive     | "C:"
}

// Expects that files merge exactly if they're one file, in any checkout, and aren't cut again.
fn expect_apart_in_relative(files: [List<Inner>]) {
  build_dirs: List<BuildDir> = ["job-*", "/srv/*", "out/*"]
  var sources = Map<Text, Text>()
  for folders in files {
    source = folders.map(folder => "{folder.text}/").join("") + "a.c"
    normalized = normalize("job-811/{source}", build_dirs)
    for checkout in ["./job-812/", `out\win64\`, "/srv/ann/", "/builds/12/"] {
      expect normalize("{checkout}{source}", build_dirs) == normalized
    }

    expect normalized.ends_with(source) and normalize(normalized, build_dirs) == normalized
    expect sources.get_or_insert(normalized, source) == source
  }
}

test "drawn files stay apart under relative DIRs" (files: List<List<Inner>>) {
  expect_apart_in_relative(files)
}

test "all files up to three folders deep stay apart under relative DIRs" {
  var files: List<List<Inner>> = [[]]
  for _ in 0..3 {
    files = [[]] + files.flat_map(above => Inner.all.map(folder => above + [folder]))
  }

  expect_apart_in_relative(files)
}
