fn plain(path: Str) -> Text { normalize(path, []) }

test "usual build directories are dropped" {
  build_dir = each(
    "/home/ci/builds/1234",
    "/srv/build-77",
    "/srv/Build77",
    "/usr/src/build-77",
    "/ci/linux-job-3f2a1bc",
    "/data/runs/2027-01-04_1200",
    "/var/lib/jenkins/workspace/core@2",
    "/var/lib/jenkins/jobs/core/workspace",
    "/home/bot3/workspace",
    "/home/bot3/workspace/core/build-9",
    "/home/runner/work/core/core",
    "/agent/_work/14/s",
    "/opt/agent/work/9f86d081884c7d65",
    "/tmp/tmp.Xk29aQ",
    "/tmp/tmpabcdefgh/build-4",
    "/private/var/folders/zz/a1b2/T/go-build99",
    `C:\Users\bot\AppData\Local\Temp\b41x`,
    `D:\builds\55`,
  )
  expect plain("{build_dir}/src/net/util.c") == "src/net/util.c"
}

test "a directory that may tell two source files apart is kept" {
  path = each(
    "/home/ci/core/client/main.c",
    "/home/ci/core/cases/01/main.c",
    "/home/ci/core/tests/run-1/main.c",
    "/home/ci/core/lab-2/main.c",
    "/builds/linux/main.c",
    "/usr/include/c++/12/vector",
    "build-12/main.c",
    "../../src/main.c",
  )
  expect plain(path) == path
}

expect plain("/ci/build-1/tests/run-2/a.c") == "tests/run-2/a.c"
expect plain("/workspace/client/main.c") == "client/main.c"
expect plain("/var/lib/jenkins/workspace/a.c") == "a.c"
expect plain("/ci/build-1") == "."
expect plain(plain("/ci/build-1/C:/build-2/a.c")) == "./C:/build-2/a.c"

expect plain("./src//net/../util.c") == "src/util.c"
expect plain(`src\net\util.c`) == "src/net/util.c"
expect plain("/ci/build-1/obj/../src/a.c") == "src/a.c"

expect plain("/tmp/ccOzSyOW.o") == "<tmp>/*.o"
expect plain("/tmp/tmp.Xk29aQ") == "<tmp>/*"
expect plain("/tmp/tmpq1w2.py") == "<tmp>/*.py"
expect plain("/tmp/test1.c") == "<tmp>/test1.c"
expect plain("/tmp/client/main.c") == "<tmp>/client/main.c"
expect plain("/tmp/pytest-of-ci/pytest-12/test_a0/x.txt") == "test_a0/x.txt"

test "a build directory that the user names comes before the usual ones" {
  build_dirs: List<BuildDir> = ["/srv/bot*/core/", "/ci/build-*/checkout", `C:\b\*`]
  expect normalize("/srv/bot7/core/a/b.c", build_dirs) == "a/b.c"
  expect normalize("/ci/build-2/checkout/a/b.c", build_dirs) == "a/b.c"
  expect normalize(`C:\b\x\a\b.c`, build_dirs) == "a/b.c"
  expect normalize("/srv/bot7/core2/a/b.c", build_dirs) == "/srv/bot7/core2/a/b.c"
}

table Folder | text: Str {
  src        | "src"
  net        | "net"
  build      | "build"
  numbered   | "build-1"
  one        | "1"
  tmp        | "tmp"
  space      | "workspace"
  jenkins    | "jenkins"
}

test "nothing below the build directory is lost" (folders: List<Folder>, number: u32) {
  below = folders.map(folder => "{folder.text}/").join("") + "a.c"
  expect plain("/ci/builds/{number}/{below}") == below
}
