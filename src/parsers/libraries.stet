// Tells a library's frames from the project's own. A trace's file is that of its innermost frame in
// the project, and libraries' frames are left out, since they vary with what's installed on the
// bot.
//
// Taking one of the project's files for a library's would drop its frames, and so merge its errors
// with another file's. So each language's folders only count in its own traces.

// One language's tools may be installed inside another's packages.
const package_folders: List<Text> = [
  "/site-packages/",
  "/dist-packages/",
  "/node_modules/",
  `\node_modules\`,
]

const java_packages: List<Text> = [
  "java.", "javax.", "jdk.", "sun.", "junit.", "org.junit.", "org.testng.", "org.assertj.",
  "org.hamcrest.", "org.mockito.", "org.gradle.", "org.apache.maven.",
]

pub fn is_java_library(method: Str) -> Bool {
  java_packages.any(package => method.starts_with(package))
}

// Java's proxies, lambdas and mocks have no source file, and their names differ from run to run.
pub fn is_generated_class(name: Str) -> Bool {
  ["$$", "$Proxy", "$HibernateProxy", "$MockitoMock"].any(mark => name.contains(mark))
}

fn is_in_package(path: Str) -> Bool {
  path.starts_with("node_modules") or package_folders.any(folder => path.contains(folder))
}

pub fn is_node_library(path: Str) -> Bool { is_in_package(path) or path.contains("node:") }

pub fn is_python_library(path: Str) -> Bool {
  is_in_package(path)
    or ["/lib/python2", "/lib/python3", `\Lib\`, "<frozen "].any(part => path.contains(part))
}

// Go may be installed anywhere, and a project may have a src/runtime too. But then `call` is in its
// main package, or in one below its module's name, as `example.com/app/runtime.Start()` is.
pub fn is_go_library(path: Str, call: Str) -> Bool {
  if is_in_package(path) or path.contains("/usr/local/go/") { return true }
  if path == "_testmain.go" { return true }  // `go test` writes this one.
  if path.cut_text("/pkg/mod/") is (_, some(module)) and module.has('@') { return true }

  name = call.trim_prefix("created by ")
  is_own = name.starts_with("main.")
    or ((name.contains("/runtime") or name.contains("/testing"))
      and not name.starts_with("internal/"))
  (path.contains("/src/runtime/") or path.contains("/src/testing/")) and not is_own
}

pub fn is_rust_library(path: Str) -> Bool {
  plain = path.replace(`\`, "/")
  plain.starts_with("/rustc/")
    or ["/rustlib/src/", "cargo/registry/", "cargo/git/"].any(part => plain.contains(part))
}

test is_rust_library {
  "/rustc/5980761/library/core/src/option.rs"        => true
  "/opt/rust/lib/rustlib/src/rust/library/core/a.rs" => true
  "/usr/local/cargo/registry/src/a/b-1.0/src/a.rs"   => true
  `C:\Users\bot\.cargo\git\checkouts\a\src\a.rs`     => true
  "/app/rustc/a.rs"                                  => false
}

test is_node_library {
  "node:internal/vm"           => true
  "node_modules/a/b.js"        => true
  "/app/node_modules/a/b.js"   => true
  `C:\app\node_modules\a\b.js` => true
  `C:\app\Lib\b.js`            => false
}

test is_python_library {
  "/usr/lib/python3.11/json/a.py" => true
  "/usr/lib/python2.7/json/a.py"  => true
  "/venv/site-packages/a.py"      => true
  "/opt/dist-packages/a.py"       => true
  `C:\Python311\Lib\json\a.py`    => true
  "<frozen importlib._bootstrap>" => true
  "/app/lib/python/a.py"          => false
}

test is_go_library {
  "/usr/local/go/src/sort/a.go", "sort.Sort()"                    => true
  "/home/ci/go/pkg/mod/a.org/b@v1.0.0/b.go", "a.org/b.F()"        => true
  "/opt/go/src/runtime/panic.go", "panic(0x1)"                    => true
  "/opt/go/src/runtime/panic.go", "internal/runtime/maps.fatal()" => true
  "/opt/go/src/testing/testing.go", "created by testing.(*T).Run" => true
  "/app/src/runtime/a.go", "example.com/app/src/runtime.F()"      => false
  "/app/src/testing/a.go", "app/testing.F()"                      => false
  "/app/src/testing/a.go", "created by main.f"                    => false
}
