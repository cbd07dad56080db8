import /src/testing/helpers { errors_in }

test "a frame loses its build directory and line number, whatever its path" {
  expect errors_in([
    "TypeError: x",
    "    at eval (eval at <anonymous> (/ci/build-1/a.js:1:1), <anonymous>:1:6)",
    "    at f (/var/lib/jenkins/workspace/My Job@2/b.js:2:1)",
    "    at g (src/App.vue:3:1)",
  ])
    == [
      "a.js => TypeError: x / at eval (eval at <anonymous> (a.js), <anonymous>)"
        + " / at f (b.js) / at g (src/App.vue)",
    ]
}
