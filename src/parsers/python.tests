import /src/testing/helpers { errors_in }

test "a chain of Python tracebacks is one error, in the project's innermost file" {
  expect errors_in([
    "Traceback (most recent call last):",
    `  File "/ci/build-1/app/load.py", line 5, in load`,
    "    json.loads(text)",
    "    ^^^^^^^^^^^^^^^^",
    `  File "/usr/lib/python3.11/json/__init__.py", line 346, in loads`,
    "    return _default_decoder.decode(s)",
    "ValueError: no value",
    "",
    "During handling of the above exception, another exception occurred:",
    "",
    "Traceback (most recent call last):",
    `  File "/ci/build-1/app/main.py", line 6, in main`,
    "KeyError: 'a'",
    "Ran 2 tests in 0.002s",
  ])
    == [
      [
        "app/main.py => Traceback (most recent call last):",
        `File "app/load.py", line N, in load`,
        "json.loads(text)",
        "ValueError: no value",
        "During handling of the above exception, another exception occurred:",
        `File "app/main.py", line N, in main`,
        "KeyError: 'a'",
      ].join(" / "),
    ]
}

test "Python's syntax errors, and a traceback that was cut off" {
  expect errors_in([
    `  File "s.py", line 1`,
    "    def f(:",
    "          ^",
    "SyntaxError: invalid syntax",
    "Traceback (most recent call last):",
    `  File "t.py", line 2, in f`,
  ])
    == [
      `s.py => File "s.py", line N / def f(: / SyntaxError: invalid syntax`,
      `t.py => Traceback (most recent call last): / File "t.py", line N, in f`,
    ]
}

test "a traceback that another tool has indented ends at its exception" {
  expect errors_in([
    "    Traceback (most recent call last):",
    `      File "setup.py", line 2, in f`,
    "    OSError: no",
    "    [end of output]",
  ])
    == [
      `setup.py => Traceback (most recent call last): / File "setup.py", line N, in f / OSError: no`,
    ]
}

test "a Python error that's raised in a library is in the file that called it" {
  expect errors_in([
    "Traceback (most recent call last):",
    `  File "net/a.py", line 5, in f`,
    `  File "/usr/lib/python3.11/json/decoder.py", line 9, in decode`,
    "ValueError: x",
  ])
    == [
      `net/a.py => Traceback (most recent call last): / File "net/a.py", line N, in f / ValueError: x`,
    ]
}
