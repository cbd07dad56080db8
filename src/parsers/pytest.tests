import /src/testing/helpers { errors_in }

test "pytest's failures, in the long style and the short one" {
  expect errors_in([
    "=========== FAILURES ===========",
    "___________ test_sum ___________",
    "",
    "    def test_sum():",
    ">       assert total() == 2",
    "",
    "tests/test_a.py:4: ",
    "_ _ _ _ _ _ _ _ _ _ _ _ _ _ _ _ ",
    ">       return n",
    "E       NameError: n",
    "",
    "app/sums.py:9: NameError",
    "------ Captured stdout call ------",
    "E is for noise",
    "_ TestB.test_long_name _",
    "tests/test_b.py:7: in test_long_name",
    "    load()",
    "venv/lib/python3.11/site-packages/x.py:1: in load",
    "E   OSError",
    "=========== 2 failed in 0.1s ===========",
  ])
    == [
      "app/sums.py => test_sum / >       assert total() == 2 / >       return n / E       NameError: n",
      "tests/test_b.py => TestB.test_long_name / E   OSError",
    ]
}
