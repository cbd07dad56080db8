import /src/testing/helpers { errors_in }

test "where errors overlap, the firmest hold counts, whichever came first" {
  (looser, firmer) = each((Hold.free, Hold.quoted), (:quoted, :shared), (:shared, :taken))
  var owners = LineOwners.new(2)
  owners.add(0, [looser, firmer])
  owners.add(0, [firmer, looser])
  expect owners.holds == [firmer, firmer]
}

test "no second trace begins anywhere in one that has quoted lines" {
  var owners = LineOwners.new(4)
  owners.add(0, [:taken, :shared, :quoted])
  expect [0, 1, 2, 3].map(at => owners.is_open(at, is_trace: true)) == [false, false, false, true]
  expect [0, 1, 2, 3].map(at => owners.is_open(at, is_trace: false)) == [false, true, true, true]
}

test "inside another error, one with no file only counts if it's quoted and unindented" {
  (in_trace, frame) = ("Error: make\nfailed", "    at f (a.js:1:1)")
  expect errors_in([in_trace, "cc: error: x", frame]).size == 2
  expect errors_in([in_trace, "  cc: error: x", frame]).size == 1
  expect errors_in([in_trace, "  b.c:1: error: x", frame]).size == 2

  expect errors_in(["a_test.cc:1: Failure", "cc: error: x"]).size == 1
  expect errors_in(["a_test.cc:1: Failure", "b.c:1: error: x"]).size == 2
  expect errors_in(["a_test.cc:1: Failure", "  b.c:1: error: x"]).size == 1
}
