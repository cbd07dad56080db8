fn utc(text: Str) -> Moment { time.parse("{text}Z") else panic("not a time") }

test parse {
  "2027-01-06"             => When.at(utc("2027-01-06T00:00:00"))
  "2028-02-29"             => When.at(utc("2028-02-29T00:00:00"))
  "2027-01-06 14:30"       => When.at(utc("2027-01-06T14:30:00"))
  "2027-01-06 23:59 UTC"   => When.at(utc("2027-01-06T23:59:00"))
  "2027-01-05 16:00 -0800" => When.at(utc("2027-01-06T00:00:00"))
  "2027-01-01 00:00 +0530" => When.at(utc("2026-12-31T18:30:00"))
  "2027-01-06 00:00 -0030" => When.at(utc("2027-01-06T00:30:00"))
  "2027-01-06 00:00 -2359" => When.at(utc("2027-01-06T23:59:00"))
  "1h"                     => When.hours(1)
  "9999h"                  => When.hours(9999)
  "1d"                     => When.days(1)
  "07d"                    => When.days(7)
  "9999d"                  => When.days(9999)
}

test "any other span is refused" {
  number =
    each("", "0", "10000", "99999999999999999999", "-3", "+3", "1.5", "1_0", " 3", "3 ", "1d2")
  expect parse("{number}{each("h", "d")}") is none
  expect parse(each("", "24", "24H", "3D", "30m", "1w", "3d ", "3days", "yesterday")) is none
}

test "a date that's misspelled or doesn't exist is refused" {
  date = each(
    "2027-02-29",
    "2027-02-30",
    "2027-13-01",
    "2027-00-10",
    "2027-01-00",
    "2027-1-6",
    "27-01-06",
    "2027/01/06",
    "20270106",
    "+027-01-06",
    " 2027-01-06",
    "2027-01-06T14:30",
    "2027-01-06 UTC",
    "2027-01-06 -0800",
    "2027-01-06 ",
  )

  expect parse("{date}{each("", " 14:30")}") is none
}

test "a time that's misspelled or doesn't exist is refused" {
  clock = each("24:00", "14:60", "9:30", "14:3", "14", "14:30:00", "14.30", "+4:30", "14:30Z")
  expect parse("2027-01-06 {clock}{each("", " UTC")}") is none
}

test "any other zone is refused" {
  zone = each(
    "",
    " UTC",
    "UTC ",
    "utc",
    "GMT",
    "Z",
    "0800",
    "00800",
    "-08",
    "-800",
    "-08:00",
    "-08000",
    "+2400",
    "-0860",
    "+-800",
    "-08+0",
    "−08",
    "+0é0",
    "UTC -0800",
  )

  expect parse("2027-01-06 14:30 {zone}") is none
}

test "a time reads as RFC 3339 reads it" (
  date: time.Date,
  clock: time.TimeOfDay,
  offset: time.Offset,
) {
  minute = "{clock.hour.zero_pad(2)}:{clock.minute.zero_pad(2)}"
  hours = "{if offset < 0 { "-" } else { "+" }}{(offset.abs() / 60).zero_pad(2)}"
  minutes = (offset.abs() % 60).zero_pad(2)

  // The library refuses a time that its offset takes out of the years 0 to 9999.
  expected = time.parse("{date}T{minute}:00{hours}:{minutes}") else return
  expect parse("{date} {minute} {hours}{minutes}") == When.at(expected)

  // A time can be pasted from the digest.
  expect parse(date_text(expected)) == When.at(expected)
}

test "a span counts back from the latest build, and is rounded down to the minute" {
  latest = utc("2027-01-07T09:30:59")
  expect When.hours(24).cut_off(latest) == utc("2027-01-06T09:30:00")
  expect When.days(3).cut_off(latest) == utc("2027-01-04T09:30:00")
  expect When.days(9999).cut_off(latest) == utc("1999-08-23T09:30:00")
  expect When.hours(1).cut_off(utc("1970-01-01T00:00:01")) == utc("1969-12-31T23:00:00")
  expect When.days(3).cut_off(none) is none
}

test "a date is recent from the cut-off on, and so is no date" {
  cut_off = utc("2027-01-06T09:00:00")
  expect not is_recent(cut_off - 1s, cut_off)
  expect is_recent(cut_off, cut_off) and is_recent(cut_off + 1s, cut_off)
  expect is_recent(none, cut_off) and is_recent(none, none)
}
