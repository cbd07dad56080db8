// Reads the WHEN of `--since`, and says which dates are recent.
import time
import ./reports { date_text }

pub type SpanCount = Int where 1 <= it <= 9999

// A span counts back from the latest dated build.
pub type When = at(Moment) | hours(SpanCount) | days(SpanCount)

// Reads `14:30`. The library would also accept seconds.
fn parse_clock(text: Str) -> time.TimeOfDay? {
  if text.size == 5 { time.TimeOfDay.parse(text) } else { none }
}

// Reads `UTC` or `-0800`, and returns how far that zone is ahead of UTC.
fn parse_zone(text: Str) -> Duration? {
  if text == "UTC" { return 0s }
  if text.size != 5 or text[0] is not '+' | '-' { return none }
  hours = try text.bytes[1..3].parse_digits(10)
  minutes = try text.bytes[3..5].parse_digits(10)
  if hours > 23 or minutes > 59 { return none }
  offset = 1h * hours + 1m * minutes
  if text[0] == '-' { -offset } else { offset }
}

fn parse_moment(text: Str) -> Moment? {
  (day_text, rest) = text.cut(' ')
  date = try time.Date.parse(day_text)
  (clock_text, zone_text) = (rest else return date.start_of_day()).cut(' ')
  date.at(try parse_clock(clock_text)) - try parse_zone(zone_text else "UTC")
}

fn parse_count(digits: Str) -> SpanCount? { SpanCount.of(try digits.parse_digits(10)) }

fn parse(text: Str) -> When? {
  if text.strip_suffix("h") is some(digits) { return :hours(try parse_count(digits)) }
  if text.strip_suffix("d") is some(digits) { return :days(try parse_count(digits)) }
  :at(try parse_moment(text))
}

pub When is Shown {
  fn text(self) -> Text {
    match self {
      :at(moment) => date_text(moment)
      :hours(count) => "{count}h"
      :days(count) => "{count}d"
    }
  }
}

pub When is FromText {
  misfit = "must be a real date (2027-01-06), time (2027-01-06 14:30) or span (1h to 9999d)"

  fn read(text: Str) -> When? { parse(text) }
}

spec fn minute_of(micros: Int) -> Int { micros - micros.floor_mod(60_000_000) }

// `latest` is the date of the latest dated build. Returns none for a span if there's no such build.
pub fn When.cut_off(self, latest: Moment?) -> Moment? {
  // A time doesn't depend on the builds.
  claim if self is :at(moment) { result == moment }
  claim (result is none) == (self is not :at(_) and latest is none)

  // A span is exact until it's rounded down. The bound is 9,000 years before 1970, and keeps clear
  // of where a Moment's arithmetic is clamped.
  claim if latest is some(end) and result is some(start) and end.micros() >= -(1 << 58) {
    match self {
      :at(_) => true
      :hours(count) => start.micros() == minute_of(end.micros() - count * 3_600_000_000)
      :days(count) => start.micros() == minute_of(end.micros() - count * 86_400_000_000)
    }
  }

  // A span never leaves out the build that it counts from.
  claim if self is not :at(_) { is_recent(latest, result) }

  span = match self {
    :at(moment) => return moment
    :hours(count) => 1h * count
    :days(count) => 24h * count
  }

  (try latest - span).round_down(1m)
}

// Whether a build of this date is recent, and not earlier.
pub fn is_recent(date: Moment?, cut_off: Moment?) -> Bool {
  date is not some(moment) or cut_off is not some(start) or moment >= start
}
