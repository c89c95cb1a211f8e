// ISO 8601 weeks, which run from Monday to Sunday.
import time { Date }

pub type WeekNumber = Int where 1 <= it <= 53

pub type Week {
  pub readonly year: time.Year,
  pub readonly number: WeekNumber,
  pub readonly sunday: Date,
}
  claim @number <= weeks_in(@year)

pub fn weeks_in(year: time.Year) -> WeekNumber {
  always_in_last_week = Date.of(year, 12, 28) else panic("every year has that day")
  always_in_last_week.iso_week().1
}

Week is Shown {
  fn text(self) -> Text { "{@year.zero_pad(4)}-W{@number.zero_pad(2)}" }
}

pub fn Week.is_before(self, other: Week) -> Bool {
  @year < other.year or (@year == other.year and @number < other.number)
}

// Returns none if the year has no such week.
pub fn Week.of(year: time.Year, number: WeekNumber) -> Week? {
  if number > weeks_in(year) { return none }
  always_in_week_one = try Date.of(year, 1, 4)
  sunday = try always_in_week_one.monday().plus_days(7 * number - 1)
  Week { year, number, sunday }
}

// Reads a week such as 2026-W07.
pub fn Week.parse(text: Str) -> Week? {
  (digits, some(rest)) = text.cut('-') else return none
  if digits.size != 4 { return none }
  Week.of(try time.Year.of(try digits.parse_digits(10)), try parse_number(rest))
}

// Reads a week with no year, such as W07.
pub fn parse_number(text: Str) -> WeekNumber? {
  digits = try text.strip_prefix("W")
  if digits.size != 2 { return none }
  WeekNumber.of(try digits.parse_digits(10))
}

expect Week.parse("2026-W01")?.sunday == Date.of(2026, 1, 4)
expect Week.parse("2026-W53")?.sunday == Date.of(2027, 1, 3)
expect Week.parse("2027-W01")?.sunday == Date.of(2027, 1, 10)
expect Week.parse(each("2027-W53", "2026-W00", "2026-W1", "26-W01", "2026-01", "")) is none

test "a year has 53 weeks exactly when it begins or ends on a Thursday" {
  for year in 0..=9999 {
    is_long = Date.of(year, 1, 1)?.weekday() == 4 or Date.of(year, 12, 31)?.weekday() == 4
    expect weeks_in(year) == if is_long { 53 } else { 52 }
    expect Week.of(year, 53)?.sunday.iso_week() == if is_long { (year, 53) } else { none }
  }
}

test "weeks are in the order of their Sundays" (year: time.Year, a: WeekNumber, b: WeekNumber) {
  if Week.of(year, a) is some(first) and Week.of(min(year + each(0, 1), 9999), b) is some(second) {
    expect first.is_before(second) == (first.sunday < second.sunday)
    expect second.is_before(first) == (second.sunday < first.sunday)
  }
}

test "a week reads back as it prints" (year: time.Year, number: WeekNumber) {
  if Week.of(year, number) is some(week) { expect Week.parse("{week}") == week }
}
