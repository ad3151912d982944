// Calendar quarters, which are written as in "2027-Q1".
import time { Date }

// With four digits to every year, quarters also sort correctly as text, as they do in SQL.
pub type QuarterIndex = Int where 1000 * 4 <= it < 10_000 * 4

// `index` counts quarters from the start of year 0.
pub data Quarter { index: QuarterIndex }
pub Quarter is Ordered

pub Quarter is Shown {
  fn text(self) -> Text { "{@index / 4}-Q{@index % 4 + 1}" }
}

pub Quarter is FromText {
  misfit = "must be a quarter, such as 2027-Q1"

  fn read(text: Str) -> Quarter? {
    (year_text, number_text) = text.cut_text("-Q")
    if text.size != 7 or year_text.size != 4 { return none }
    year = try year_text.to_int()
    number = try (try number_text).to_int()
    if not (1000 <= year <= 9999 and 1 <= number <= 4) { return none }
    Quarter { index: year * 4 + number - 1 }
  }
}

// Counts months from the start of year 0, so that each quarter has three, from `index * 3` on.
spec fn month_index(day: Date) -> Int { day.year * 12 + day.month - 1 }

// Returns none if the day's year has fewer than four digits.
pub fn Quarter.containing(day: Date) -> Quarter? {
  claim (result is none) == not (1000 <= day.year <= 9999)
  claim if result is some(quarter) { 0 <= month_index(day) - quarter.index * 3 <= 2 }

  Quarter { index: try QuarterIndex.of(Int(day.year) * 4 + (Int(day.month) - 1) / 3) }
}

pub fn Quarter.first_day(self) -> Date {
  claim month_index(result) == @index * 3 and result.day == 1

  time.YearMonth { year: @index / 4, month: @index % 4 * 3 + 1 }.first_day()
}

pub fn Quarter.last_day(self) -> Date {
  claim month_index(result) == @index * 3 + 2
  claim result.day == if result.month is 6 | 9 { 30 } else { 31 }

  time.YearMonth { year: @index / 4, month: @index % 4 * 3 + 3 }.last_day()
}

pub fn Quarter.days(self) -> Int { time.days_between(@first_day(), @last_day()) + 1 }

// A quarter has ended once all of its last day has passed.
pub fn Quarter.has_ended(self, today: Date) -> Bool {
  claim result == (@index * 3 + 2 < month_index(today))

  @last_day() < today
}
