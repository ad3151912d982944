fn day(text: Str) -> Date { Date.read(text) else panic("that's a date") }
fn quarter(text: Str) -> Quarter { Quarter.read(text) else panic("that's a quarter") }

test "a quarter reads back as it's written" (written: Quarter) {
  expect Quarter.read("{written}") == written
}

test "quarters sort the same as text" (a: Quarter, b: Quarter) { expect (a < b) == ("{a}" < "{b}") }

test "only one spelling is a quarter" {
  text = each("", "2027", "2027-Q0", "2027-Q5", "2027-q1", "0999-Q1", "+999-Q1", "2027-Q01")
  expect Quarter.read(text) is none
}

test "a day belongs to its calendar quarter" {
  (on_day, expected, last_day) = each(
    ("2027-01-01", "2027-Q1", "2027-03-31"),
    ("2027-03-31", "2027-Q1", "2027-03-31"),
    ("2027-04-01", "2027-Q2", "2027-06-30"),
    ("2027-09-30", "2027-Q3", "2027-09-30"),
    ("9999-10-01", "9999-Q4", "9999-12-31"),
  )

  expect Quarter.containing(day(on_day)) == quarter(expected)
  expect quarter(expected).last_day() == day(last_day)
}

expect ["2026-Q1", "2026-Q2", "2026-Q3", "2026-Q4"].map(text => quarter(text).days())
  == [90, 91, 92, 92]

expect quarter("2028-Q1").days() == 91 and quarter("2100-Q1").days() == 90
expect Quarter.containing(day("0999-12-31")) is none
expect not quarter("2027-Q1").has_ended(day("2027-03-31"))
expect quarter("2027-Q1").has_ended(day("2027-04-01"))
