fn bounds_text(year: time.Year, month: time.Month) -> Text {
  (first, last) = bounds(YearMonth { year, month })
  "{first} to {last}"
}

expect bounds_text(2027, 2) == "2027-02-01 to 2027-02-28"
expect bounds_text(2027, 1) == "2026-12-28 to 2027-01-31"
expect bounds_text(2027, 5) == "2027-04-26 to 2027-06-06"
expect bounds_text(9999, 12) == "9999-11-29 to 9999-12-31"
