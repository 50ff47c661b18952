import time { Date, YearMonth }

// The first and last days that a month's calendar shows, which makes whole weeks from Monday.
pub fn bounds(month: YearMonth) -> (Date, Date) {
  last = month.last_day()
  (month.first_day().monday(), last.plus_days(7 - last.weekday()) else last)
}
