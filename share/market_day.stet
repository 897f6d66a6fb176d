// The market keeps Saskatchewan's time, which is six hours behind UTC all year.
import time

pub const market_zone = "America/Regina"

pub fn market_date(now: Moment) -> time.Date { time.date(now - 6h) }

pub fn days_after(date: time.Date, days: Int) -> time.Date {
  date.plus_days(days) else panic("the clock is a long way from the year 9999")
}

// An order is expired once its last day has passed.
pub fn is_expired(last_day: time.Date?, today: time.Date) -> Bool {
  last_day is some(day) and day < today
}
