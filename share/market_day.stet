// The market keeps Saskatchewan's time, which is six hours behind UTC all year.
import time

pub const market_zone = "America/Regina"

pub fn market_date(now: Moment) -> time.Date { time.date(now - 6h) }
