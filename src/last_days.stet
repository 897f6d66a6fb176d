// Which dates an order can have as its last day.
import calls
import time
import ../share/market_day { days_after, market_date }
import ./state { State }

const max_days_ahead = 30

// An order can be given a last day from `earliest` to `latest`.
pub data Calendar { today: time.Date, earliest: time.Date, latest: time.Date }

pub fn Calendar.new(db: State, now: Moment) -> Calendar {
  today = market_date(now)
  Calendar {
    today,
    earliest: first_closing_date(db, today),
    latest: days_after(today, max_days_ahead),
  }
}

// The first date on which the open market can close.
fn first_closing_date(db: State, today: time.Date) -> time.Date {
  latest = db.closings.get(db.open_market - 1) else return today
  max(today, days_after(latest.date, 1))
}

pub fn check_last_day(day: time.Date, allowed: Calendar) {
  if day < allowed.earliest {
    fail calls.invalid("This market can't close by then. Choose a later day.", field: "last_day")
  }

  if day > allowed.latest {
    fail calls.invalid("Choose a day within {max_days_ahead} days of today.", field: "last_day")
  }
}
