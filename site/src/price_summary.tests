import time
import ../../share/amounts { Limit, Tons }

// A day's price and tons, or none if nothing traded.
type Traded = (Limit, Tons)?

fn day_with(traded: Traded) -> DayPrice {
  price: Dollars? = traded.map(it => Dollars(it.0))
  tons = traded.map(it => Int(it.1)) else 0
  DayPrice { market: 1, date: time.date(Moment.epoch()), price, change: none, tons }
}

test "a market in which nothing traded changes none of the figures" (drawn: List<Traded>) {
  days = drawn.map(day_with)
  expect summarize(days) == summarize(days.filter(day => day.tons > 0))
}
