// The figures that sum up a run of markets.
import ../../share/amounts { Dollars }
import ../../src/prices { DayPrice }

// `average` is weighted by tons, so it's what a ton fetched on average. `markets` counts those
// that had a price.
pub data PriceSummary { low: Dollars, high: Dollars, average: Dollars, tons: Int, markets: Int }

// Returns none if nothing traded on any of the days.
pub fn summarize(days: [DayPrice]) -> PriceSummary? {
  paid = days.filter_map(day => day.price)
  (low, high) = (try paid.min(), try paid.max())
  tons = days.sum(day => day.tons)
  value = days.sum(day => (day.price else 0) * day.tons)
  PriceSummary { low, high, average: value.div(tons, :half_up), tons, markets: paid.size }
}
