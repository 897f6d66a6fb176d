// The row of figures at the top of the market and price screens.
import locale
import ../../share/amounts { Dollars }
import ../../share/period { Period }
import ../../src/prices { DayPrice, History }
import ./price_summary { summarize }
import ./words { dollars, tons_text }

pub view PriceStats(latest: DayPrice, history: History) {
  History { days, period, .. } = history

  <dl class="stats board" id="price-stats">
    <div class="headline">
      <dt>"Last price at the terminal"</dt>
      <dd>{dollars(latest.price else 0)}</dd>
      <dd>"{locale.date(latest.date)} " <Change amount={latest.change}/></dd>
    </div>
    if summarize(days) is some(summary) {
      <div>
        <dt>"Average, {span(period)}"</dt>
        <dd>{dollars(summary.average)}</dd>
        <dd>"{dollars(summary.low)} to {dollars(summary.high)}"</dd>
      </div>
      <div>
        <dt>"Traded, {span(period)}"</dt>
        <dd>{tons_text(summary.tons)}</dd>
        <dd>"in {summary.markets.with_noun("market", "markets")}"</dd>
      </div>
    }
  </dl>
}

fn span(period: Period) -> Text {
  if period.days is some(days) { "{days} days" } else { "all time" }
}

pub view Change(amount: Dollars?) {
  change = amount else return

  if change > 0 {
    <span class="success">"▲ {dollars(change)}"</span>
  } else if change < 0 {
    <span class="danger">"▼ {dollars(change.abs())}"</span>
  } else {
    <span class="muted">"No change"</span>
  }
}
