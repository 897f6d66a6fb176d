// The price as a line, with the tons traded as bars under it. Only the lines are SVG, so that the
// labels and dots keep their size at any width.
import locale
import ../../share/amounts { Dollars }
import ../../src/prices { DayPrice, History }
import ./chart_scale { Scale, column_x, labeled_columns }
import ./words { dollars, tons_text, whole_dollars }

// With more days than this, the dots would run together.
const most_dots = 45

// Draws nothing if none of the days has a price.
pub view PriceChart(history: History) {
  History { days, depot_name, .. } = history
  drawn = days.filter_map(day => day.price) + days.filter_map(day => day.at_depot)
  (some(low), some(high)) = (drawn.min(), drawn.max()) else return
  scale = Scale.around(low, high)

  <figure class="chart" class.dense={days.size > most_dots}>
    <figcaption>
      <span class="key terminal">"At the terminal"</span>
      if depot_name is some(name) {
        <span class="key depot whole">"At {name}, after hauling and the fee"</span>
      }
      <span class="key volume">"Tons traded"</span>
    </figcaption>
    <div class="frame" role="img" aria-label="Prices from {dollars(low)} to {dollars(high)}">
      <Plot days={days} scale={scale}/>
      <Columns days={days}/>
    </div>
    <div class="dates" aria-hidden="true">
      for i in labeled_columns(days.size) {
        <span style.left="{column_x(i, days.size)}%">
          {locale.date(days[i].date, :month_and_day)}
        </span>
      }
    </div>
  </figure>
}

view Plot(days: List<DayPrice>, scale: Scale) {
  <div class="plot">
    for tick in scale.ticks() key tick.units {
      <div class="tick" style.top="{scale.y(tick)}%">
        <span>{whole_dollars(tick)}</span>
      </div>
    }
    <svg viewBox="0 0 100 100" preserveAspectRatio="none">
      <polyline class="depot" points={points(days.map(day => day.at_depot), scale)}/>
      <polyline class="terminal" points={points(days.map(day => day.price), scale)}/>
    </svg>
    for i, day in days {
      price = day.price else continue
      <div class="dot" style.left="{column_x(i, days.size)}%" style.top="{scale.y(price)}%"></div>
    }
  </div>
}

// The line passes over a day that has no price.
fn points(series: [Dollars?], scale: Scale) -> Text {
  var pairs = List<Text>()
  for i, found in series {
    price = found else continue
    pairs.push("{column_x(i, series.size).to_fixed(2)},{scale.y(price).to_fixed(2)}")
  }

  pairs.join(" ")
}

view Columns(days: List<DayPrice>) {
  live most_tons = max(1, days.map(day => day.tons).max() else 0)

  <div class="days">
    for day in days {
      <div class="day" data-tip={describe(day)}>
        <div class="bar" style.scale="1 {(F64(day.tons) / F64(@most_tons)).round_to(2)}"></div>
      </div>
    }
  </div>
}

fn describe(day: DayPrice) -> Text {
  outcome = if day.price is some(price) {
    "{tons_text(day.tons)} at {dollars(price)}"
  } else {
    "no trade"
  }

  "{locale.date(day.date)}: {outcome}"
}
