// The first screen, which is about the market that's open now.
import icons { Icon }
import locale
import ../../share/amounts { Side }
import ../../src/depots
import ../../src/fees
import ../../src/notices
import ../../src/orders { OpenOrders }
import ../../src/prices
import ../../src/trades { Outcome }
import ./closing_desk { ClosingDesk, NewcomerNotice }
import ./layout { Shell }
import ./leftovers { Leftover, still_to_enter }
import ./notice_list { NoticeList }
import ./open_orders { OpenOrderList }
import ./order_dialog { NewOrderDialog, Ticket }
import ./outcome_list { OutcomeList }
import ./price_chart { PriceChart }
import ./price_stats { PriceStats }
import ./welcome { HowItWorks }

view MarketScreen() at "/" in Shell {
  live open = await Server.orders.mine()
  live calendar = await Server.orders.calendar()
  live all_notices = await Server.notices.mine()
  live all_depots = await Server.depots.list()
  live fee = await Server.fees.current()
  live latest = await Server.prices.latest()
  live month = await Server.prices.history(:month, none)
  live outcomes = await Server.trades.latest()
  live has_depot = @all_depots.any(depot => depot.details.is_taking_offers)
  var ticket: Ticket? = none

  <title>"Market"</title>
  <header>
    <hgroup>
      <h1>"Wheat market"</h1>
      <p class="status success">"Market {@open.market} is open"</p>
    </hgroup>
    if @open.side is some(side) {
      <button
        class="primary"
        disabled={side is :offer and not @has_depot}
        on.click={@ticket = Ticket {
          market: @open.market,
          side,
          start: :blank(@open.usual_depot_id),
        }}
      >
        <Icon name={icons.plus}/>{call_to_trade(side)}
      </button>
    }
  </header>
  <NoticeList all_notices={@all_notices}/>
  if not @has_depot {
    <p class="alert warning">
      <span>
        "Farmers can't offer until the manager has a "
        <a href="/depots">"depot"</a>
        " taking offers."
      </span>
    </p>
  }
  if @latest is some(latest) {
    <PriceStats latest={latest} history={@month}/>
  }
  if @open.side is some(side) {
    <OpenOrderList
      side={side}
      open={@open}
      today={@calendar.today}
      all_depots={@all_depots}
      fee={@fee}
    />
    <LastResult
      outcomes={@outcomes}
      open={@open}
      on.repeat={@ticket = Ticket { market: @open.market, side, start: :again(value) }}
    />
    if @ticket is some(ticket) {
      <NewOrderDialog
        ticket={ticket}
        all_depots={@all_depots}
        fee={@fee}
        on.close={@ticket = none}
      />
    }
  } else {
    <NewcomerNotice/>
    <ClosingDesk/>
  }
  if @month.days.any(day => day.price is not none) {
    <section>
      <header><h2>"The last 30 days"</h2> <a href="/prices">"All prices"</a></header>
      <PriceChart history={@month}/>
    </section>
  }
  <HowItWorks/>
}

view LastResult(outcomes: List<Outcome>, open: OpenOrders, on.repeat: Leftover) {
  live leftovers = still_to_enter(outcomes, open)

  first = outcomes.first() else return

  <section>
    <header>
      <h2>"How you did on {locale.date(first.date)}"</h2>
      <a href="/prices/{first.market}">"See that market"</a>
    </header>
    <OutcomeList outcomes={outcomes} leftovers={@leftovers} on.repeat={on.repeat(value)}/>
  </section>
}

table call_to_trade(side: Side) -> Str {
  :offer => "Offer wheat"
  :bid   => "Bid for wheat"
}
