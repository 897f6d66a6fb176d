// Where a manager closes the open market.
import locale
import router
import widgets/dialog
import ../../src/closing { Desk }
import ../../src/people
import ./people_screen { is_newcomer }

pub view ClosingDesk() {
  live found = Server.closing.desk()

  desk = @found else return

  <div class="card action-card">
    <div class="stack">
      <h2>"In market {desk.market}: {order_counts(desk)}"</h2>
      <p class="muted">
        if desk.may_close {
          "The orders are sealed, even from you. Closing crosses them at the price that trades the most grain."
        } else {
          "Today's market has closed. This one is taking orders, and can close tomorrow."
        }
      </p>
    </div>
    <button class="primary" disabled={not desk.may_close} on.click={await ask_and_close(desk)}>
      "Close the market"
    </button>
  </div>
}

pub view NewcomerNotice() {
  live everyone = Server.people.list()
  live count = (@everyone else []).count(is_newcomer)

  if @count > 0 {
    <p class="alert">
      <a href="/people">"{@count.with_noun("person is", "people are")} waiting to be let in"</a>
    </p>
  }
}

fn order_counts(desk: Desk) -> Text {
  "{desk.offers.with_noun("offer", "offers")} and {desk.bids.with_noun("bid", "bids")}"
}

// `desk` is as it was when the manager asked, so their answer can't close a later market, or count
// for a later day.
fn ask_and_close(desk: Desk) {
  question = "Close market {desk.market} for {locale.date(desk.today)}?"
  effect = if desk.offers == 0 or desk.bids == 0 {
    "so nothing can trade"
  } else {
    "and its trades will be final"
  }

  detail = "It has {order_counts(desk)}, {effect}. You can't reopen it, or close another today."
  if await dialog.confirm(question, detail: detail, accept: "Close it", decline: "Keep it open") {
    await Server.closing.close(desk.market, desk.today)
    router.push("/prices/{desk.market}")
  }
}
