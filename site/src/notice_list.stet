// Tells a trader which of their orders a manager's decision has withdrawn, or kept from being
// carried.
import locale
import ../../src/notices { OwnNotice, WithdrawnOrder }
import ../../src/rows { Reason }
import ./words { dollars, tons_text }

pub view NoticeList(all_notices: List<OwnNotice>) {
  for notice in all_notices {
    <div class="alert warning notice">
      <div class="whole">
        <p id="notice-{notice.id}">{headline(notice)}</p>
        <ul>
          for i, order in notice.orders key i { <li>{describe(order)}</li> }
        </ul>
      </div>
      <button
        class="small"
        aria-describedby="notice-{notice.id}"
        on.click={await Server.notices.dismiss(notice.id)}
      >
        "Dismiss"
      </button>
    </div>
  }
}

fn headline(notice: OwnNotice) -> Text {
  when = "from market {notice.market} on {locale.date(notice.date)}"
  "{event(notice.reason, notice.orders.size)} {when}, because {cause(notice.reason)}."
}

table event(reason: Reason, orders: Int) -> Str {
  :depot_paused | _ => "These tons weren't carried over"
  _             | 1 => "Your order was withdrawn"
  _             | _ => "Your orders were withdrawn"
}

table cause(reason: Reason) -> Str {
  :disabled     => "your account was disabled"
  :role_changed => "your role was changed"
  :depot_paused => "the depot was paused"
}

fn describe(order: WithdrawnOrder) -> Text {
  kind = if order.side is :offer { "Offer of" } else { "Bid for" }
  source = if order.depot is some(depot) { " from {depot}" } else { "" }
  until = if order.last_day is some(day) { ", until {locale.date(day)}" } else { "" }
  "{kind} {tons_text(order.tons)}{source} at {dollars(order.limit)} a ton{until}"
}
