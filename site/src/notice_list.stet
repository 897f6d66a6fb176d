// Tells a trader which of their orders a manager's decision has withdrawn.
import locale
import ../../src/notices { OwnNotice, WithdrawnOrder }
import ../../src/rows { Reason }
import ./words { dollars, tons_text }

pub view NoticeList(all_notices: List<OwnNotice>) {
  for notice in all_notices {
    <div class="alert warning notice">
      <div>
        <p id="notice-{notice.id}">{headline(notice)}</p>
        <ul>
          for i, order in notice.orders key i { <li>{describe(order)}</li> }
        </ul>
      </div>
      <button
        class="small"
        aria-describedby="notice-{notice.id}"
        on.click={await Server.notices.dismiss(notice.id)}
      >
        "Dismiss"
      </button>
    </div>
  }
}

fn headline(notice: OwnNotice) -> Text {
  subject = if notice.orders.size == 1 { "Your order was" } else { "Your orders were" }
  when = "from market {notice.market} on {locale.date(notice.date)}"
  "{subject} withdrawn {when}, because {cause(notice.reason)}."
}

table cause(reason: Reason) -> Str {
  :disabled     => "your account was disabled"
  :role_changed => "your role was changed"
}

fn describe(order: WithdrawnOrder) -> Text {
  kind = if order.side is :offer { "Offer of" } else { "Bid for" }
  source = if order.depot is some(depot) { " from {depot}" } else { "" }
  until = if order.last_day is some(day) { ", until {locale.date(day)}" } else { "" }
  "{kind} {tons_text(order.tons)}{source} at {dollars(order.limit)} a ton{until}"
}
