// Tells a trader what became of each of their orders in a market, and why.
import locale
import ../../src/orders { Terms }
import ../../src/trades { Outcome }
import ./leftovers { Leftover }
import ./words { dollars, tons_text, traded }

// Each of the `leftovers` gets a button beside its order, to enter it again.
pub view OutcomeList(outcomes: List<Outcome>, leftovers: List<Leftover> = [], on.repeat: Leftover) {
  <ul class="list outcomes">
    for outcome in outcomes {
      <li>
        <div>
          <strong>{headline(outcome)}</strong>
          <small>{explanation(outcome)}</small>
          if costs_in_all(outcome) is some(sentence) { <small>{sentence}</small> }
          if sequel(outcome) is some(sentence) { <small>{sentence}</small> }
        </div>
        if leftovers.first_where(it => it.order_id == outcome.id) is some(leftover) {
          <button class="small" on.click={on.repeat(leftover)}>
            if outcome.side is :offer { "Offer" } else { "Bid for" }
            " {tons_text(leftover.terms.tons)} again"
          </button>
        }
        <FillBadge outcome={outcome}/>
      </li>
    }
  </ul>
}

view FillBadge(outcome: Outcome) {
  if outcome.filled == outcome.terms.tons {
    <span class="badge success">"Filled"</span>
  } else if outcome.filled > 0 {
    <span class="badge warning">"Partly filled"</span>
  } else {
    <span class="badge">"Not filled"</span>
  }
}

fn headline(outcome: Outcome) -> Text {
  verb = traded(outcome.side)
  ordered = tons_text(outcome.terms.tons)
  wheat = if outcome.depot is some(depot) { "{ordered} from {depot}" } else { ordered }
  if outcome.filled == 0 { return "{verb} none of {wheat}" }

  part = if outcome.filled < outcome.terms.tons { "{tons_text(outcome.filled)} of " } else { "" }
  "{verb} {part}{wheat} for {dollars(outcome.amount)}"
}

fn explanation(outcome: Outcome) -> Text {
  Terms { limit, last_day, .. } = outcome.terms
  if outcome.fate is :expired and last_day is some(day) {
    return "Your {outcome.side.name} had expired, so it took no part in this close. Its last day was {locale.date(day)}."
  }

  own_price = outcome.own_price else return "No bid met an offer. Your limit was {dollars(limit)}."
  price = "The price was {dollars(own_price)} a ton{costs_per_ton(outcome)}"
  if own_price != limit {
    return "{price}, {if own_price > limit { "above" } else { "below" }} your limit of {dollars(limit)}."
  }

  if outcome.filled == outcome.terms.tons { return "{price}, exactly your limit." }
  "{price}, exactly your limit. Orders tied there shared any tons left over, by size."
}

fn costs_per_ton(outcome: Outcome) -> Text {
  if outcome.side is :bid { return "" }
  hauled = " after {dollars(outcome.hauling)} hauling"
  if outcome.fee == 0 { hauled } else { "{hauled} and the {dollars(outcome.fee)} fee" }
}

// What was taken off a sale that paid a fee.
fn costs_in_all(outcome: Outcome) -> Text? {
  Outcome { filled, hauling, fee, .. } = outcome
  if filled == 0 or fee == 0 { return none }
  "In all, hauling took {dollars(hauling * filled)} and the fee took {dollars(fee * filled)}."
}

// What became of the unfilled tons of an order that had a last day.
fn sequel(outcome: Outcome) -> Text? {
  if outcome.terms.last_day is none { return none }
  left = outcome.terms.tons - outcome.filled
  match outcome.fate {
    :carried => "{tons_text(left)} {if left == 1 { "was" } else { "were" }} carried into market {outcome.market + 1}."
    :lapsed => "That was its last day, so {tons_text(left)} lapsed."
    :depot_paused => "The depot was paused, so {tons_text(left)} lapsed instead of being carried."
    :filled | :expired => none
  }
}
