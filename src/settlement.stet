// A closed market's trades as a manager needs them: whom to pay, whom to bill and what to haul.
part settlement_lemmas

import fields
import server/backend { Staff }
import server/members { Members }
import ../share/amounts { Dollars, Side }
import ./access { Member, OwnedTrade }
import ./account
import ./depots { depot_name }
import ./ledger
import ./prices { closing_of }
import ./rows { Closing, unsealed }
import ./state { State, database }
import ./trades

// `hauling` and `fee` are for all the tons. `amount` is what a farmer is owed after those, or what
// a mill owes. The email address tells apart two people with the same name. `id` is the order's,
// until `numbered` replaces it.
pub data Line {
  key id: Text,
  trader: Text,
  email: Text,
  side: Side,
  depot: Text,
  tons: Int,
  hauling: Dollars,
  fee: Dollars,
  amount: Dollars,
}

pub Line is fields.Fields

export query lines(staff: Staff, market: Int) -> List<Line> {
  numbered(sheet(staff, database.state(), database.members(), market))
}

// An order's id on two days' sheets would show that both trades came from one order.
fn numbered(listed: [Line]) -> List<Line> {
  claim result.size == listed.size
  claim every i, line in listed { result[i] == Line { ..line, id: "{i + 1}" } }

  List.filled_by(listed.size, i => Line { ..listed[i], id: "{i + 1}" })
}

fn sheet(staff: Staff, db: State, accounts: Members, market: Int) -> List<Line> {
  spec can_be_settled = ledger.can_be_settled(db, market)

  // There's one line for each trade, which has its trader and what's due.
  claim if can_be_settled {
    succeeds
      and is_permutation(
        result.map(line => line.id),
        ledger.trades_in(db, market).map(row => row.0.1),
      )
  }

  claim if can_be_settled {
    succeeds and every line in result { shows_its_trade(line, db, market) }
  }

  // What the mills pay equals what the farmers get, plus the hauling, plus the fees.
  claim if can_be_settled { succeeds and money_adds_up(result) }

  closing = closing_of(db, market)
  price = closing.price else return []
  unsorted =
    access.all_trades(staff, db, market).map(it => line_for(it, db, accounts, closing, price))

  prove unsorted.map(line => line.id) == ledger.trades_in(db, market).map(row => row.0.1)
  prove every (key, trade) in ledger.trades_in(db, market) {
    key.0 == market and identical(db.trades.row(key), some(trade))
  }

  prove every i in 0..unsorted.size {
    if can_be_settled { shows_its_trade(unsorted[i], db, market) }
  }

  prove every side: Side {
    tons_total(unsorted, side) == ledger.side_total(db, market, side)
  }

  prove if can_be_settled { money_adds_up(unsorted) } by {
    equal_tons_balance(unsorted, price.units)
  }

  // Only lines that look just alike are tied, so their order says nothing of the orders' ids.
  spec by_id = unsorted
  sorted = unsorted.sorted_by(line => (line.depot[..], line.trader[..], -line.tons, line.email[..]))
  proof permutation_map(sorted, by_id, line => line.id)
  sorted
}

fn line_for(
  owned: OwnedTrade,
  db: State,
  accounts: Members,
  closing: Closing,
  price: Dollars,
) -> Line {
  OwnedTrade { id, owner, trade } = owned
  charges = closing.charges_on(trade.side, trade.depot_id)
  Line {
    id,
    trader: account.name_of(db, owner),
    email: accounts.get(owner)?.name else "",
    side: trade.side,
    depot: trade.depot_id.map(depot_id => depot_name(db, depot_id)) else "",
    tons: trade.tons,
    hauling: charges.hauling * trade.tons,
    fee: charges.fee * trade.tons,
    amount: charges.own_price(price) * trade.tons,
  }
}

spec fn shows_its_trade(line: Line, db: State, market: Int) -> Bool {
  closing = db.closings.row(market) else return false
  sealed = db.trades.row((market, line.id)) else return false
  trade = unsealed(sealed)
  line.trader == (db.names.row(sealed.owner) else "")
    and line.side == trade.side
    and line.tons == trade.tons
    and line.hauling.units == ledger.hauling_due(trade, closing)
    and line.fee.units == ledger.fee_due(trade, closing)
    and line.amount.units == ledger.amount_due(trade, closing)
}

spec fn total(listed: [Line], side: Side) -> Int {
  listed.sum(line => if line.side == side { line.amount.units } else { 0 })
}

spec fn money_adds_up(listed: [Line]) -> Bool {
  total(listed, :bid)
    == total(listed, :offer)
      + listed.sum(line => line.hauling.units)
      + listed.sum(line => line.fee.units)
}

// A trader and the manager are shown the same tons and the same amount for a trade.
pub proof fn trader_and_manager_agree(
  member: Member,
  staff: Staff,
  db: State,
  accounts: Members,
  market: Int,
) {
  require ledger.can_be_settled(db, market)
  claim if trades.outcomes(member, db, market) returns told
      and sheet(staff, db, accounts, market) returns listed {
    every outcome in told {
      every line in listed {
        if line.id == outcome.id {
          line.tons == outcome.filled and line.amount == outcome.amount
        }
      }
    }
  }
}
