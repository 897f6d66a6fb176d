// What the server saves, and the rules that it follows. Rows are held in memory, and each change is
// synced to a log on disk before the reply is sent.
part rules, close_checks

import server/members
import server/private_rows { Private }
import server/saved_state
import server/store
import ../share/amounts { Dollars, Fee, Side, Tons }
import ../share/market_day { is_expired, market_date }
import ./ledger
import ./roles { Role }
import ./rows {
  Closing, Depot, DepotIndexes, Invitation, Notice, NoticeIndexes, Order, OrderIndexes, OrderKey,
  OrderRow, Trade, TradeIndexes, UserName, look_key, unsealed,
}

pub type State {
  pub names: store.Table<Text, UserName> = store.Table(),  // by account id
  pub depots: store.Table<Text, Depot, store.InMemory, DepotIndexes> = store.Table(),  // by id
  // Markets are numbered from 1, and every one before this has closed.
  pub open_market: Int = 1,
  pub orders: store.Table<OrderKey, Private<Order>, store.InMemory, OrderIndexes> = store.Table(),
  pub closings: store.Table<Int, Closing> = store.Table(),  // by market
  pub trades: store.Table<OrderKey, Private<Trade>, store.InMemory, TradeIndexes> = store.Table(),
  // By id, which puts the oldest first.
  pub notices: store.Table<Text, Private<Notice>, store.InMemory, NoticeIndexes> = store.Table(),
  pub fee: Fee = 0,
  // By the invitee's account id. One from before senders were recorded has no row.
  pub invitations: store.Table<Text, Invitation> = store.Table(),
}

pub State is store.Tables

pub const database = saved_state.Database<State>.new()

// Users sign in with an email address that they've shown is theirs. Their session is in a cookie.
pub const store_options: saved_state.Options = saved_state.Options {
  members: members.Options {
    token_transport: :cookie,
    names: :confirmed_emails,
    // So that a manager who leaves can be removed by another.
    top_role: Role.manager.rank(),
  },
}

pub State is saved_state.Stored {
  keeps_members = true
  keeps_jobs = true
  staff_role = Role.manager.rank()  // The lowest rank for an export that takes `Staff`.

  // This runs after every change, whichever mutation, job or sign-up made it. If a rule is broken,
  // nothing is saved. The functions that it calls are in rules.stet, in the same order.
  fn rules(before: State, after: State, edit tx: saved_state.Tx) {
    // A new table won't compile until it's listed here.
    State {
      names: _,
      depots: _,
      open_market: _,
      orders: _,
      closings: _,
      trades: _,
      notices: _,
      fee: _,
      invitations: _,
    } = after

    name_rules(before, after, edit tx)
    invitation_rules(before, after, edit tx)
    depot_rules(before, after, edit tx)
    fee_rules(before, after, edit tx)
    notice_rules(before, after, edit tx)
    closed_market_rules(before, after, edit tx)

    // A close writes other people's orders and notices, which no other change may do. So it has
    // rules of its own, which say just what it writes.
    if is_a_close(before, after) {
      // This rule has to stay here. Unless this function has a `proved require` of its own, those
      // in the functions that it calls aren't passed on to the routes that have to prove them.
      kept_daily_close = tx.keeps_rule(
        "only a manager closes the market, and only once a day",
        is_by_a_manager(tx) and closes_on_a_new_day(before, after, tx.now),
      )
      proved require kept_daily_close

      close_rules(before, after, edit tx)
    } else {
      open_market_rules(before, after, edit tx)
    }
  }

  // A new build also runs this on all the rows that it finds, and won't start if they break it.
  fn invariants(before: State, after: State, edit checks: saved_state.Checks) {
    only_closed = after.trades.all_changes(before.trades, (key, _, _) => key.0 < after.open_market)
    checks.guard_rule(
      "only a closed market has trades",
      only_closed and after.open_market >= before.open_market,
    )
    none_early = after.orders.all_changes(before.orders, (key, _, _) => key.0 <= after.open_market)
    checks.guard_rule("no order is in a market that hasn't opened", none_early)

    // The prover needs the two halves of `has_no_early_rows` one at a time.
    prove if before.has_no_early_rows() and checks.have_passed() {
      every key: OrderKey { key.0 < after.open_market or after.trades.row(key) is none }
    }

    proved require if before.has_no_early_rows() and checks.have_passed() {
      after.has_no_early_rows()
    }
  }
}

// Only a closed market has trades, and no order is in a market that hasn't opened. So a close
// starts with no trades of its own, and nothing in the market that it opens.
spec fn State.has_no_early_rows(self) -> Bool {
  every key: OrderKey {
    (key.0 < @open_market or @trades.row(key) is none)
      and (key.0 <= @open_market or @orders.row(key) is none)
  }
}

pub proof fn new_state_has_no_early_rows() { claim State {}.has_no_early_rows() }
