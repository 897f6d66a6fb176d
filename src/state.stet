// What the server saves, and the rules that it follows. Rows are held in memory, and each change is
// synced to a log on disk before the reply is sent.
part rules

import server/members
import server/private_rows { Private }
import server/saved_state
import server/store
import ../share/amounts { Dollars, Fee, Side, Tons }
import ../share/market_day { is_expired, market_date }
import ./ledger
import ./roles { Role }
import ./rows {
  Closing, Depot, DepotIndexes, Invitation, Notice, NoticeIndexes, Order, OrderIndexes, OrderKey,
  OrderRow, Trade, TradeIndexes, UserName, look_key, unsealed,
}

pub type State {
  pub names: store.Table<Text, UserName> = store.Table(),  // by account id
  pub depots: store.Table<Text, Depot, store.InMemory, DepotIndexes> = store.Table(),  // by id
  // Markets are numbered from 1, and every one before this has closed.
  pub open_market: Int = 1,
  pub orders: store.Table<OrderKey, Private<Order>, store.InMemory, OrderIndexes> = store.Table(),
  pub closings: store.Table<Int, Closing> = store.Table(),  // by market
  pub trades: store.Table<OrderKey, Private<Trade>, store.InMemory, TradeIndexes> = store.Table(),
  // By id, which puts the oldest first.
  pub notices: store.Table<Text, Private<Notice>, store.InMemory, NoticeIndexes> = store.Table(),
  pub fee: Fee = 0,
  // By the invitee's account id. One from before senders were recorded has no row.
  pub invitations: store.Table<Text, Invitation> = store.Table(),
}

pub State is store.Tables

pub const database = saved_state.Database<State>.new()

// Users sign in with an email address that they've shown is theirs. Their session is in a cookie.
pub const store_options: saved_state.Options = saved_state.Options {
  members: members.Options {
    token_transport: :cookie,
    names: :confirmed_emails,
    // So that a manager who leaves can be removed by another.
    top_role: Role.manager.rank(),
  },
}

pub State is saved_state.Stored {
  keeps_members = true
  keeps_jobs = true
  staff_role = Role.manager.rank()  // The lowest rank for an export that takes `Staff`.

  // This runs after every change, whichever mutation, job or sign-up made it. If a rule is broken,
  // nothing is saved. state.tests breaks each one on purpose.
  fn rules(before: State, after: State, edit tx: saved_state.Tx) {
    // A new table won't compile until it's listed here. The functions below are in rules.stet.
    State {
      names,
      depots,
      open_market: _,
      orders: _,
      closings: _,
      trades: _,
      notices: _,
      fee,
      invitations,
    } = after

    is_manager = tx.role >= Role.manager.rank()

    only_own_name = names.all_changes(before.names, (member_id, _, _) => member_id == tx.user_id)
    tx.guard_rule("only a manager can set someone else's name", only_own_name or is_manager)

    // Only a manager's change can dismiss a sender, so the others needn't read every invitation.
    senders_are_managers = if is_manager {
      invitations.all().values().all(it => is_a_manager(tx.members, it.sender_id))
    } else {
      invitations.all_changes(before.invitations, (_, _, invitation) => invitation is none)
    }

    tx.guard_rule("an invitation stands only while its sender is a manager", senders_are_managers)

    same_depots = depots.all_changes(before.depots, (_, _, _) => false)
    kept_depots = tx.keeps_rule("only a manager can change a depot", is_manager or same_depots)
    proved require kept_depots

    none_removed = depots.all_changes(before.depots, (_, _, depot) => depot is not none)
    kept_every_depot = tx.keeps_rule("a depot is never deleted", none_removed)
    proved require kept_every_depot

    // Only a name that's new is tested, so a pair in older data can still be edited.
    are_distinct = depots.all_new_values(
      before.depots,
      depot => depot.name,
      name => depots.count_by(it => it.look, look_key(name)) == 1,
    )
    tx.guard_rule("a depot isn't given a name that looks like another's", are_distinct)

    kept_fee = tx.keeps_rule("only a manager can change the fee", is_manager or fee == before.fee)
    proved require kept_fee

    // A close writes other people's orders and notices. The rules about a close say just which.
    is_closing = after.open_market != before.open_market
    kept_owners = tx.keeps_rule(
      "nobody writes another person's order",
      is_closing or only_own_orders_change(before, after, tx.user_id, is_manager),
    )
    proved require kept_owners

    kept_told = tx.keeps_rule(
      "a trader gets a notice of each order that someone else takes away",
      taken_orders_get_notices(before, after, tx.user_id),
    )
    proved require kept_told

    kept_true_notices = tx.keeps_rule(
      "a notice lists only its owner's orders, as they were withdrawn",
      is_closing or new_notices_are_true(before, after, tx.now),
    )
    proved require kept_true_notices

    kept_notices = tx.keeps_rule(
      "a notice stays as it is until its owner dismisses it",
      only_owners_dismiss(before, after, tx.user_id),
    )
    proved require kept_notices

    kept_sides = tx.keeps_rule(
      "only farmers offer, and only mills bid",
      is_closing or new_orders_suit_role(before, after, tx.role),
    )
    proved require kept_sides

    kept_one_each = tx.keeps_rule(
      "an order stands for the same lapsed tons for life, and is the only open one that does",
      is_closing or lapsed_tons_get_one_order(before, after),
    )
    proved require kept_one_each

    kept_closed_orders = tx.keeps_rule(
      "no order changes after its market has closed",
      only_open_orders_change(before, after),
    )
    proved require kept_closed_orders

    kept_daily_close = tx.keeps_rule(
      "only a manager closes the market, and only once a day",
      not is_closing or (is_manager and closes_on_a_new_day(before, after, tx.now)),
    )
    proved require kept_daily_close

    kept_results = tx.keeps_rule(
      "a closed market's price and trades never change",
      only_a_close_adds_results(before, after),
    )
    proved require kept_results

    // Whichever change closes a market, the rows that it saves keep rules 5 to 8, 11 and 14 to 16
    // of NOTES.md.
    if is_closing and not tx.skips_proof {
      proved require if before.is_valid() {
        after.closings.row(before.open_market) is some(closing)
          and ledger.is_fair_close(after, before.open_market, closing)
      }

      proved require if before.is_valid() {
        after.closings.row(before.open_market) is some(closing)
          and ledger.carries_exactly(after, before.open_market, after.open_market, closing)
          and ledger.makes_no_tons(after, before.open_market, after.open_market)
          and ledger.tells_of_pauses(before, after, before.open_market, closing)
      }
    }

    // That proof takes the store on trust, and a close can't be undone. So it's checked as well.
    if is_closing {
      tx.guard_rule(
        "a close takes the fee as it stands",
        after.closings.get(before.open_market)?.fee == before.fee,
      )
      tx.guard_rule("tons bought equal tons sold", tons_balance(after, before.open_market))
      tx.guard_rule(
        "nobody trades beyond their order or its limit",
        trades_honor_orders(after, before.open_market),
      )
      tx.guard_rule(
        "no grain is left that could have traded",
        nothing_left_crosses(after, before.open_market),
      )
      tx.guard_rule(
        "every order gets its share",
        orders_get_their_shares(after, before.open_market),
      )
      tx.guard_rule(
        "a close carries exactly the unfilled tons, on their trader's terms",
        next_market_has_the_rests(after, before.open_market),
      )
      tx.guard_rule(
        "a farmer gets one notice of the tons that a pause kept from being carried",
        pauses_get_notices(before, after),
      )
    }
  }

  // A new build also runs this on all the rows that it finds, and won't start if they break it.
  fn invariants(before: State, after: State, edit checks: saved_state.Checks) {
    only_closed = after.trades.all_changes(before.trades, (key, _, _) => key.0 < after.open_market)
    checks.guard_rule(
      "only a closed market has trades",
      only_closed and after.open_market >= before.open_market,
    )
    none_early = after.orders.all_changes(before.orders, (key, _, _) => key.0 <= after.open_market)
    checks.guard_rule("no order is in a market that hasn't opened", none_early)

    // The prover needs the two halves of `is_valid` one at a time.
    prove if before.is_valid() and checks.have_passed() {
      every key: OrderKey { key.0 < after.open_market or after.trades.row(key) is none }
    }

    proved require if before.is_valid() and checks.have_passed() { after.is_valid() }
  }
}

spec fn State.is_valid(self) -> Bool {
  every key: OrderKey {
    (key.0 < @open_market or @trades.row(key) is none)
      and (key.0 <= @open_market or @orders.row(key) is none)
  }
}

pub proof fn new_state_is_valid() { claim State {}.is_valid() }
