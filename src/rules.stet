// The rules of `State.rules`, in its order. `before` and `after` are the two ends of a change, and
// state.tests breaks each rule on purpose.
//
// Every rule is checked as the server runs. One that has `keeps_rule` and `proved require` is also
// proved, so no route can even try to break it. `guard_rule` is for a rule that isn't proved in
// that form, and a comment there says why.
part of state

fn is_by_a_manager(tx: saved_state.Tx) -> Bool { tx.role >= Role.manager.rank() }

fn is_a_close(before: State, after: State) -> Bool { after.open_market != before.open_market }

// ## Names and invitations

fn name_rules(before: State, after: State, edit tx: saved_state.Tx) {
  only_own_name =
    after.names.all_changes(before.names, (member_id, _, _) => member_id == tx.user_id)
  kept_names = tx.keeps_rule(
    "only a manager can set someone else's name",
    only_own_name or is_by_a_manager(tx),
  )
  proved require kept_names
}

fn invitation_rules(before: State, after: State, edit tx: saved_state.Tx) {
  // Only a manager's change can disable or demote a sender, so the others needn't read every
  // invitation.
  senders_are_managers = if is_by_a_manager(tx) {
    after.invitations.all().values().all(it => is_a_manager(tx.members, it.sender_id))
  } else {
    after.invitations.all_changes(before.invitations, (_, _, invitation) => invitation is none)
  }

  // This isn't proved, since it would need a fact about the invitations that are already saved,
  // and a proof starts from any rows at all.
  tx.guard_rule("an invitation stands only while its sender is a manager", senders_are_managers)
}

fn is_a_manager(accounts: members.Members, id: Str) -> Bool {
  accounts.get(id) is some(member) and member.role == Role.manager.rank() and not member.disabled
}

// ## Depots and the fee

fn depot_rules(before: State, after: State, edit tx: saved_state.Tx) {
  same_depots = after.depots.all_changes(before.depots, (_, _, _) => false)
  kept_depots =
    tx.keeps_rule("only a manager can change a depot", is_by_a_manager(tx) or same_depots)
  proved require kept_depots

  none_removed = after.depots.all_changes(before.depots, (_, _, depot) => depot is not none)
  kept_every_depot = tx.keeps_rule("a depot is never deleted", none_removed)
  proved require kept_every_depot

  // Only a name that's new is tested, so a pair in older data can still be edited. This isn't
  // proved, since it depends on how Unicode names are tidied and compared.
  are_distinct = after.depots.all_new_values(
    before.depots,
    depot => depot.name,
    name => after.depots.count_by(it => it.look, look_key(name)) == 1,
  )
  tx.guard_rule("a depot isn't given a name that looks like another's", are_distinct)
}

fn fee_rules(before: State, after: State, edit tx: saved_state.Tx) {
  kept_fee = tx.keeps_rule(
    "only a manager can change the fee",
    is_by_a_manager(tx) or after.fee == before.fee,
  )
  proved require kept_fee
}

// ## Notices

fn notice_rules(before: State, after: State, edit tx: saved_state.Tx) {
  kept_told = tx.keeps_rule(
    "a trader gets a notice of each order that someone else takes away",
    taken_orders_get_notices(before, after, tx.user_id),
  )
  proved require kept_told

  kept_notices = tx.keeps_rule(
    "a notice stays as it is until its owner dismisses it",
    only_owners_dismiss(before, after, tx.user_id),
  )
  proved require kept_notices
}

fn taken_orders_get_notices(before: State, after: State, user_id: Str) -> Bool {
  after.orders.all_changes(before.orders, (key, old_order, new_order) => {
    (some(order), none) = (old_order, new_order) else return true
    order.owner == user_id or has_new_notice(before, after, key, order)
  })
}

fn has_new_notice(before: State, after: State, key: OrderKey, order: Private<Order>) -> Bool {
  claim result == any id: Text {
    before.notices.row(id) is none
      and after.notices.row(id) is some(notice)
      and tells_of(notice, key, order)
  }

  theirs = after.notices.all_with_key(it => it.trader, order.owner).to_list()
  theirs.any(((id, notice)) => not before.notices.has(id) and tells_of(notice, key, order))
}

fn tells_of(notice: Private<Notice>, key: OrderKey, order: Private<Order>) -> Bool {
  Notice { market, orders, .. } = unsealed(notice)
  notice.owner == order.owner and market == key.0 and orders.get(key.1) == order
}

fn only_owners_dismiss(before: State, after: State, user_id: Str) -> Bool {
  after.notices.all_changes(before.notices, (_, old_notice, new_notice) => {
    old_notice is none or (new_notice is none and old_notice?.owner == user_id)
  })
}

// ## Markets that have closed

fn closed_market_rules(before: State, after: State, edit tx: saved_state.Tx) {
  kept_closed_orders = tx.keeps_rule(
    "no order changes after its market has closed",
    only_open_orders_change(before, after),
  )
  proved require kept_closed_orders

  kept_results = tx.keeps_rule(
    "a closed market's price and trades never change",
    only_a_close_adds_results(before, after),
  )
  proved require kept_results
}

// A close can only write in the market that it opens.
fn only_open_orders_change(before: State, after: State) -> Bool {
  after.orders.all_changes(before.orders, (key, _, _) => {
    key.0 >= before.open_market and key.0 == after.open_market
  })
}

fn only_a_close_adds_results(before: State, after: State) -> Bool {
  market = before.open_market
  is_closing = is_a_close(before, after)
  after.closings.all_changes(
    before.closings,
    (key, old_closing, _) => is_closing and key == market and old_closing is none,
  )
    and after.trades.all_changes(
      before.trades,
      (key, old_trade, _) => is_closing and key.0 == market and old_trade is none,
    )
}

// ## A close

fn closes_on_a_new_day(before: State, after: State, now: Moment) -> Bool {
  market = before.open_market
  today = market_date(now)
  if before.closings.get(market - 1) is some(previous) and previous.date >= today { return false }
  after.open_market == market + 1 and after.closings.get(market)?.date == today
}

fn close_rules(before: State, after: State, edit tx: saved_state.Tx) {
  market = before.open_market

  // Whichever change closes a market, the rows that it saves keep rules 5 to 8, 11 and 14 to 16 of
  // NOTES.md.
  if not tx.skips_proof {
    proved require if before.has_no_early_rows() {
      after.closings.row(market) is some(closing) and ledger.is_fair_close(after, market, closing)
    }

    proved require if before.has_no_early_rows() {
      after.closings.row(market) is some(closing)
        and ledger.carries_exactly(after, market, after.open_market, closing)
        and ledger.makes_no_tons(after, market, after.open_market)
        and ledger.tells_of_pauses(before, after, market, closing)
    }
  }

  // That proof is in the ledger's words, which can't run, and it takes the store on trust. A close
  // can't be undone, so close_checks.stet checks it as well, in words of its own.
  tx.guard_rule("a close takes the fee as it stands", after.closings.get(market)?.fee == before.fee)
  tx.guard_rule("tons bought equal tons sold", tons_balance(after, market))
  tx.guard_rule("nobody trades beyond their order or its limit", trades_honor_orders(after, market))
  tx.guard_rule("no grain is left that could have traded", nothing_left_crosses(after, market))
  tx.guard_rule("every order gets its share", orders_get_their_shares(after, market))
  tx.guard_rule(
    "a close carries exactly the unfilled tons, on their trader's terms",
    next_market_has_the_rests(after, market),
  )
  tx.guard_rule(
    "a farmer gets one notice of the tons that a pause kept from being carried",
    pauses_get_notices(before, after),
  )
}

// ## The open market's orders, in any change but a close

fn open_market_rules(before: State, after: State, edit tx: saved_state.Tx) {
  kept_owners = tx.keeps_rule(
    "nobody writes another person's order",
    only_own_orders_change(before, after, tx.user_id, is_by_a_manager(tx)),
  )
  proved require kept_owners

  kept_true_notices = tx.keeps_rule(
    "a notice lists only its owner's orders, as they were withdrawn",
    new_notices_are_true(before, after, tx.now),
  )
  proved require kept_true_notices

  kept_sides = tx.keeps_rule(
    "only farmers offer, and only mills bid",
    new_orders_suit_role(before, after, tx.role),
  )
  proved require kept_sides

  kept_one_each = tx.keeps_rule(
    "an order stands for the same lapsed tons for life, and is the only open one that does",
    lapsed_tons_get_one_order(before, after),
  )
  proved require kept_one_each
}

// A manager can withdraw an order, as they do when its trader leaves, but can't write one.
fn only_own_orders_change(before: State, after: State, user_id: Str, is_manager: Bool) -> Bool {
  after.orders.all_changes(before.orders, (_, old_order, new_order) => {
    was_theirs = old_order is none or old_order?.owner == user_id
    match new_order {
      some(order) => was_theirs and order.owner == user_id
      none => was_theirs or is_manager
    }
  })
}

// An order that's in a notice has left the market, so nobody trades what they were told was gone.
fn new_notices_are_true(before: State, after: State, now: Moment) -> Bool {
  after.notices.all_changes(before.notices, (_, _, new_notice) => {
    sealed = new_notice else return true
    Notice { market, date, orders, .. } = unsealed(sealed)
    date == market_date(now) and orders.size > 0 and orders.all((id, order) => {
      order.owner == sealed.owner
        and before.orders.get((market, id)) == order
        and not after.orders.has((market, id))
    })
  })
}

fn new_orders_suit_role(before: State, after: State, rank: Int) -> Bool {
  after.orders.all_new_values(
    before.orders,
    sealed => unsealed(sealed).side,
    side => match side {
      :offer => rank == Role.farmer.rank()
      :bid => rank == Role.mill.rank()
    },
  )
}

fn lapsed_tons_get_one_order(before: State, after: State) -> Bool {
  after.orders.all_changes(before.orders, (key, old_order, new_order) => {
    order = new_order else return true
    stands_for = unsealed(order).stands_for
    if old_order is some(was) { return unsealed(was).stands_for == stands_for }
    stands_for is none or not has_twin(after, key, order)
  })
}

// Its trader has another order in that market, which stands for the same tons.
fn has_twin(db: State, key: OrderKey, order: Private<Order>) -> Bool {
  claim result == any id: Text {
    id != key.1
      and db.orders.row((key.0, id)) is some(other)
      and other.owner == order.owner
      and unsealed(other).stands_for == unsealed(order).stands_for
  }

  theirs = db.orders.all_with_key(it => it.trader, (order.owner, key.0)).to_list()
  theirs.any(
    (((_, id), other)) => id != key.1 and unsealed(other).stands_for == unsealed(order).stands_for
  )
}
