// What a close does with the unfilled tons of orders that have a later last day.
part of closing

fn carry_over(edit db: State, market: Int, next: Int, closing: Closing) {
  proved require next != market
  claim if ledger.has_no_orders(old db, next) { ledger.carries_exactly(db, market, next, closing) }

  // It only adds orders, and only to the next market.
  claim every key: OrderKey {
    was = (old db).orders.row(key)
    if key.0 != next or was is not none { identical(db.orders.row(key), was) }
  }

  claim identical(ledger.all_orders_in(db, market), ledger.all_orders_in(old db, market))

  carried = rests_of(db, market, orders_of(db, market), closing, :carried)
  for id, rest in carried {
    invariant every key: OrderKey {
      was = (old db).orders.row(key)
      if key.0 == next and carried.has(key.1) and not _rest.has(key.1) {
        was is none and identical(db.orders.row(key), carried.get(key.1))
      } else {
        identical(db.orders.row(key), was)
      }
    }

    db.orders.insert((next, id), rest)
  }

  proof ledger.same_rows_same_list(db, old db, market)
}

// Gives one notice to each farmer who has tons that would have been carried, but for a pause.
fn tell_of_pauses(edit db: State, edit tx: Tx, market: Int, closing: Closing) {
  claim ledger.tells_of_pauses(old db, db, market, closing)
  claim keeps_notices(old db, db)

  // The store's ids count up within a change, so an id each would tell a farmer how many others got
  // a notice.
  close_id = tx.new_id()
  traders = Set.of(orders_of(db, market).map(row => row.1.owner))
  for trader_id in traders {
    invariant keeps_notices(old db, db)
    invariant every id: Text {
      if (old db).notices.row(id) is none and db.notices.row(id) is some(told) {
        id == notice_id(close_id, told.owner)
          and ledger.lists_stopped(told, old db, market, closing)
      }
    }

    invariant every key: OrderKey {
      if key.0 == market
          and ledger.is_stopped(old db, key, closing)
          and (old db).orders.row(key) is some(order) {
        _rest.has(order.owner)
          or ledger.newly_told(old db, db, notice_id(close_id, order.owner)) == order.owner
      }
    }

    if pause_notice(db, market, closing, trader_id) is some(notice) {
      db.notices.insert(notice_id(close_id, trader_id), notice)
    }
  }
}

fn notice_id(close_id: Str, trader_id: Str) -> Text { "{close_id}-{trader_id}" }

spec fn keeps_notices(before: State, after: State) -> Bool {
  every id: Text {
    before.notices.row(id) is none or identical(after.notices.row(id), before.notices.row(id))
  }
}

fn pause_notice(db: State, market: Int, closing: Closing, trader_id: Str) -> Private<Notice>? {
  claim if result is some(notice) {
    notice.owner == trader_id and ledger.lists_stopped(notice, db, market, closing)
  } else {
    every id: Text {
      db.orders.row((market, id))?.owner != trader_id
        or not ledger.is_stopped(db, (market, id), closing)
    }
  }

  theirs = db.orders.all_with_key(it => it.trader, (trader_id, market)).to_list()
  prove every id: Text {
    theirs.any(row => row.0.1 == id) == (db.orders.row((market, id))?.owner == trader_id)
  }

  orders = rests_of(db, market, theirs, closing, :depot_paused)
  if orders.size == 0 { return none }
  Private(trader_id, Notice { market, date: closing.date, reason: :depot_paused, orders })
}

// What's left of each of these orders that met this fate, by id.
fn rests_of(
  db: State,
  market: Int,
  orders: [OrderRow],
  closing: Closing,
  fate: Fate,
) -> Map<Text, Private<Order>> {
  proved require fate is :carried | :depot_paused
  proved require every (key, order) in orders {
    key.0 == market and identical(db.orders.row(key), some(order))
  }

  claim has_rests(result, db, market, orders, closing, fate)

  var rests = Map<Text, Private<Order>>()
  for done, (key, sealed) in orders {
    invariant has_rests(rests, db, market, orders[..done], closing, fate)

    order = unsealed(sealed)
    filled = db.trades.get(key).map(trade => Int(unsealed(trade).tons)) else 0
    if closing.fate_of(order, filled) != fate { continue }
    rest = Order { ..order, tons: order.tons - filled, traded_before: order.traded_before + filled }
    rests[key.1] = Private(sealed.owner, rest)
  }

  rests
}

spec fn has_rests(
  rests: Map<Text, Private<Order>>,
  db: State,
  market: Int,
  orders: [OrderRow],
  closing: Closing,
  fate: Fate,
) -> Bool {
  every id: Text {
    met_fate = if fate is :carried {
      ledger.is_carried(db, (market, id), closing)
    } else {
      ledger.is_stopped(db, (market, id), closing)
    }

    if met_fate and orders.any(row => row.0.1 == id) {
      ledger.is_rest_of(rests.get(id), db, (market, id))
    } else {
      rests.get(id) is none
    }
  }
}
