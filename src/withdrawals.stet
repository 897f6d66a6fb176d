// How a manager's decision about a trader withdraws their orders. A trader withdraws their own in
// orders.stet.
import time
import server/backend { Tx }
import server/private_rows { Private }
import ../share/market_day { market_date }
import ./rows { Notice, OrderKey, Reason, unsealed }
import ./state { State }

// For a trader who can no longer look after their open orders, and so mustn't be held to them.
// They get a notice, if they had any.
pub fn withdraw_orders_of(edit db: State, edit tx: Tx, trader_id: Str, reason: Reason) {
  // All of their open orders go, and no other order is touched.
  claim every key: OrderKey {
    was = (old db).orders.row(key)
    if key.0 == db.open_market and was?.owner == trader_id {
      db.orders.row(key) is none
    } else {
      identical(db.orders.row(key), was)
    }
  }

  // If they had any, one notice is added, and no other is touched.
  claim if any key: OrderKey { not identical(db.orders.row(key), (old db).orders.row(key)) } {
    any id: Text {
      (old db).notices.row(id) is none
        and db.notices.differs_only_at((old db).notices, id)
        and db.notices.row(id) is some(notice)
        and lists_open_orders(notice, old db, trader_id, market_date(tx.now), reason)
    }
  } else {
    identical(db.notices, (old db).notices)
  }

  market = db.open_market
  keys = db.orders.all_with_key(it => it.trader, (trader_id, market)).keys()
  prove every key in keys { key.0 == market and db.orders.row(key)?.owner == trader_id }
  prove every key: OrderKey {
    if key.0 == market and db.orders.row(key)?.owner == trader_id { keys.has(key) }
  }

  orders = Map.of(db.orders.get_all(keys), (((_, id), sealed)) => (id, sealed))
  prove every id: Text {
    was = db.orders.row((market, id))
    identical(orders.get(id), if was?.owner == trader_id { was } else { none })
  }

  for done, (_, id) in keys {
    invariant every key: OrderKey {
      identical(
        db.orders.row(key),
        if keys[..done].has(key) { none } else { (old db).orders.row(key) },
      )
    }

    db.orders.remove((market, id))
  }

  if orders.size == 0 { return }
  notice = Notice { market, date: market_date(tx.now), reason, orders }
  db.notices.insert(tx.new_id(), Private(trader_id, notice))
}

// The notice is this trader's, and lists just the orders that they have in the open market.
spec fn lists_open_orders(
  sealed: Private<Notice>,
  db: State,
  trader_id: Str,
  date: time.Date,
  reason: Reason,
) -> Bool {
  notice = unsealed(sealed)
  sealed.owner == trader_id
    and (notice.market, notice.date, notice.reason) == (db.open_market, date, reason)
    and every id: Text {
      order = db.orders.row((db.open_market, id))
      identical(notice.orders.get(id), if order?.owner == trader_id { order } else { none })
    }
}
