// What a trader is told when a manager's decision has withdrawn their orders.
import time
import server/backend { User }
import ../share/amounts { Limit, Side, Tons }
import ./access { Member }
import ./depots { depot_name }
import ./rows { Order, Reason }
import ./state { State }

// A bid has no depot.
pub data WithdrawnOrder {
  side: Side,
  depot: Text?,
  tons: Tons,
  limit: Limit,
  last_day: time.Date? = none,
}

pub data OwnNotice {
  key id: Text,
  market: Int,
  date: time.Date,
  reason: Reason,
  orders: List<WithdrawnOrder>,
}

// Gives the newest first.
export query mine(user: User, db: State) -> List<OwnNotice> {
  // A member is sent all of their own notices, and nobody else's.
  claim if succeeds {
    every id: Text {
      result.any(it => it.id == id) == (db.notices.row(id)?.owner == user.id)
    }
  }

  member = access.member(user)
  ids = db.notices.all_with_key(it => it.trader, member.id).reversed().keys()
  ids.map(id => as_shown(member, db, id))
}

export mutation dismiss(user: User, edit db: State, id: Text) {
  _ = access.member(user).own_notice(db, id)
  db.notices.remove(id)
}

fn as_shown(member: Member, db: State, id: Str) -> OwnNotice {
  claim if succeeds { result.id == id }

  rows.Notice { market, date, reason, orders: sealed } = member.own_notice(db, id)
  orders = sealed.values().map(order => {
    member.own(order) else panic("a notice lists only its owner's orders")
  })

  oldest_first = orders.sorted_by(order => order.entered_at)
  OwnNotice { id, market, date, reason, orders: oldest_first.map(it => WithdrawnOrder(db, it)) }
}

fn WithdrawnOrder.new(db: State, order: Order) -> WithdrawnOrder {
  Order { side, depot_id, tons, limit, last_day, .. } = order
  WithdrawnOrder { side, depot: depot_id.map(id => depot_name(db, id)), tons, limit, last_day }
}
