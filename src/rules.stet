// What each of the rules in `State.rules` tests. `before` and `after` are the two ends of a change.
part of state

fn only_open_orders_change(before: State, after: State) -> Bool {
  after.orders.all_changes(before.orders, (key, _, _) => {
    key.0 == before.open_market and key.0 == after.open_market
  })
}

// A manager can withdraw an order, as they do when its trader leaves, but can't write one.
fn only_own_orders_change(before: State, after: State, user_id: Str, is_manager: Bool) -> Bool {
  after.orders.all_changes(before.orders, (_, old_order, new_order) => {
    was_theirs = old_order is none or old_order?.owner == user_id
    match new_order {
      some(order) => was_theirs and order.owner == user_id
      none => was_theirs or is_manager
    }
  })
}

fn new_orders_suit_role(before: State, after: State, rank: Int) -> Bool {
  after.orders.all_new_values(
    before.orders,
    sealed => unsealed(sealed).side,
    side => match side {
      :offer => rank == Role.farmer.rank()
      :bid => rank == Role.mill.rank()
    },
  )
}

// Opens anyone's row. A claim in main.stet lists the few functions that may come here.
pub fn unsealed<T>(sealed: Private<T>) -> read T {
  from sealed

  sealed.read(private_rows.read_as(sealed.owner)) else never
}
