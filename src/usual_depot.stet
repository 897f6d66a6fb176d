// The depot at which a farmer's new offer starts.
import ./access { Member }
import ./rows { Order }
import ./state { State }

// The depot that a farmer last offered from, if it's still taking offers.
pub fn usual_depot_id(member: Member, db: State) -> Text? {
  if member.side() != :offer { return none }
  id = try last_entered(member, db)?.depot_id
  if db.depots.get(id)?.is_taking_offers == true { id } else { none }
}

// The order that the member last placed or changed, of those that they didn't withdraw.
fn last_entered(member: Member, db: State) -> Order? {
  var market = try member.last_market_before(db, db.open_market + 1)
  loop {
    (id, newest) = try member.own_orders(db, market).last()

    // If even the newest was only carried here, a newer one may have lapsed or been filled.
    if member.find_order(db, market - 1, id)?.entered_at != newest.entered_at { return newest }
    market -= 1
  }
}
