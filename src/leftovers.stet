// When lapsed tons can be entered again. site/src/leftovers.stet says which get a button for that.
import calls
import ../share/amounts { Side }
import ./access { Member }
import ./state { State }

// Only what lapsed in the trader's last market can be entered again. An order that did so for an
// earlier one may have traded since.
pub fn check_can_enter_again(member: Member, db: State, side: Side, lapsed_id: Str) {
  has_lapsed = member.last_market_before(db, db.open_market) is some(market)
    and member.find_order(db, market, lapsed_id)?.side == side
    and member.fate_of(db, market, lapsed_id) is some(fate)
    and fate.has_lapsed()
  if not has_lapsed { fail calls.not_found("Those tons can't be entered again.") }

  if member.own_orders(db, db.open_market).any(((_, order)) => order.stands_for == lapsed_id) {
    fail calls.invalid(
      "You've already entered these tons again. Change or withdraw that {side.name} instead."
    )
  }
}
