// The cooperative's fee on each ton that a farmer sells. Every member sees it, and managers set it.
import calls { Edit }
import server/backend { Staff, User }
import ../share/amounts { Fee }
import ./access
import ./state { State }

export query current(user: User, db: State) -> Fee {
  _ = access.member(user)
  db.fee
}

export mutation update(_: Staff, edit db: State, change: Edit<Fee>) -> Fee {
  db.fee = change.over(db.fee)
  db.fee
}
