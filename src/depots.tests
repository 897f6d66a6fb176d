import test_tabs { BrowserTab, css }
import server/saved_state
import server/scenarios { TestClient, anonymous, becomes_true }
import ./account { signed_in }
import ./co_op { CoOp, table_rows }
import ./main { play }
import ./people { invited }
import ./roles { Role }

with scenarios

pub fn add_depot(manager: TestClient, name: Str, hauling: Hauling) -> Text {
  manager.send(Server.depots.add(Details { name, hauling }))
}

pub fn change_depot(manager: TestClient, id: Str, change: fn(edit Details)) {
  listed = manager.send(Server.depots.list())
  saved = (listed.first_where(it => it.id == id) else panic("not listed")).details
  var changed = copy saved
  change(edit changed)
  _ = manager.send(Server.depots.update(id, Edit.of(saved, changed)))
}

fn fill_in(office: BrowserTab, name: Str, hauling: Str) {
  office.type("Name", name)
  office.type("Hauling to the terminal", hauling)
  office.click("Save")
}

test "the manager adds and edits depots, and a farmer's screen follows" with test_tabs {
  play(() => {
    farm = invited("ann").0.open_tab("/depots")
    expect farm.is_visible("There are no depots yet.") and not farm.is_visible("Add a depot")

    office = signed_in("manager").open_tab("/depots")
    for (name, hauling) in [("Rosetown", "12.5"), ("Biggar", "8")] {
      office.click("Add a depot")
      fill_in(office, name, hauling)
    }

    office.click("Edit Biggar")
    office.click("Take new offers")
    fill_in(office, "Biggar", "9.25")
    expected: List<Text> = [
      "Biggar | Paused | $9.25 | None yet",
      "Rosetown | Taking offers | $12.50 | None yet",
    ]
    expect becomes_true(5s, () => table_rows(farm, "main") == expected)
  })
}

test "a mistake in a depot is explained" with test_tabs {
  play(() => {
    manager = signed_in("manager")
    _ = add_depot(manager, "Rosetown", 12)
    office = manager.open_tab("/depots")
    office.click("Add a depot")
    fill_in(office, "Biggar", "-1")
    expect office.is_visible("Enter a cost from $0 to $1,000 a ton.")
    fill_in(office, " rosetown", "1")
    expect office.is_visible("There's already a depot with that name.")
  })
}

test "a trader can't add or edit a depot, and a visitor can't see them" {
  play(() => {
    id = add_depot(signed_in("manager"), "Rosetown", 12)
    (trader, _) = invited("ann", each(:farmer, :mill))
    (saved, free) =
      (Details { name: "Rosetown", hauling: 12 }, Details { name: "Home", hauling: 0 })
    expect trader.send(Server.depots.add(free)) fails e and e.kind is :forbidden
    expect trader.send(Server.depots.update(id, Edit.of(saved, free))) fails e
      and e.kind is :forbidden
    expect anonymous().send(Server.depots.list()) fails e and e.kind is :signed_out
  })
}

test "one manager's edit doesn't overwrite another's unseen" {
  play(() => {
    manager = signed_in("manager")
    id = add_depot(manager, "Rosetown", 12)
    change_depot(invited("ann", :manager).0, id, depot => depot.hauling = 15)
    late =
      Edit.of(Details { name: "Rosetown", hauling: 12 }, Details { name: "Rosetown", hauling: 13 })
    expect manager.send(Server.depots.update(id, late)) fails _
    expect manager.send(Server.depots.list())[0].details.hauling == 15
  })
}

// ## Names that look alike

fn names(manager: TestClient) -> List<Text> {
  manager.send(Server.depots.list()).map(it => Text(it.details.name))
}

test "a name that differs from another only in its spacing or case is refused" {
  play(() => {
    CoOp { manager, biggar, .. } = CoOp()
    _ = add_depot(manager, "Rose town", 10)
    for name in ["rose  town", "Rose\ttown", "Rose\ntown", "Rose\r\ntown"] {
      expect add_depot(manager, name, 1) fails e
        and e.message == "There's already a depot with that name."
      expect change_depot(manager, biggar, depot => depot.name = name) fails e
        and e.message == "There's already a depot with that name."
    }

    _ = add_depot(manager, " North  Battleford ", 20)
    expect names(manager) == ["Biggar", "North Battleford", "Rose town", "Rosetown"]
  })
}

test "a depot's own name can be retyped, and the form ends with it as it was saved" with test_tabs {
  play(() => {
    manager = signed_in("manager")
    _ = add_depot(manager, "Rose town", 10)
    office = manager.open_tab("/depots")
    office.click("Edit Rose town")
    fill_in(office, " Rose  Town ", "11")
    expect names(manager) == ["Rose Town"]
    office.click("Edit Rose Town")
    expect office.value("Name") == "Rose Town"
  })
}

// Such a pair could be saved before names were tidied.
fn with_look_alikes() -> State {
  var db = State {}
  db.depots.put("single", Depot { name: "Rose town", hauling: 10 })
  db.depots.put("double", Depot { name: "Rose  town", hauling: 12 })
  db
}

test "either of an older pair of look-alikes can be paused, given a new cost or renamed" {
  (before, id) = (with_look_alikes(), each("single", "double"))
  details = Details {
    name: each(depot_name(before, id), "Elrose"),
    hauling: 3,
    is_taking_offers: false,
  }

  var after = copy before, tx = saved_state.fake_tx("boss", Moment.epoch(), Role.manager.rank())
  expect save(edit after, id, details) == details
  saved_state.run_rules(before, after, edit tx)
  expect tx.broken_rule is none
}

test "an older name with two spaces keeps out one with a single space" {
  var db = with_look_alikes()
  db.depots.remove("single")
  expect save(edit db, "new", Details { name: "Rose town", hauling: 1 }) fails e
    and e.message == "There's already a depot with that name."
}

table Word | text: Str    | lower: Str {
  rose     | "rose"       | "rose"
  shouted  | "ROSE"       | "rose"
  town     | "town"       | "town"
  cyrillic | "t\u{43e}wn" | "t\u{43e}wn"
}

table Gap   | text: Str {
  space     | " "
  tab       | "\t"
  line      | "\n"
  cr_lf     | "\r\n"
  no_break  | "\u{a0}"
  separator | "\u{2028}"
}

type Gaps = List<Gap> where it.size <= 3

// With no gap between them, the two words are one.
data DrawnName { before: Gaps, first: Word, between: Gaps, second: Word, after: Gaps }

fn DrawnName.typed(self) -> Text {
  (before, between, after) = (gap_text(@before), gap_text(@between), gap_text(@after))
  "{before}{@first.text}{between}{@second.text}{after}"
}

fn gap_text(gaps: [Gap]) -> Text { gaps.map(gap => gap.text).join("") }

fn DrawnName.joint(self) -> Str {
  if @between.is_empty() { "" } else { " " }
}

fn DrawnName.as_read(self) -> Text { "{@first.lower}{@joint()}{@second.lower}" }

type DrawnNames = List<DrawnName> where it.size <= 8

test "a name is saved with single spaces, and refused just if another reads the same" (
  drawn: DrawnNames,
  is_renaming: Bool,
) {
  var db = State {}, taken = Set<Text>()
  for i, name in drawn {
    (id, details) = ("{i}", Details { name: name.typed(), hauling: 1 })
    if is_renaming { db.depots.put(id, Depot { name: "Siding {i}", hauling: 1 }) }
    if taken.has(name.as_read()) {
      expect save(edit db, id, details) fails e
        and e.message == "There's already a depot with that name."
    } else {
      expect save(edit db, id, details).name == depot_name(db, id)
      expect depot_name(db, id) == "{name.first.text}{name.joint()}{name.second.text}"
      taken.add(name.as_read())
    }
  }
}
