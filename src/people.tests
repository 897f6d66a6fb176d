import test_tabs { BrowserTab, css, open_tab }
import server/scenarios { TestClient, anonymous, becomes_true, checkpoint, wait }
import ./account { email_of, joined, mailed_code, signed_in }
import ./closing
import ./co_op { bid, table_rows }
import ./main { play }
import ./people
import ./reset
import ./roles { Role }
import ./depots

// Returns someone who has accepted the manager's invitation, and their account's id.
pub fn invited(name: Str, role: Role = :farmer, full_name: Str? = none) -> (TestClient, Text) {
  manager = signed_in("manager")
  expect accept(send_invitation(manager, name, role, full_name: full_name))
  (signed_in(name), id_of(manager, name))
}

// Returns the code in their link.
pub fn send_invitation(
  sender: TestClient,
  name: Str,
  role: Role = :farmer,
  full_name: Str? = none,
) -> Text {
  since = checkpoint()
  sender.send(Server.people.invite(full_name else name, email_of(name), role))
  mailed_code(name, since)
}

// Returns whether the link let them choose a password.
pub fn accept(code: Str) -> Bool {
  anonymous().send(Server.reset.set_password(code, "a-password")) catch refusal {
    expect refusal.code == "bad-link"
    return false
  }

  true
}

// How a manager's screen showed the person that they decided about.
pub fn seen_as(role: Role, is_disabled: Bool = false) -> Seen<Standing> {
  Seen.of(Standing { role, is_disabled })
}

// What a manager can decide about someone. Disabling them also signs them out.
pub type Decision = disable | enable | make(Role)

// The call that makes a decision, from a screen that's up to date.
pub fn decision_about(name: Str, manager: TestClient, decision: Decision) -> calls.ExportCall<()> {
  Person { id, role, is_disabled, .. } = listed(manager, name)
  seen = seen_as(role, is_disabled: is_disabled)
  match decision {
    :disable => Server.people.set_disabled(id, seen, true)
    :enable => Server.people.set_disabled(id, seen, false)
    :make(new_role) => Server.people.set_role(id, seen, new_role)
  }
}

pub fn decide_about(name: Str, manager: TestClient, decision: Decision) {
  manager.send(decision_about(name, manager, decision))
}

// The status that someone's request gets, once this decision has taken their role away.
pub fn refusal_after(decision: Decision) -> Int {
  if decision is :disable { 401 } else { 403 }
}

pub fn listed(staff: TestClient, name: Str) -> Person {
  everyone = staff.send(Server.people.list())
  everyone.first_where(it => it.email == email_of(name)) else panic("not listed")
}

fn id_of(staff: TestClient, name: Str) -> Text { listed(staff, name).id }

test "a newcomer sees nothing until the manager lets them in" with scenarios, test_tabs {
  play(() => {
    ann = joined("ann")
    tab = ann.open_tab("/")
    expect tab.is_visible("You're on the list") and not tab.is_visible("Depots")
    expect ann.send(Server.depots.list()) fails e
      and e.message == "The manager hasn't let you in yet."

    office = signed_in("manager").open_tab("/")
    office.click("1 person is waiting to be let in")
    office.click("Let ann@example.com in as a mill")
    expect becomes_true(5s, () => tab.is_visible("Depots"))
    expect ann.send(Server.account.my_role()) is :mill
  })
}

test "the manager invites a mill, makes them a farmer, and disables them"
    with scenarios, test_tabs {
  play(() => {
    (office, since) = (signed_in("manager").open_tab("/people"), checkpoint())
    office.click("Invite someone")
    office.type("Their name", "ann")
    office.type("Their email", "ann@example.com")
    office.type("Their role", "Mill")
    office.click("Invite")
    expect accept(mailed_code("ann", since))
    ann = signed_in("ann")
    expect ann.send(Server.account.my_role()) is :mill

    for step in ["Change ann@example.com", "Make a farmer", "Change role"] { office.click(step) }
    expect ann.send(Server.account.my_role()) is :farmer
    for step in ["Change ann@example.com", "Disable account", "Disable"] { office.click(step) }
    expect ann.send(Server.account.my_role()) fails e and e.kind is :signed_out
    expect table_rows(office, "main") == [
      "ann | ann@example.com | Farmer Disabled | ",
      "Manager | manager@example.com | Manager | ",
    ]
    for step in ["Change ann@example.com", "Enable account"] { office.click(step) }
    expect signed_in("ann").send(Server.account.my_role()) is :farmer
  })
}

test "only a manager can see people or give roles" with scenarios {
  play(() => {
    role = each(Role.waiting, Role.farmer, Role.mill)
    (ann, id) = invited("ann", role)
    expect ann.send(Server.people.list()) fails e and e.kind is :forbidden
    expect ann.send(Server.people.set_role(id, seen_as(role), :manager)) fails e
      and e.kind is :forbidden
    expect ann.send(Server.people.invite("cy", "cy@example.com", :farmer)) fails e
      and e.kind is :forbidden
  })
}

test "a role isn't changed from a screen that's out of date" with scenarios {
  play(() => {
    (_, id) = invited("ann", :mill)
    letting_in = Server.people.set_role(id, seen_as(:waiting), :farmer)
    expect signed_in("manager").send(letting_in) fails e and e.code == "changed_elsewhere"
  })
}

test "a manager can disable another, even the first, but not themselves" with scenarios {
  play(() => {
    ((ann, _), first) = (invited("ann", :manager), signed_in("manager"))
    decide_about("manager", ann, :disable)
    expect first.send(Server.people.list()) fails e and e.kind is :signed_out
    expect decide_about("ann", ann, :disable) fails e and e.kind is :forbidden
  })
}

test "withdrawing an invitation ends its link, unless it has changed since it was shown"
    with scenarios, test_tabs {
  play(() => {
    manager = signed_in("manager")
    code = send_invitation(manager, "cy", :mill)
    expect manager.send(Server.people.withdraw(id_of(manager, "cy"), seen_as(:farmer))) fails e
      and e.code == "changed_elsewhere"

    click_through(manager.open_tab("/people"), ["Change cy@example.com", "Withdraw invitation"])
    expect manager.send(Server.people.list()).map(it => it.email) == ["manager@example.com"]
    expect anonymous().send(Server.reset.set_password(code, "a-password")) fails e
      and e.kind is :invalid
  })
}

// ## Two managers who decide about one person

test "turning a newcomer away doesn't shut out a mill that was let in meanwhile"
    with scenarios, test_tabs {
  play(() => {
    (manager, cy) = (signed_in("manager"), joined("cy"))
    deputys = invited("deputy", :manager).0.open_tab("/people")
    deputys.set_network(:late_request(10s))
    deputys.click("Turn cy@example.com away")
    manager.open_tab("/people").click("Let cy@example.com in as a mill")
    _ = cy.send(bid(10, 200))
    wait(20s)
    expect manager.send(Server.closing.desk()).bids == 1
    expect cy.send(Server.account.my_role()) is :mill
  })
}

// The clicks by which a manager makes each decision about Cy.
const let_in: List<Text> = ["Let cy@example.com in as a mill"]
const turn_away: List<Text> = ["Turn cy@example.com away"]
const promote: List<Text> = ["Change cy@example.com", "Make a manager", "Change role"]
const disable: List<Text> = ["Change cy@example.com", "Disable account", "Disable"]
const enable: List<Text> = ["Change cy@example.com", "Enable account"]

fn click_through(office: BrowserTab, clicks: [Text]) {
  for label in clicks { office.click(label) }
}

// `earlier` has brought Cy to where a manager has both `choices`.
data Dilemma { earlier: List<Text>, choices: (List<Text>, List<Text>) }

const dilemmas: List<Dilemma> = [
  Dilemma { earlier: [], choices: (let_in, turn_away) },
  Dilemma { earlier: let_in, choices: (promote, disable) },
  Dilemma { earlier: turn_away, choices: (promote, enable) },
]

test "a decision is refused if another manager has changed the account since it was made"
    with scenarios, test_tabs {
  set_time_limit(5m)
  Dilemma { earlier, choices: (one, other) } = each(dilemmas)
  (slow, quick) = each((one, other), (other, one))
  play(() => {
    (manager, _) = (signed_in("manager"), joined("cy"))
    office = manager.open_tab("/people")
    click_through(office, earlier)
    deputys = invited("deputy", :manager).0.open_tab("/people")
    before = manager.send(Server.people.list())

    deputys.set_network(:offline)
    click_through(deputys, slow)
    click_through(office, quick)
    decided = manager.send(Server.people.list())
    deputys.set_network(:ok)
    wait(20s)
    expect decided != before and manager.send(Server.people.list()) == decided
    expect deputys.has_text(css("body"), "changed")
  })
}
