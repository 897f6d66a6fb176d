// What becomes of an invitation when the manager who sent it is disabled or given another role.
import calls { ExportCall }
import test_tabs { css }
import server/scenarios { TestClient, anonymous, checkpoint, kill, start, wait }
import ./account { mailed_code, signed_in }
import ./main { play }
import ./people { invited, listed, seen_as }
import ./reset
import ./roles { Role }

with scenarios, test_tabs

// Returns the code in their link.
fn invite(sender: TestClient, name: Str, role: Role = :farmer) -> Text {
  since = checkpoint()
  sender.send(Server.people.invite(name, "{name}@example.com", role))
  mailed_code(name, since)
}

// Returns whether the link let them choose a password.
fn accept(code: Str) -> Bool {
  anonymous().send(Server.reset.set_password(code, "a-password")) catch refusal {
    expect refusal.code == "bad-link"
    return false
  }

  true
}

// Returns whether "Forgot your password?" mails them a link.
fn can_get_a_link(name: Str) -> Bool {
  wait(11m)  // Nobody is sent more than one in ten minutes.
  since = checkpoint()
  anonymous().send(Server.reset.send_link("{name}@example.com"))
  wait(20s)
  not since.outgoing_calls("MAIL {name}@example.com").is_empty()
}

fn names_listed(manager: TestClient) -> List<Text> {
  manager.send(Server.people.list()).map(it => it.name).sorted()
}

type Decision = disable | enable | make(Role)

fn decision_about(name: Str, manager: TestClient, decision: Decision) -> ExportCall<()> {
  people.Person { id, role, is_disabled, .. } = listed(manager, name)
  seen = seen_as(role, is_disabled: is_disabled)
  match decision {
    :disable => Server.people.set_disabled(id, seen, true)
    :enable => Server.people.set_disabled(id, seen, false)
    :make(new_role) => Server.people.set_role(id, seen, new_role)
  }
}

fn decide_about(name: Str, manager: TestClient, decision: Decision) {
  manager.send(decision_about(name, manager, decision))
}

test "a manager's unaccepted invitations go when she does, and don't come back with her" {
  set_time_limit(2m)
  (leaving, returning) =
    each((Decision.disable, Decision.enable), (Decision.make(:farmer), Decision.make(:manager)))
  play(() => {
    (first, (meg, _)) = (signed_in("manager"), invited("meg", :manager))
    megs_links = [invite(meg, "meg2", :manager), invite(meg, "cy")]
    expect accept(invite(meg, "di"))
    eds_link = invite(first, "ed")
    kill()
    start([])

    for decision in [leaving, returning] {
      decide_about("meg", first, decision)
      for link in megs_links { expect not accept(link) }
      expect not can_get_a_link("meg2") and not can_get_a_link("cy")
      expect names_listed(first) == ["Manager", "di", "ed", "meg"]
      expect signed_in("di").send(Server.account.my_role()) is :farmer
    }

    expect can_get_a_link("di") and accept(eds_link) and accept(invite(first, "cy"))
  })
}

test "an invitation that's sent again belongs to whoever sent it last" {
  play(() => {
    (first, (meg, _)) = (signed_in("manager"), invited("meg", :manager))
    cys_links = [invite(first, "cy"), invite(meg, "cy")]
    dis_links = [invite(meg, "di"), invite(first, "di")]
    decide_about("meg", first, :disable)
    expect cys_links.map(accept) == [false, false] and dis_links.map(accept) == [false, true]
  })
}

test "the question about a manager says that their invitations will be withdrawn" {
  (choice, answer) = each(("Disable account", "Disable"), ("Make a mill", "Change role"))
  play(() => {
    _ = invite(invited("meg", :manager).0, "cy")
    office = signed_in("manager").open_tab("/people")
    warning = "Any unaccepted invitations that they were the last to send will be withdrawn."
    for step in ["Change cy@example.com", choice] { office.click(step) }
    expect not office.has_text(css("dialog"), warning)

    for step in ["Cancel", "Change meg@example.com", choice] { office.click(step) }
    expect office.has_text(css("dialog"), warning)
    office.click(answer)
    expect office.is_visible("meg@example.com") and not office.is_visible("cy@example.com")
  })
}
