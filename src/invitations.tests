// What becomes of an invitation when the manager who sent it is disabled or given another role.
import tasks
import test_tabs { css }
import server/scenarios { TestClient, anonymous, checkpoint, kill, start, wait }
import ./account { mailed_code, signed_in }
import ./main { main_after_older_invitation, play, scene_settings }
import ./people {
  Decision, accept, decide_about, decision_about, invited, listed, refusal_after, seen_as,
  send_invitation,
}
import ./reset
import ./roles { Role }

with scenarios, test_tabs

// Returns whether "Forgot your password?" mails them a link.
fn can_get_a_link(name: Str) -> Bool {
  wait(11m)  // Nobody is sent more than one in ten minutes.
  since = checkpoint()
  anonymous().send(Server.reset.send_link("{name}@example.com"))
  wait(20s)
  not since.outgoing_calls("MAIL {name}@example.com").is_empty()
}

fn names_listed(manager: TestClient) -> List<Text> {
  manager.send(Server.people.list()).map(it => it.name).sorted()
}

test "a manager's unaccepted invitations go when she does, and don't come back with her" {
  set_time_limit(2m)
  (leaving, returning) =
    each((Decision.disable, Decision.enable), (Decision.make(:farmer), Decision.make(:manager)))
  play(() => {
    (first, (meg, _)) = (signed_in("manager"), invited("meg", :manager))
    megs_links = [send_invitation(meg, "meg2", :manager), send_invitation(meg, "cy")]
    expect accept(send_invitation(meg, "di"))
    eds_link = send_invitation(first, "ed")
    kill()
    start([])

    for decision in [leaving, returning] {
      decide_about("meg", first, decision)
      for link in megs_links { expect not accept(link) }
      expect not can_get_a_link("meg2") and not can_get_a_link("cy")
      expect names_listed(first) == ["Manager", "di", "ed", "meg"]
      expect signed_in("di").send(Server.account.my_role()) is :farmer
    }

    expect can_get_a_link("di") and accept(eds_link) and accept(send_invitation(first, "cy"))
  })
}

test "an invitation that's sent again belongs to whoever sent it last" {
  play(() => {
    (first, (meg, _)) = (signed_in("manager"), invited("meg", :manager))
    cys_links = [send_invitation(first, "cy"), send_invitation(meg, "cy")]
    dis_links = [send_invitation(meg, "di"), send_invitation(first, "di")]
    decide_about("meg", first, :disable)
    expect cys_links.map(accept) == [false, false] and dis_links.map(accept) == [false, true]
  })
}

test "an invitation whose sender isn't known still works" {
  since = checkpoint()
  scenarios.run(main_after_older_invitation, settings: scene_settings(), () => {
    (link, (meg, _)) = (mailed_code("cy", since), invited("meg", :manager))
    decide_about("manager", meg, each(Decision.disable, Decision.make(:farmer)))
    expect accept(link)
  })
}

test "the question about a manager says that their invitations will be withdrawn" {
  (choice, answer) = each(("Disable account", "Disable"), ("Make a mill", "Change role"))
  play(() => {
    _ = send_invitation(invited("meg", :manager).0, "cy")
    office = signed_in("manager").open_tab("/people")
    warning = "Any unaccepted invitations that they were the last to send will be withdrawn."
    for step in ["Change cy@example.com", choice] { office.click(step) }
    expect not office.has_text(css("dialog"), warning)

    for step in ["Cancel", "Change meg@example.com", choice] { office.click(step) }
    expect office.has_text(css("dialog"), warning)
    office.click(answer)
    expect office.is_visible("meg@example.com") and not office.is_visible("cy@example.com")
  })
}

// ## Drawn steps

// The first manager makes every decision, and Meg and Ned begin as managers too.
type Sender = manager | meg | ned
type Guest = cy | di

type Step =
  | invite(Sender, Guest, Role)
  | accept(Guest)
  | withdraw(Guest)
  | decide(Sender, Decision)
  | give_role(Guest, Role)
  | restart

data Sent { guest: Guest, sender: Sender, link: Text }

// What ought to be so, by NOTES.md. `all_links` has the dead ones too.
data Guestbook { pending: List<Sent> = [], accepted: List<Guest> = [], all_links: List<Text> = [] }

fn is_managing(first: TestClient, sender: Sender) -> Bool {
  person = listed(first, sender.name)
  person.role is :manager and not person.is_disabled
}

fn Guestbook.pending_for(self, guest: Guest) -> Sent? {
  @pending.first_where(it => it.guest == guest)
}

fn Guestbook.apply(edit self, first: TestClient, step: Step) {
  match step {
    :invite(sender, guest, role) if is_managing(first, sender) and not @accepted.has(guest) => {
      link = send_invitation(signed_in(sender.name), guest.name, role)
      @pending.retain(it => it.guest != guest)
      @pending.push(Sent { guest, sender, link })
      @all_links.push(link)
    }
    :accept(guest) if @pending_for(guest) is some(sent) => {
      expect accept(sent.link)
      @pending.retain(it => it.guest != guest)
      @accepted.push(guest)
    }
    :withdraw(guest) if @pending_for(guest) is not none => {
      person = listed(first, guest.name)
      first.send(Server.people.withdraw(person.id, seen_as(person.role)))
      @pending.retain(it => it.guest != guest)
    }
    :decide(sender, decision) if sender is not :manager => {
      decide_about(sender.name, first, decision)
      if not is_managing(first, sender) { @pending.retain(it => it.sender != sender) }
    }
    :give_role(guest, role) if @pending_for(guest) is not none or @accepted.has(guest) => {
      decide_about(guest.name, first, :make(role))
    }
    :restart => {
      kill()
      start([])
    }
    else => {}
  }
}

test "a link lets someone in just while its sender has stayed a manager" (
  roles_given: (Role, Role),
  steps: List<Step>,
) {
  set_time_limit(5m)
  play(() => {
    first = signed_in("manager")
    for name in ["meg", "ned"] { _ = invited(name, :manager) }
    opening = [Step.invite(:meg, :cy, roles_given.0), Step.invite(:ned, :di, roles_given.1)]
    var book = Guestbook {}
    for step in opening + steps {
      book.apply(first, step)
      shown = names_listed(first)
      for guest in Guest.all {
        expect shown.has(guest.name)
          == (book.accepted.has(guest) or book.pending_for(guest) is not none)
      }
    }

    for link in book.all_links {
      expect accept(link) == book.pending.any(it => it.link == link)
    }
  })
}

// ## A manager who is disabled or demoted while her invitations are on their way

test "no invitation outlasts a race with its sender being disabled or demoted" {
  set_time_limit(5m)
  decision = each(Decision.disable, Decision.make(:farmer))
  play(() => {
    // This makes fewer requests than `invited`, and a shorter scene is run in more orders.
    first = signed_in("manager")
    expect accept(send_invitation(first, "meg", :manager))
    meg = signed_in("meg")
    (cys_link, deciding) = (send_invitation(meg, "cy"), decision_about("meg", first, decision))
    replies = simulate(only: [], () => tasks.map_index(3, i => match i {
      0 => first.post_call(deciding)
      1 => meg.post_call(Server.people.invite("meg2", "meg2@example.com", :manager))
      else => anonymous().post_call(Server.reset.set_password(cys_link, "a-password"))
    }))

    expect replies[0].status() == 200
    expect [200, refusal_after(decision)].has(replies[1].status())
    expect [200, 400].has(replies[2].status())
    stayed: List<Text> = if replies[2].status() == 200 {
      ["Manager", "cy", "meg"]
    } else {
      ["Manager", "meg"]
    }

    expect names_listed(first) == stayed
  })
}

// The request is signed in when its headers come, which is before the decision.
test "an invitation that's slow to arrive is refused if its sender is disabled or demoted meanwhile" {
  decision = each(Decision.disable, Decision.make(:farmer))
  play(() => {
    (first, (meg, _)) = (signed_in("manager"), invited("meg", :manager))
    invitation = Server.people.invite("meg2", "meg2@example.com", :manager)
    (reply, _) = tasks.all(
      () => meg.with_slow_body(2s).post_call(invitation),
      () => {
        wait(1s)
        decide_about("meg", first, decision)
      },
    )

    expect reply.status() == refusal_after(decision) and names_listed(first) == ["Manager", "meg"]
  })
}

test "an invitee who was disabled doesn't outlast their sender either" {
  play(() => {
    first = signed_in("manager")
    _ = send_invitation(invited("meg", :manager).0, "meg2", :manager)
    for name in ["meg2", "meg"] { decide_about(name, first, :disable) }
    expect names_listed(first) == ["Manager", "meg"]
  })
}
