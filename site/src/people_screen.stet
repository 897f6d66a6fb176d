// The manager's list of accounts. For anyone else the query is refused, and they get the error
// page.
import calls
import icons { Icon }
import extra/data_table { actions_column, column }
import widgets/dialog
import widgets/menus
import ../../src/people { Person, Standing }
import ../../src/roles { Role }
import ./invite_dialog { InviteDialog }
import ./layout { Shell }
import ./words { role_title }

view PeopleScreen() at "/people" in Shell {
  live everyone = await Server.people.list()
  live newcomers = @everyone.filter(is_newcomer)
  var is_inviting = false

  <title>"People"</title>
  <header>
    <hgroup>
      <h1>"People"</h1>
      <p>"Farmers offer, mills bid, and managers run the market without trading in it."</p>
    </hgroup>
    <button class="primary" on.click={@is_inviting = true}>"Invite someone"</button>
  </header>
  if not @newcomers.is_empty() {
    <div class="card stack">
      <h2>"Waiting to be let in"</h2>
      <ul class="list">
        for person in @newcomers { <NewcomerRow person={person}/> }
      </ul>
    </div>
  }
  <PeopleTable rows={@everyone.filter(person => not is_newcomer(person))}/>
  if @is_inviting { <InviteDialog on.close={@is_inviting = false}/> }
}

pub fn is_newcomer(person: Person) -> Bool { person.role is :waiting and not person.is_disabled }

fn standing_of(person: Person) -> Standing {
  Standing { role: person.role, is_disabled: person.is_disabled }
}

view NewcomerRow(person: Person) {
  live decision = calls.deciding_on(standing_of(person))

  <li class="newcomer" tabindex="-1">
    <div>{person.name} <small class="whole">{person.email}</small></div>
    <span class="row">
      for role in [Role.farmer, Role.mill] key role {
        <button
          aria-label="Let {person.email} in as a {role.name}"
          on.click={await Server.people.set_role(person.id, @decision.seen, role)}
        >
          "Let in as a {role.name}"
        </button>
      }
      <button
        class="ghost"
        aria-label="Turn {person.email} away"
        on.click={await Server.people.set_disabled(person.id, @decision.seen, true)}
      >
        "Turn away"
      </button>
    </span>
  </li>
}

view PeopleTable(rows: List<Person>) {
  live columns = [
    column("name", "Name"),
    column("email", "Email"),
    column("role", "Role"),
    actions_column("Actions"),
  ]
  live table = data_table.table(rows, person => person.id, @columns, default_sort: "name")

  <data_table.DataTable table={@table} label="People">
    view cell(person, field) {
      match field {
        "role" => <RoleBadges person={person}/>
        "actions" => if person.may_change { <PersonMenu person={person}/> }
        else => <span class="whole">{@table.cell_text(person, field)}</span>
      }
    }
  </data_table.DataTable>
}

view RoleBadges(person: Person) {
  "{role_title(person.role)} "
  if person.is_invited { <span class="badge">"Invited"</span> }
  if person.is_disabled { <span class="badge danger">"Disabled"</span> }
}

view PersonMenu(person: Person) {
  live decision = calls.deciding_on(standing_of(person))

  action change_role(role: Role) {
    skip if running

    question = "Make {person.name} a {role.name}?"
    if await dialog.confirm(question, detail: warning(person, role), accept: "Change role") {
      await Server.people.set_role(person.id, @decision.seen, role)
    }
  }

  action disable() {
    skip if running

    detail = "They won't be able to sign in. {what_goes(person)}"
    question = "Disable {person.name}?"
    if await dialog.confirm(question, detail: detail, accept: "Disable", is_destructive: true) {
      await Server.people.set_disabled(person.id, @decision.seen, true)
    }
  }

  <menus.Menu class="ghost icon small" aria-label="Change {person.email}">
    view label() { <Icon name={icons.ellipsis}/> }
    for role in [Role.farmer, Role.mill, Role.manager] if role != person.role key role {
      <menus.MenuItem on.click={change_role(role)}>"Make a {role.name}"</menus.MenuItem>
    }
    if person.is_disabled {
      <menus.MenuItem on.click={Server.people.set_disabled(person.id, @decision.seen, false)}>
        "Enable account"
      </menus.MenuItem>
    } else {
      <menus.MenuItem on.click={disable()}>"Disable account"</menus.MenuItem>
    }
    if person.is_invited {
      <menus.MenuItem on.click={Server.people.withdraw(person.id, @decision.seen)}>
        "Withdraw invitation"
      </menus.MenuItem>
    }
  </menus.Menu>
}

fn what_goes(person: Person) -> Text {
  if person.role is :manager {
    "Any unaccepted invitations that they were the last to send will be withdrawn."
  } else {
    "Any orders that they have in the open market will be withdrawn."
  }
}

fn warning(person: Person, new_role: Role) -> Text {
  if new_role is not :manager { return what_goes(person) }
  "A manager can demote or disable any other manager, including you. {what_goes(person)}"
}
