// The day that README.md walks through, with its figures.
import test_tabs { BrowserTab, css, open_tab }
import server/scenarios { checkpoint }
import ./account { email_of, mailed_code, sign_in_by_form }
import ./co_op { cells, table_rows }
import ./main { play }

fn set_up_depots(office: BrowserTab) {
  office.click("Depots")
  for (name, hauling) in [("Biggar", "5"), ("Rosetown", "12.50")] {
    office.click("Add a depot")
    office.type("Name", name)
    office.type("Hauling to the terminal", hauling)
    office.click("Save")
  }

  office.click("Change the fee")
  office.type("Fee on each ton sold", "2")
  office.click("Save")
}

// The manager invites someone, who then opens their link in the other window and signs in.
fn bring_in(office: BrowserTab, window: BrowserTab, name: Str, role: Str) {
  (since, login) = (checkpoint(), name.lower_ascii())
  office.click("Invite someone")
  office.type("Their name", name)
  office.type("Their email", email_of(login))
  office.type("Their role", role)
  office.click("Invite")

  window.visit("/reset#{mailed_code(login, since)}")
  window.type("Password", "a-password")
  for step in ["Set password", "Sign in with it"] { window.click(step) }
  sign_in_by_form(window, login, "a-password")
}

test "the first day goes as README.md says" with scenarios, test_tabs {
  set_time_limit(2m)
  play(() => {
    (office, window) = (open_tab("/"), open_tab("/", browser: "private"))
    sign_in_by_form(office, "manager", "a-password")
    set_up_depots(office)
    office.click("People")
    for (name, depot, tons, at_terminal) in [
      ("Ann", "Biggar", "100", "$207.00"), ("Bo", "Rosetown", "60", "$214.50"),
    ] {
      bring_in(office, window, name, "Farmer")
      window.click("Offer wheat")
      window.type("From depot", depot)
      window.type("Quantity in tons", tons)
      window.type("Least you'd take, after hauling and the fee", "200")
      window.click("Place offer")
      expect cells(window, "#open-orders")[5] == at_terminal
    }

    bring_in(office, window, "Max", "Mill")
    window.click("Bid for wheat")
    window.type("Quantity in tons", "130")
    window.type("Most you'd pay, at the terminal", "225")
    window.click("Place bid")

    office.click("Market")
    expect office.is_visible("In market 1: 2 offers and 1 bid")
    for step in ["Close the market", "Close it"] { office.click(step) }
    expect office.texts(css("#day-stats dd")) == ["$214.50", "", "130 t", "$27,885.00"]
    expect office.texts(css("#sales tbody tr")) == [
      "Biggar 1 100 t $500.00 $200.00 $20,750.00",
      "Ann ann@example.com 100 t $500.00 $200.00 $20,750.00",
      "Rosetown 1 30 t $375.00 $60.00 $6,000.00",
      "Bo bo@example.com 30 t $375.00 $60.00 $6,000.00",
    ]
    expect table_rows(office, "#purchases") == ["Max | max@example.com | 130 t | $27,885.00"]
    expect office.texts(css("#settlement-stats dd"))
      == ["$27,885.00", "for 130 t", "$26,750.00", "for 130 t", "$875.00", "$260.00"]
  })
}
