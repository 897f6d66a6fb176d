// A trader's first screen, through the page.
import test_tabs { BrowserTab, css }
import server/scenarios { wait }
import ./account { signed_in }
import ./co_op { CoOp, cells, close_today, offer, open_orders, order_as }
import ./depots { add_depot, change_depot }
import ./main { play }
import ./orders { resize }
import ./people { decide_about, invited }
import ./roles { Role }

with scenarios, test_tabs

const least = "Least you'd take, after hauling and the fee"
const most = "Most you'd pay, at the terminal"
const last_day = "Last day (optional)"

fn write_bid(tab: BrowserTab, tons: Str, limit: Str) {
  tab.click("Bid for wheat")
  tab.type("Quantity in tons", tons)
  tab.type(most, limit)
}

test "a farmer offers wheat, changes the offer and withdraws it" {
  play(() => {
    tab = CoOp().ann.open_tab("/")
    tab.click("Offer wheat")
    tab.type("From depot", "Rosetown")
    tab.type("Quantity in tons", "120")
    tab.type(least, "250.25")
    expect tab.texts(css(".preview dd")) == ["$12.50", "$0.00", "$262.75", "$30,030.00"]
    tab.click("Place offer")
    expect cells(tab, "#open-orders")[..6]
      == ["Rosetown", "120 t", "$250.25", "$12.50", "$0.00", "$262.75"]

    tab.click("Change 120 t at $250.25")
    tab.type("From depot", "Biggar")
    tab.type(least, "251")
    tab.click("Save")
    expect cells(tab, "#open-orders")[..6]
      == ["Biggar", "120 t", "$251.00", "$5.00", "$0.00", "$256.00"]

    tab.click("Withdraw 120 t at $251.00")
    tab.click("Withdraw it")
    expect tab.is_visible("You have no offers in this market yet.")
  })
}

test "a mill sets a last day, is told of one that's refused, and then moves it and clears it" {
  play(() => {
    tab = CoOp().max.open_tab("/")
    write_bid(tab, "60", "220")
    expect tab.has_text(css("dialog small"), "With no last day, they lapse at the close.")
    expect tab.has_text(css("dialog small"), "Choose from Mar 1, 2027 to Mar 31, 2027.")
    for (typed, refusal) in [
      ("2027-02-28", "This market can't close by then. Choose a later day."),
      ("2027-04-01", "Choose a day within 30 days of today."),
    ] {
      tab.type(last_day, typed)
      tab.click("Place bid")
      expect tab.is_visible(refusal) and tab.attribute(last_day, "aria-invalid") == "true"
    }

    tab.type(last_day, "2027-03-05")
    tab.click("Place bid")
    expect cells(tab, "#open-orders")[4] == "Mar 5, 2027"

    tab.click("Change 60 t at $220.00")
    expect tab.value(last_day) == "2027-03-05"
    tab.type(last_day, "2027-03-31")
    tab.click("Save")
    expect cells(tab, "#open-orders")[4] == "Mar 31, 2027"

    tab.click("Change 60 t at $220.00")
    tab.click("Clear")
    tab.click("Save")
    expect cells(tab, "#open-orders")[4] == "None"
  })
}

test "a bid that's changed elsewhere while its withdrawal is being confirmed isn't withdrawn" {
  play(() => {
    max = CoOp().max
    _ = max.send(order_as(:mill, ""))
    tab = max.open_tab("/")
    tab.click("Withdraw 10 t at $220.00")
    _ = max.send(resize(open_orders(max)[0], 20))
    wait(5s)
    tab.click("Withdraw it")
    expect open_orders(max).size == 1

    for step in ["Withdraw 20 t at $220.00", "Withdraw it"] { tab.click(step) }
    expect open_orders(max).is_empty()
  })
}

test "a new offer starts at the farmer's own last depot" {
  play(() => {
    CoOp { ann, bo, biggar, rosetown, .. } = CoOp()
    _ = ann.send(offer(rosetown, 10, 200))
    _ = bo.send(offer(biggar, 10, 200))
    tab = ann.open_tab("/")
    tab.click("Offer wheat")
    expect tab.value("From depot") == rosetown
  })
}

test "a new offer doesn't start at a withdrawn offer's depot, or at a paused one" {
  play(() => {
    CoOp { manager, ann, biggar, rosetown, .. } = CoOp()
    _ = ann.send(offer(biggar, 10, 200))
    _ = ann.send(offer(rosetown, 20, 200))
    tab = ann.open_tab("/")
    for step in ["Withdraw 20 t at $200.00", "Withdraw it", "Offer wheat"] { tab.click(step) }
    expect tab.value("From depot") == biggar

    tab.click("Cancel")
    change_depot(manager, biggar, depot => depot.is_taking_offers = false)
    wait(5s)
    tab.click("Offer wheat")
    expect tab.value("From depot") == ""
    expect tab.texts(css("dialog option")) == ["Choose a depot", "Rosetown"]
  })
}

test "a mill's mistakes are explained, and then its bid is listed" {
  play(() => {
    tab = CoOp().max.open_tab("/")
    write_bid(tab, "0", "0")
    tab.click("Place bid")
    expect tab.is_visible("Enter whole tons, from 1 to 100,000.")
    expect tab.is_visible("Enter a price from $0.01 to $10,000 a ton.")
    tab.type("Quantity in tons", "1500")
    tab.type(most, "270")
    tab.click("Place bid")
    expect cells(tab, "#open-orders")[..4] == ["Rail terminal", "1,500 t", "$270.00", "$405,000.00"]
  })
}

test "a bid is placed once, whatever the network does" {
  set_time_limit(120s)
  play(() => {
    max = CoOp().max
    tab = max.open_tab("/")
    write_bid(tab, "100", "270")
    tab.set_network(each(:lost_request(1), :lost_reply(1), :repeat(5s)))
    tab.click("Place bid")
    wait(45s)
    expect open_orders(max).size == 1 and not tab.is_visible("Place bid")
  })
}

test "a farmer is told when no depot takes offers" {
  play(() => {
    tab = invited("ann").0.open_tab("/")
    expect tab.is_disabled("Offer wheat") and tab.has_text(css(".alert"), "Farmers can't offer")
  })
}

// ## A trader who is moved to the other side of the market

test "an offer that's being typed doesn't become a bid when its farmer is made a mill" {
  play(() => {
    (manager, (cy, _)) = (CoOp().manager, invited("cy"))
    tab = cy.open_tab("/")
    tab.click("Offer wheat")
    tab.type("Quantity in tons", "10")
    tab.type(least, "300")
    decide_about("cy", manager, :make(:mill))
    wait(5s)
    tab.press_in("Quantity in tons", "enter")
    expect open_orders(cy).is_empty()
  })
}

test "an offer's open form keeps its hauling when its farmer is made a mill" {
  play(() => {
    CoOp { manager, ann, biggar, .. } = CoOp()
    _ = ann.send(offer(biggar, 10, 200))
    tab = ann.open_tab("/")
    tab.click("Change 10 t at $200.00")
    decide_about("ann", manager, :make(:mill))
    wait(5s)
    expect tab.texts(css(".preview dd")) == ["$5.00", "$0.00", "$205.00", "$2,000.00"]
  })
}

test "a mill that was a farmer isn't asked to offer wheat again" {
  play(() => {
    (CoOp { manager, biggar, .. }, (cy, _)) = (CoOp(), invited("cy"))
    _ = cy.send(offer(biggar, 10, 200))
    manager.send(close_today(1))
    decide_about("cy", manager, :make(:mill))
    tab = cy.open_tab("/")
    expect tab.is_visible("Sold none of 10 t from Biggar")
      and not tab.is_visible("Offer 10 t again")
  })
}

// Fills in whichever order form is open, and sends it.
fn complete_order(tab: BrowserTab) {
  if tab.is_visible("From depot") { tab.type("From depot", "Biggar") }
  tab.type("Quantity in tons", "7")
  tab.type(if tab.is_visible(least) { least } else { most }, "300")
  tab.press_in("Quantity in tons", "enter")
}

// Each button that starts an order, and the role that it speaks to.
const order_buttons: List<(Text, Role)> = [
  ("Offer wheat", :farmer),
  ("Offer 10 t again", :farmer),
  ("Bid for wheat", :mill),
  ("Bid for 10 t again", :mill),
]

test "a button places an order on the side that it names, or none, whenever the role changes" {
  set_time_limit(5m)
  ((button, role), new_role) = (each(order_buttons), each(Role.farmer, Role.mill))
  changes_first = each(true, false)
  play(() => {
    (manager, (cy, _)) = (signed_in("manager"), invited("cy", role))
    _ = cy.send(order_as(role, add_depot(manager, "Biggar", 5)))
    manager.send(close_today(1))
    if changes_first { decide_about("cy", manager, :make(new_role)) }

    tab = cy.open_tab("/")
    if changes_first and new_role != role {
      expect not tab.is_visible(button)
      return
    }

    tab.click(button)
    if not changes_first { decide_about("cy", manager, :make(new_role)) }
    wait(5s)
    complete_order(tab)
    are_offers = open_orders(cy).map(order => order.terms.depot_id is not none)
    if new_role == role {
      expect are_offers == [role is :farmer]
    } else {
      expect are_offers.is_empty() and tab.has_text(css("dialog"), "Only a {role.name} can")
    }
  })
}
